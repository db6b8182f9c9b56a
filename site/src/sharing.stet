// Ways to send a pond to someone else.
import browser
import icons { Icon }
import router
import widgets/menus
import widgets/toasts
import ./link
import ./notice
import ./opener
import ./recording { record }
import ./studio

task open_links {
  restart on router.fragment()

  // Opening a link saves nothing.
  claim never uses Storage.set

  fragment = router.fragment()
  if not link.is_pond_link(fragment) { return }

  // With the link gone from the address, a reload can't wipe out the changes that are made to it.
  router.replace("/")
  score = link.score_in(fragment) else {
    outcome = if studio.is_unsaved { "this is still the same pond" } else { "here’s your own pond" }

    return notice.show("That link is damaged, so {outcome}.", kind: :error)
  }

  undo_gives = if studio.is_unsaved { "the one before" } else { "your own" }
  opener.open_shared(score)
  notice.show("This pond was shared with you. Undo brings back {undo_gives}.")
}

action copy_link() {
  skip if running

  if await Clipboard.write("{window.origin}/#{link.fragment_of(studio.score)}") {
    toasts.show("A link to this pond has been copied.", kind: :success)
  } else {
    toasts.show("This browser wouldn’t copy the link.", kind: :error)
  }
}

action download_recording() {
  skip if running

  toasts.show("Recording the frogs…")
  sound = await record(copy studio.score) catch _ {
    return toasts.show("This browser couldn’t make the recording.", kind: :error)
  }

  Files.download(Files.from_bytes("frog-song.wav", "audio/wav", sound))
}

pub view ShareMenu() {
  <menus.Menu>
    view label() { <Icon name={icons.share_2}/> "Share" }
    <menus.MenuItem on.click={copy_link()}>"Copy a link"</menus.MenuItem>
    <menus.MenuItem disabled={download_recording.running} on.click={download_recording()}>
      "Download the sound"
    </menus.MenuItem>
  </menus.Menu>
}
