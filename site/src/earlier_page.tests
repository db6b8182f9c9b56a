// Earlier ponds, as a player meets them in the page. earlier.tests has the list by itself.
import json
import test_tabs { BrowserTab, css, open_blank_tab, open_tab, role, wait }
import ./frog { Jump, Jumps, jumps_text }
import ./passage { whole_tune }
import ./presets { Preset }
import ./score { Score }
import ./testing/samples {
  duet_with, link_to_json, link_with, old_pond, pond_with, span, throughout,
}
import ./testing/tabs { choose, open_mine, saved }

with test_tabs

const now_yours = "This pond is now yours. Your earlier one is under Ponds."
const kept_notice = "Your earlier pond is under Ponds."

// What Ponds lists below the seven ready-made ones.
fn earlier_labels(tab: BrowserTab) -> List<Text> {
  tab.click("Ponds")
  labels = tab.texts(role(:menuitem))
  tab.press("escape")
  expect labels[..7] == Preset.all.map(preset => Text(preset.label))
  labels[7..]
}

fn has_stone(tab: BrowserTab) -> Bool { tab.attribute("Stone on G4", "aria-pressed") == "true" }

test "a stone on a friend's pond doesn't cost one's own, even after a reload" {
  tab = open_mine("9 9")
  tab.type("Tempo", "90")
  tab.click("Stone on A4")
  mine = tab.stored(:local, "score")
  tab.visit(link_with([2, 2]))
  expect earlier_labels(tab) == [] and not tab.is_visible(now_yours)
  tab.click("Stone on G4")
  expect tab.is_visible(now_yours)
  tab.reload()
  expect tab.value("Fern’s jumps") == "2 2" and has_stone(tab)
  tab.type("Beat", "30")
  choose(tab, "Earlier pond 1")
  expect tab.value("Fern’s jumps") == "9 9" and tab.stored(:local, "score") == mine
  expect tab.is_visible("Beat 1 of 64")
    and earlier_labels(tab) == ["Earlier pond 1", "Earlier pond 2"]
  tab.click("Undo")
  expect tab.value("Fern’s jumps") == "2 2" and has_stone(tab)
}

// Reloads the page, and opens each earlier pond in turn. The saved pond is cleared before each, so
// that opening one keeps nothing.
fn earlier_ponds(tab: BrowserTab) -> List<Score> {
  tab.reload()
  var ponds = List<Score>()
  for at, label in earlier_labels(tab) {
    expect label == "Earlier pond {at + 1}"
    tab.store(:local, "score", none)
    wait(100ms)
    choose(tab, label)
    ponds.push(saved(tab))
  }

  ponds
}

fn jumps_of(ponds: [Score]) -> List<Text> { ponds.map(pond => jumps_text(pond.frogs[0].jumps)) }

fn drop_stone_in(tab: BrowserTab, jumps: Jumps) {
  tab.visit(link_with(jumps))
  tab.click("Stone on G4")
}

test "a pond that's replaced twice is listed once" {
  tab = open_mine("9 9")
  drop_stone_in(tab, [2, 2])
  for _ in 0..2 { tab.click("Undo") }

  expect tab.value("Fern’s jumps") == "9 9"
  tab.visit(link_with([3, 3]))
  tab.click("Surprise me")
  expect jumps_of(earlier_ponds(tab)) == ["9 9"]
}

test "a sixth earlier pond pushes out the oldest" {
  tab = open_mine("9 9")
  for jump in 1..=6 { drop_stone_in(tab, [jump]) }

  tab.reload()
  expect tab.value("Fern’s jumps") == "6"
  ponds = earlier_ponds(tab)
  expect jumps_of(ponds) == ["5", "4", "3", "2", "1"]
    and ponds.all(pond => pond.stones == throughout([11]))
}

test "choosing the oldest of five over a shared pond opens it, and keeps the one it replaces" {
  tab = open_mine("9 9")
  for jump in 1..=5 { drop_stone_in(tab, [jump]) }

  tab.visit(link_with([6]))
  choose(tab, "Earlier pond 5")
  expect jumps_of([saved(tab)]) == ["9 9"]
  expect jumps_of(earlier_ponds(tab)) == ["5", "4", "3", "2", "1"]
}

test "on a first visit there's nothing to keep" {
  tab = open_tab(link_with([2, 2]))
  tab.click("Stone on G4")
  expect not tab.is_visible(now_yours) and earlier_labels(tab) == []
}

test "nothing is kept if a change turns a shared pond into one's own" {
  tab = open_tab(link_with([2, 2]))
  tab.type("Fern’s jumps", "7")
  tab.visit(link_with([2, 2]))
  tab.type("Fern’s jumps", "7")
  expect not tab.is_visible(now_yours) and earlier_labels(tab) == []
}

test "tabs that each change a shared pond add to one list" {
  mine = open_mine("9 9")
  tabs = [open_tab(link_with([1])), open_tab(link_with([2])), open_tab(link_with([3]))]
  mine.type("Fern’s jumps", "7")
  for tab in tabs { tab.click("Stone on G4") }

  wait(100ms)
  expect earlier_labels(mine).size == 3 and earlier_labels(tabs[0]).size == 3
  expect jumps_of(earlier_ponds(mine)) == ["2", "1", "7"]
}

test "a tab that missed another's saves keeps the pond that's really saved, and the others" {
  tab = open_mine("9 9")
  tab.visit(link_with([2, 2]))
  tab.store(:local, "earlier", json.encode(pond_with([6])), is_heard: false)
  tab.store(:local, "score", json.encode(pond_with([7])), is_heard: false)
  tab.click("Stone on G4")
  expect jumps_of([saved(tab)]) == ["2 2"]
  tab.click("Undo")
  expect jumps_of([saved(tab)]) == ["7"] and tab.value("Fern’s jumps") == "2 2"
  expect jumps_of(earlier_ponds(tab)) == ["7", "6"]
}

test "one's own pond isn't replaced until there's room to keep it" {
  tab = open_mine("9 9")
  tab.visit(link_with([2, 2]))
  tab.set_storage_full(true)
  tab.click("Stone on G4")
  expect has_stone(tab) and not tab.is_visible(now_yours) and jumps_of([saved(tab)]) == ["9 9"]
  expect tab.is_visible("Your changes couldn't be saved on this device.")
  tab.set_storage_full(false)
  tab.click("Stone on A4")
  expect tab.is_visible(now_yours) and saved(tab).stones == throughout([11, 12])
  expect jumps_of(earlier_ponds(tab)) == ["9 9"]
}

test "a pond of one's own that there was no room to save is still the one that's kept" {
  tab = open_mine("9 9")
  tab.set_storage_full(true)
  tab.type("Fern’s jumps", "7")
  tab.set_storage_full(false)
  drop_stone_in(tab, [2, 2])
  expect jumps_of(earlier_ponds(tab)) == ["7"]
}

test "a damaged earlier pond costs neither the saved one nor the others" {
  tab = open_mine("9 9")
  for jump in 1..=2 { drop_stone_in(tab, [jump]) }

  text = tab.stored(:local, "earlier") else ""
  tab.store(:local, "earlier", text.replace(`"jumps":[1]`, each(`"jumps":[99]`, "[[[", "\n")))
  tab.reload()
  expect tab.value("Fern’s jumps") == "2" and earlier_labels(tab) == ["Earlier pond 1"]
  drop_stone_in(tab, [3])
  expect jumps_of(earlier_ponds(tab)) == ["2", "9 9"]
}

test "a saved pond, an earlier one and a link from before passages all still open" {
  tab = open_blank_tab()
  tab.store(:local, "score", old_pond.replace("[15]", "[15,11]"))
  tab.store(:local, "earlier", old_pond.replace("[15]", "[3]"))
  tab.visit(link_to_json(old_pond))
  tab.click("Stone on A4")
  expect saved(tab).stones == throughout([12, 15]) and saved(tab).frogs == Preset.duet.score().frogs
  expect earlier_ponds(tab).map(pond => pond.stones) == [throughout([11, 15]), throughout([3])]
}

test "listening to a ready-made pond doesn't cost one's own, even after a reload" {
  tab = open_mine("7 7")
  choose(tab, "Rivals")
  expect tab.is_visible(kept_notice)
  tab.reload()
  expect tab.value("Fern’s jumps") == "3 2 4" and earlier_labels(tab) == ["Earlier pond 1"]
  choose(tab, "Earlier pond 1")
  expect tab.value("Fern’s jumps") == "7 7" and saved(tab) == duet_with([7, 7])
  expect not tab.is_visible(kept_notice) and earlier_ponds(tab) == [duet_with([7, 7])]
}

test "a run of surprises keeps just one's own pond, and a surprise is kept once it's changed" {
  tab = open_mine("7 7")
  for press in 1..=10 {
    tab.click("Surprise me")
    expect tab.is_visible(kept_notice) == (press == 1)
    wait(10s)
  }

  expect earlier_labels(tab) == ["Earlier pond 1"]
  tab.type("Tempo", "90")
  changed = saved(tab)
  tab.click("Surprise me")
  expect tab.is_visible(kept_notice) and earlier_ponds(tab) == [changed, duet_with([7, 7])]
}

test "choosing an earlier pond keeps the one that it replaces, and Undo leaves the list alone" {
  tab = open_mine("7 7")
  choose(tab, "Evening duet")
  tab.type("Fern’s jumps", "8 8")
  expect earlier_labels(tab) == ["Earlier pond 1"]
  choose(tab, "Earlier pond 1")
  expect tab.value("Fern’s jumps") == "7 7"
  listed = tab.stored(:local, "earlier")
  tab.click("Undo")
  expect tab.value("Fern’s jumps") == "8 8" and tab.stored(:local, "earlier") == listed
  expect earlier_ponds(tab) == [duet_with([8, 8]), duet_with([7, 7])]
}

test "a surprise is kept unless it's the last since the page loaded, and no link is showing" {
  tab = open_tab("/")
  tab.click("Surprise me")
  given = saved(tab)
  way = each("straight on", "reload", "undo", "link")
  match way {
    "reload" => tab.reload()
    "undo" => for button in ["Surprise me", "Undo"] { tab.click(button) }
    "link" => tab.visit(link_with([2, 2]))
    else => {}
  }

  choose(tab, "Rivals")
  expect earlier_ponds(tab) == if way == "straight on" { [] } else { [given] }
}

test "choosing the oldest of five opens it, and keeps the pond of one's own that it replaces" {
  tab = open_mine("9 9")
  for jump in 1..=5 { drop_stone_in(tab, [jump]) }

  choose(tab, "Earlier pond 5")
  expect jumps_of([saved(tab)]) == ["9 9"]
  choose(tab, "Rivals")
  expect jumps_of(earlier_ponds(tab)) == ["9 9", "5", "4", "3", "2"]
}

test "opening a pond in a tab that missed another's saves keeps the one that's really saved" {
  tab = open_tab("/")
  tab.store(:local, "earlier", json.encode(pond_with([6])), is_heard: false)
  tab.store(:local, "score", json.encode(pond_with([7])), is_heard: false)
  choose(tab, each("Rivals", "Evening duet"))
  expect jumps_of(earlier_ponds(tab)) == ["7", "6"]
}

test "with no room to keep one's own pond, another can be heard but doesn't replace it" {
  tab = open_mine("7 7")
  tab.set_storage_full(true)
  if each(true, false) { choose(tab, "Rivals") } else { tab.click("Surprise me") }
  expect tab.is_visible("Your changes couldn't be saved on this device.")
  expect not tab.is_visible(kept_notice) and saved(tab) == duet_with([7, 7])
  expect tab.texts(css(".reading b")) != ["8 beats", "200 a minute", "64 beats"]
  tab.click("Undo")
  expect tab.value("Fern’s jumps") == "7 7"
  tab.set_storage_full(false)
  choose(tab, "Lullaby")
  expect tab.is_visible(kept_notice) and earlier_ponds(tab) == [duet_with([7, 7])]
}

// With so few, a link often gives a pond that has been seen before.
type Few = Jump where it <= 6
type Place = Int where 0 <= it < 5
type Change = stone | ready_made | surprise | earlier(Place)
type Step = open_link(Few) | change(Change) | change_link(Few, Change) | undo | redo | reload
type Steps = List<Step> where it.size <= 8

data Ponds { saved: Score, shared: Score? = none }

// The five latest, without repeats.
fn model_list(kept: [Score]) -> List<Score> {
  var list = List<Score>()
  for pond in reverse kept {
    if list.size < 5 and not list.has(pond) { list.push(pond) }
  }

  list
}

test "Ponds has the last five of one's own that another pond replaced" (
  head_start: Place,
  steps: Steps,
) {
  set_time_limit(10m)
  tab = open_blank_tab()
  tab.store(:local, "score", json.encode(pond_with([20])))

  // Some are kept already, so that a few steps can fill the list.
  var kept = List.filled_by(head_start, at => pond_with([at]))
  tab.store(:local, "earlier", kept.reversed().map(pond => json.encode(pond)).join("\n"))
  tab.visit("/")
  var now = Ponds { saved: pond_with([20]) }, past = List<Ponds>(), future = List<Ponds>()
  var last_surprise: Score? = none
  for step in steps {
    if step is :open_link(jump) | :change_link(jump, _) {
      tab.visit(link_with([jump]))
      past.push(now)
      future.clear()
      now.shared = pond_with([jump])
    }

    var said = List<Text>()
    if step is :change(change) | :change_link(_, change) {
      shown = copy (now.shared else now.saved)
      changed = make(tab, change, shown, model_list(kept))
      if changed != shown {
        is_mine = Preset.all.all(preset => preset.score() != now.saved)
        if is_mine and changed != now.saved {
          if now.shared is not none {
            said.push(now_yours)
          } else if change is not :stone and now.saved != last_surprise {
            said.push(kept_notice)
          }
        }

        if not said.is_empty() { kept.push(now.saved) }
        past.push(replace(edit now, Ponds { saved: changed }))
        future.clear()
      }

      if change is :surprise { last_surprise = changed }
    } else if step is :undo and past.pop() is some(previous) {
      tab.click("Undo")
      future.push(replace(edit now, previous))
    } else if step is :redo and future.pop() is some(next) {
      tab.click("Redo")
      past.push(replace(edit now, next))
    } else if step is :reload {
      tab.reload()
      now.shared = none
      last_surprise = none
      past.clear()
      future.clear()
    }

    expect saved(tab) == now.saved
    for text in [now_yours, kept_notice] { expect tab.is_visible(text) == said.has(text) }
    if not said.is_empty() { wait(10s) }
  }

  expect earlier_ponds(tab) == model_list(kept)
}

// Makes the change in the page, and returns the pond that it should give.
fn make(tab: BrowserTab, change: Change, shown: Score, listed: [Score]) -> Score {
  var changed = copy shown
  match change {
    :stone => {
      tab.click("Stone on {shown.scale.note_name(11)}")
      changed.toggle_stone(11, whole_tune)
    }
    :ready_made => {
      choose(tab, "Rivals")
      changed = Preset.rivals.score()
    }
    :surprise => {
      tab.click("Surprise me")
      changed = saved(tab)
    }
    :earlier(place) => if listed.get(place) is some(pond) {
      choose(tab, "Earlier pond {place + 1}")
      changed = pond
    }
  }

  changed
}

test "ponds with the most stones are kept exactly" {
  set_time_limit(120s)
  var ponds = List<Score>()
  for jump in 1..=6 {
    var pond = duet_with([jump])
    pond.beats = 128
    for pad in 0..29 {
      for beat in 1..=128 by 2 { pond.toggle_stone(pad, span(beat, beat)) }
    }

    ponds.push(pond)
  }

  tab = open_blank_tab()
  tab.store(:local, "score", json.encode(ponds[0]))
  tab.store(:local, "earlier", ponds[1..].map(pond => json.encode(pond)).join("\n"))
  tab.visit("/")
  tab.click("Surprise me")
  expect earlier_ponds(tab) == ponds[..5]
}
