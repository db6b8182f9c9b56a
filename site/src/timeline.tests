import test_tabs { BrowserTab, css, open_tab, wait }
import ./testing/samples { link_to_json, old_pond }
import ./testing/tabs { click_for, pad_of, path, set_passage }

with test_tabs

test "the timeline has a dot for each note, and none for a rest or a wait" {
  tab = open_tab("/")
  tab.type("Beat", "9")
  expect path(tab, ".coral .heard") == "M0 -10h0M2 -5h0M4 -3h0M8 -9h0"
  expect path(tab, ".fern .melody").starts_with("M0 -20L1 -19L2 -16L3 -11L4 -12")
  expect path(tab, ".fern .melody").ends_with("L62 -7L63 -15")
}

test "a preview marks its beat, and shows the notes that the stone then brings" {
  tab = open_tab("/")
  tab.hover("Stone on G4")
  expect tab.attribute(css(".fork"), "x1") == "3"
  promised = path(tab, ".other.fern")
  expect promised.starts_with("M3 -21h0")
  tab.click("Stone on G4")
  expect path(tab, ".fern .notes:not(.heard)") == "M0 -20h0M1 -19h0M2 -16h0" + promised
}

test "moving the playhead while the music plays carries on from there" {
  tab = open_tab("/")
  tab.click("Play")
  wait(280ms)
  tab.type("Beat", "17")
  wait(310ms)
  expect tab.is_visible("Beat 18 of 64") and pad_of(tab, "fern") == 16.0
}

test "a click on the timeline goes to the beat that's drawn there" {
  tab = open_tab("/")
  beat = each(2, 60)
  width = tab.bounding_box("Beat").width
  tab.point_at("Beat", 20.0 + (width - 40.0) * F64(beat) / 63.0, 10.0)
  tab.pointer_down()
  tab.pointer_up()
  expect tab.is_visible("Beat {beat + 1} of 64")
}

// Each box's left edge, width and top. Beat 1 is at 0, and a box reaches half a beat past its ends.
fn boxes(tab: BrowserTab, selector: Str) -> List<Text> {
  List.filled_by(tab.count(css(selector)), at => {
    box = css(":nth-child({at + 1} of {selector})")
    ["x", "width", "y"].map(name => tab.attribute(box, name) else "").join(" ")
  })
}

test "the passage is marked along its beats" {
  tab = open_tab("/")
  set_passage(tab, 33, 48)
  expect boxes(tab, ".chosen") == ["31.5 16 -31"]
  tab.type("From beat", "64")
  expect boxes(tab, ".chosen") == ["62.5 1 -31"]
  tab.click("Whole tune")
  expect boxes(tab, ".chosen") == []
}

test "each stone is a bar at its pad's height, along its beats, as far as the tune goes" {
  tab = open_tab(link_to_json(old_pond))
  expect boxes(tab, ".stone-bar") == ["-0.5 64 -15.5"]
  click_for(tab, "F5", 17, 32)
  expect boxes(tab, ".stone-bar") == ["-0.5 16 -15.5", "31.5 32 -15.5"]
  click_for(tab, "D6", 49, 64)
  tab.type("Start over after", "32")
  expect boxes(tab, ".stone-bar") == ["-0.5 16 -15.5"]
  tab.type("Start over after", "96")
  expect boxes(tab, ".stone-bar") == ["-0.5 16 -15.5", "31.5 64 -15.5", "47.5 48 -19.5"]
}
