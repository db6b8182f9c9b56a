import test_tabs { BrowserTab, css, open_tab, wait }
import ./app { pad_of }

with test_tabs

fn path(tab: BrowserTab, selector: Str) -> Text {
  tab.attribute(css(selector), "d") else panic("{selector} has no path")
}

test "the timeline has a dot for each note, and none for a rest or a wait" {
  tab = open_tab("/")
  tab.type("Beat", "9")
  expect path(tab, ".coral .heard") == "M0 -10h0M2 -5h0M4 -3h0M8 -9h0"
  expect path(tab, ".fern .melody").starts_with("M0 -20L1 -19L2 -16L3 -11L4 -12")
  expect path(tab, ".fern .melody").ends_with("L62 -7L63 -15")
}

test "a preview marks its beat, and shows the notes that the stone then brings" {
  tab = open_tab("/")
  tab.hover("Stone on G4")
  expect tab.attribute(css(".fork"), "x1") == "3"
  promised = path(tab, ".other.fern")
  expect promised.starts_with("M3 -21h0")
  tab.click("Stone on G4")
  expect path(tab, ".fern .notes:not(.heard)") == "M0 -20h0M1 -19h0M2 -16h0" + promised
}

test "moving the playhead while the music plays carries on from there" {
  tab = open_tab("/")
  tab.click("Play")
  wait(280ms)
  tab.type("Beat", "17")
  wait(310ms)
  expect tab.is_visible("Beat 18 of 64") and pad_of(tab, "fern") == 16.0
}

test "a click on the timeline goes to the beat that's drawn there" {
  tab = open_tab("/")
  beat = each(2, 60)
  width = tab.bounding_box("Beat").width
  tab.point_at("Beat", 20.0 + (width - 40.0) * F64(beat) / 63.0, 10.0)
  tab.pointer_down()
  tab.pointer_up()
  expect tab.is_visible("Beat {beat + 1} of 64")
}
