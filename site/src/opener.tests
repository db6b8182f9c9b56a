import test_tabs { css, open_tab, wait }
import ./presets { Preset }
import ./testing/samples { link_to, link_with }
import ./testing/tabs { choose, ends, notices, open_mine, set_passage }

with test_tabs

test "every ready-made pond opens at its start, and plays" {
  preset = each(Preset.all)
  tab = open_tab("/")
  tab.type("Beat", "30")
  choose(tab, preset.label)
  expect tab.is_visible("Beat 1 of {preset.score().beats}")
  expect tab.count(css(".frog")) == preset.score().frogs.size
}

test "choosing the pond that's already open resets the playhead and the passage, and no more" {
  tab = open_tab("/")
  set_passage(tab, 33, 48)
  tab.type("Beat", "30")
  choose(tab, "Evening duet")
  expect tab.is_visible("Beat 1 of 64") and ends(tab) == "1 to 64"
  expect notices(tab) == [] and tab.is_disabled("Undo")
}

// Rivals has a beat every 231 ms.
test "a link that's opened while the music plays goes on playing from its first beat" {
  tab = open_mine("7 7")
  tab.type("Beat", "30")
  tab.click("Play")
  wait(400ms)
  tab.visit(link_to(Preset.rivals.score()))
  expect tab.value("Fern’s jumps") == "3 2 4" and tab.is_visible("Beat 1 of 64")
  wait(500ms)
  expect tab.is_visible("Beat 3 of 64") and tab.is_visible("Pause")
}

test "each surprise is a new pond, and Undo brings back the one before" {
  tab = open_tab("/")
  tab.click("Surprise me")
  drawn = tab.stored(:local, "score")
  tab.click("Surprise me")
  expect tab.stored(:local, "score") != drawn
  tab.click("Undo")
  expect tab.stored(:local, "score") == drawn
}

test "the passage returns to the whole tune when another pond is opened" {
  tab = open_tab("/")
  openings: List<List<Text>> = [["Ponds", "Rivals"], ["Surprise me"]]
  for buttons in openings {
    set_passage(tab, 5, 9)
    for button in buttons { tab.click(button) }
    expect ends(tab) == "1 to 64"
  }

  set_passage(tab, 5, 9)
  tab.visit(link_with([2, 2]))
  expect ends(tab) == "1 to 64"
}
