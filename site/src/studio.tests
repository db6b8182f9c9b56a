import test_tabs { BrowserTab, css, open_blank_tab, open_tab, wait }
import ./testing/samples { link_to }
import ./testing/tabs { choose, notices, open_mine, open_screen, pad_of, phone, set_passage }

with test_tabs

fn stone_count(tab: BrowserTab) -> Int { tab.count(css(".pad .stone-sprite")) }

test "every ready-made pond opens at its start, and plays" {
  preset = each(Preset.all)
  tab = open_tab("/")
  tab.type("Beat", "30")
  choose(tab, preset.label)
  expect tab.is_visible("Beat 1 of {preset.score().beats}")
  expect tab.count(css(".frog")) == preset.score().frogs.size
}

test "choosing the pond that's already open resets the playhead and the passage, and no more" {
  tab = open_tab("/")
  set_passage(tab, 33, 48)
  tab.type("Beat", "30")
  choose(tab, "Evening duet")
  expect tab.is_visible("Beat 1 of 64")
  expect tab.value("From beat") == "1" and tab.value("To beat") == "64"
  expect notices(tab) == [] and tab.is_disabled("Undo")
}

// Rivals has a beat every 231 ms.
test "a link that's opened while the music plays goes on playing from its first beat" {
  tab = open_mine("7 7")
  tab.type("Beat", "30")
  tab.click("Play")
  wait(400ms)
  tab.visit(link_to(Preset.rivals.score()))
  expect tab.value("Fern’s jumps") == "3 2 4" and tab.is_visible("Beat 1 of 64")
  wait(500ms)
  expect tab.is_visible("Beat 3 of 64") and tab.is_visible("Pause")
}

test "the rivals really do take turns" {
  tab = open_tab("/")
  choose(tab, "Rivals")
  var winners = List<Text>()
  for beat in 2..=64 {
    tab.type("Beat", "{beat}")
    for name in ["Fern", "Coral"] {
      if tab.has_text(css(".story"), "it was {name}’s turn") { winners.push(name) }
    }
  }

  expect winners.join(" ") == "Fern Coral Fern Coral Fern Coral Fern"
}

test "Undo takes back one change at a time, and a burst of typing is one change" {
  tab = open_tab("/")
  expect tab.is_disabled("Undo")
  tab.click("Stone on G4")
  tab.click("Stone on A4")
  tab.click("Lift 2 stones")
  tab.type("Fern’s jumps", "7 8 9")
  choose(tab, "One small frog")
  tab.click("Undo")
  expect tab.value("Fern’s jumps") == "7 8 9"
  tab.click("Undo")
  expect tab.value("Fern’s jumps") == "1 3 5 1" and stone_count(tab) == 0
  tab.click("Undo")
  expect stone_count(tab) == 2
  tab.click("Redo")
  expect stone_count(tab) == 0
}

test "two sliders are undone one after the other" {
  tab = open_tab("/")
  tab.type("Pads sink for", "3")
  tab.type("Tempo", "60")
  tab.click("Undo")
  expect tab.texts(css(".reading b")) == ["3 beats", "200 a minute", "64 beats"]
}

test "on a phone, typing and each tap or drag of a slider are undone one at a time" {
  is_drag = each(true, false)
  tab = open_screen(phone)
  tab.type("Fern’s jumps", "7 8 9")
  for x in [2.0, tab.bounding_box("Tempo").width - 2.0] {
    tab.finger_down("Tempo", if is_drag { 100.0 } else { x }, 8.0)
    if is_drag { tab.finger_move("Tempo", x, 8.0) }
    tab.finger_up()
  }

  for tempo in ["60", "200"] {
    tab.click("Undo")
    expect tab.value("Tempo") == tempo and tab.value("Fern’s jumps") == "7 8 9"
  }
}

test "typing again after leaving the field is another step to undo" {
  tab = open_tab("/")
  for jumps in ["7", "8"] {
    tab.type("Fern’s jumps", jumps)
    tab.press("tab")
  }

  tab.click("Undo")
  expect tab.value("Fern’s jumps") == "7"
}

test "a click that changes nothing leaves nothing to undo" {
  tab = open_tab("/")
  tab.click("Stone on F6")
  expect tab.is_disabled("Undo")
}

test "the pond outlasts a reload, and two tabs share it without undoing each other" {
  first = open_tab("/")
  first.click("Stone on G4")
  second = open_tab("/")
  second.click("Stone on A4")
  wait(100ms)
  expect stone_count(first) == 2 and first.is_disabled("Undo")
  first.reload()
  expect stone_count(first) == 2
}

test "the page still works when its storage is damaged or full" {
  tab = open_blank_tab()
  tab.store(:local, "score", `{"frogs":[]}`)
  tab.visit("/")
  expect pad_of(tab, "fern") == 20.0
  tab.set_storage_full(true)
  tab.click("Stone on G4")
  expect stone_count(tab) == 1
}

test "each surprise is a new pond, and Undo brings back the one before" {
  tab = open_tab("/")
  tab.click("Surprise me")
  drawn = tab.stored(:local, "score")
  tab.click("Surprise me")
  expect tab.stored(:local, "score") != drawn
  tab.click("Undo")
  expect tab.stored(:local, "score") == drawn
}
