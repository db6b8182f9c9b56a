import test_tabs { BrowserTab, css, open_blank_tab, open_tab, wait }
import ./testing/tabs { choose, open_screen, pad_of, phone }

with test_tabs

fn stone_count(tab: BrowserTab) -> Int { tab.count(css(".pad .stone-sprite")) }

test "Undo takes back one change at a time, and a burst of typing is one change" {
  tab = open_tab("/")
  expect tab.is_disabled("Undo")
  tab.click("Stone on G4")
  tab.click("Stone on A4")
  tab.click("Lift 2 stones")
  tab.type("Fern’s jumps", "7 8 9")
  choose(tab, "One small frog")
  tab.click("Undo")
  expect tab.value("Fern’s jumps") == "7 8 9"
  tab.click("Undo")
  expect tab.value("Fern’s jumps") == "1 3 5 1" and stone_count(tab) == 0
  tab.click("Undo")
  expect stone_count(tab) == 2
  tab.click("Redo")
  expect stone_count(tab) == 0
}

test "two sliders are undone one after the other" {
  tab = open_tab("/")
  tab.type("Pads sink for", "3")
  tab.type("Tempo", "60")
  tab.click("Undo")
  expect tab.texts(css(".reading b")) == ["3 beats", "200 a minute", "64 beats"]
}

test "on a phone, typing and each tap or drag of a slider are undone one at a time" {
  is_drag = each(true, false)
  tab = open_screen(phone)
  tab.type("Fern’s jumps", "7 8 9")
  for x in [2.0, tab.bounding_box("Tempo").width - 2.0] {
    tab.finger_down("Tempo", if is_drag { 100.0 } else { x }, 8.0)
    if is_drag { tab.finger_move("Tempo", x, 8.0) }
    tab.finger_up()
  }

  for tempo in ["60", "200"] {
    tab.click("Undo")
    expect tab.value("Tempo") == tempo and tab.value("Fern’s jumps") == "7 8 9"
  }
}

test "typing again after leaving the field is another step to undo" {
  tab = open_tab("/")
  for jumps in ["7", "8"] {
    tab.type("Fern’s jumps", jumps)
    tab.press("tab")
  }

  tab.click("Undo")
  expect tab.value("Fern’s jumps") == "7"
}

test "a click that changes nothing leaves nothing to undo" {
  tab = open_tab("/")
  tab.click("Stone on F6")
  expect tab.is_disabled("Undo")
}

test "the pond outlasts a reload, and two tabs share it without undoing each other" {
  first = open_tab("/")
  first.click("Stone on G4")
  second = open_tab("/")
  second.click("Stone on A4")
  wait(100ms)
  expect stone_count(first) == 2 and first.is_disabled("Undo")
  first.reload()
  expect stone_count(first) == 2
}

test "the page still works when its storage is damaged or full" {
  tab = open_blank_tab()
  tab.store(:local, "score", `{"frogs":[]}`)
  tab.visit("/")
  expect pad_of(tab, "fern") == 20.0
  tab.set_storage_full(true)
  tab.click("Stone on G4")
  expect stone_count(tab) == 1
}
