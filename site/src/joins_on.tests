import random
import test_tabs { BrowserTab, css, open_tab, wait }
import ./testing/samples { link_to, pond_of }
import ./testing/tabs {
  Screen, choose, copied_link, dots, foresee, landings, melodies, move_to_chromium, open_screen,
  pad_of, phone, saved, stories, story,
}

with test_tabs

fn open_joining(name: Str, beat: Int) -> BrowserTab {
  tab = open_tab("/")
  tab.type("{name} joins on", "{beat}")
  tab.press("tab")
  tab
}

fn drawn(tab: BrowserTab) -> List<Text> {
  ["fern", "coral"].filter(name => tab.count(css(".{name} .frog")) > 0).map(name => Text(name))
}

test "until Coral joins, Fern plays as if Coral had been sent away" {
  tab = open_joining("Coral", 25)
  alone = open_tab("/", browser: "other")
  alone.click("Send Coral away")
  for beat in 1..=24 {
    expect stories(tab, beat) == stories(alone, beat) + ["Joins on beat 25."]
    expect drawn(tab) == ["fern"] and tab.count(css(".coral [aria-current=true]")) == 0
  }

  expect dots(tab, "coral").starts_with("M24 -10h") and tab.count(css(".home.coral")) == 1
  expect stories(tab, 25)[1] == "Starts on F4." and pad_of(tab, "coral") == 10.0
  expect tab.texts(css(".pad text"))[10] == "8"
  expect stories(tab, 26)[1] == "Waits on F4."
  expect stories(tab, 29)[1] == "Back 2 to C5."
  expect tab.texts(css(".coral .round, .coral [aria-current=true]")) == ["Round 1", "2"]
}

test "the beat that a frog joins on is saved, shared and one step to undo" {
  tab = open_tab("/")
  duet = melodies(tab)
  tab.type("Coral joins on", "25")
  round = melodies(tab)
  tab.click("Undo")
  expect melodies(tab) == duet and duet != round
  expect tab.value("Coral joins on") == "1" and tab.is_disabled("Undo")
  tab.click("Redo")
  friend = open_tab(copied_link(tab), browser: "friend")
  tab.reload()
  for other in [tab, friend] {
    expect melodies(other) == round and other.value("Coral joins on") == "25"
  }
}

test "the first frog can join later, and is gone when the tune starts over" {
  tab = open_joining("Fern", 9)
  expect stories(tab, 3) == ["Joins on beat 9.", "Back 5 to F3."]
  expect stories(tab, 9) == ["Starts on F6.", "Forward 6 to D4, as there’s no pad that far back."]
  expect stories(tab, 10)[0] == "Back 1 to D6."
  tab.type("Beat", "64")
  expect drawn(tab) == ["fern", "coral"]
  tab.click("Next beat")
  expect tab.is_visible("Beat 1 of 64") and drawn(tab) == ["coral"]
}

test "a preview allows for a frog who joins later, whose home is still hers" {
  tab = open_joining("Coral", 25)
  expect foresee(tab, "F5") == "A stone on F5 would first change beat 27: Coral would rest."
  expect foresee(tab, "F4") == "F4 is Coral’s home, so a stone can’t go there."
  tab.click("Stone on F4")
  expect tab.is_visible("No stones")
  expect tab.is_disabled(css(".fern option", text: "F4"))
}

fn listed_beats(tab: BrowserTab) -> List<Text> {
  tab.click("Coral joins on")
  beats = tab.texts(css("[role=option]"))
  tab.press("escape")
  beats
}

test "shortening the tune keeps the beat of a frog who then never appears" {
  tab = open_joining("Coral", 25)
  round = melodies(tab)
  tab.type("Start over after", "16")
  expect tab.value("Coral joins on") == "25"
  expect listed_beats(tab)[14..] == ["15", "16"]
  for beat in 1..=16 {
    expect stories(tab, beat)[1] == "Never joins, as the tune ends before beat 25."
    expect drawn(tab) == ["fern"]
  }

  expect dots(tab, "coral") == "" and tab.attribute(css(".coral .melody"), "d") == ""
  tab.type("Start over after", "64")
  expect melodies(tab) == round and tab.value("Coral joins on") == "25"
  tab.type("Start over after", "128")
  tab.type("Coral joins on", "128")
  expect listed_beats(tab) == List.filled_by(128, at => "{at + 1}")
}

test "the setting follows a link, Undo and Redo that change the tune's length along with it" {
  var score = pond_of(2, [("C5", 2), ("D5", 3)])
  score.beats = each(16, 128)
  score.update_frog(Frog { ..score.frogs[1], joins_on: 100 })
  tab = open_joining("Coral", 25)
  tab.visit(link_to(score))
  expect tab.value("Coral joins on") == "100"
  for (button, beat) in [("Undo", "25"), ("Redo", "100")] {
    tab.click(button)
    expect tab.value("Coral joins on") == beat
  }
}

test "a frog who joins later finds the pads that others have sunk" {
  tab = open_tab("/")
  choose(tab, "Rivals")
  tab.type("Coral joins on", "5")
  expect [5, 6, 7].map(beat => stories(tab, beat)[1])
    == ["Starts on F5.", "Forward 2 to A5, as D5 is sunk.", "Back 5 to C5."]
}

// Alone, Fern lands on F4 on beat 5, which is then sunk until beat 13.
test "a frog whose home isn't free says why, and counts from the beat when she does land" {
  tab = open_joining("Coral", 6)
  expect stories(tab, 5)[1] == "Joins on beat 13, as F4 isn’t free on beat 6."
  expect stories(tab, 6)[1] == "Waits to join, as Fern was on F4."
  expect stories(tab, 12)[1] == "Waits to join, as F4 is sunk." and drawn(tab) == ["fern"]
  expect stories(tab, 13)[1] == "Starts on F4." and landings(tab, "coral", 10)[0] == 13
  expect stories(tab, 14)[1] == "Waits on F4." and tab.value("Coral joins on") == "6"
  expect stories(tab, 15)[1].contains(" 5 to ")
}

test "a row says when a frog will really join, in the tune as it stands" {
  tab = open_joining("Coral", 9)
  for beat in 1..=8 {
    expect stories(tab, beat)[1] == "Joins on beat 13, as F4 isn’t free on beat 9."
  }

  expect stories(tab, 9)[1] == "Waits to join, as F4 is sunk."
  expect stories(tab, 13)[1] == "Starts on F4."
  tab.type("Beat", "1")
  tab.click("Stone on G4")
  expect story(tab, "coral") == "Joins on beat 9." and landings(tab, "coral", 10)[0] == 9
  for note in ["G4", "D6"] { tab.click("Stone on {note}") }
  expect story(tab, "coral") == "Joins on beat 14, as F4 isn’t free on beat 9."
  expect landings(tab, "coral", 10)[0] == 14 and tab.value("Coral joins on") == "9"
}

test "a row warns that a frog will never join, and the setting keeps its beat" {
  tab = open_joining("Coral", 60)
  expect story(tab, "coral") == "Never joins, as F4 isn’t free from beat 60 on."
  expect dots(tab, "coral") == "" and tab.value("Coral joins on") == "60"
  tab.type("Start over after", "72")
  expect story(tab, "coral") == "Joins on beat 67, as F4 isn’t free on beat 60."
  expect landings(tab, "coral", 10)[0] == 67 and tab.value("Coral joins on") == "60"
  tab.type("Start over after", "60")
  expect story(tab, "coral") == "Never joins, as F4 isn’t free from beat 60 on."
  tab.type("Start over after", "56")
  expect story(tab, "coral") == "Never joins, as the tune ends before beat 60."
  expect tab.value("Coral joins on") == "60"
}

test "a frog who's joining has her home from one who wanted it on that beat" {
  expect stories(open_joining("Coral", 5), 5)
    == ["Forward 1 to A4, as it was Coral’s turn to have F4.", "Starts on F4."]
}

test "when both frogs join later, the rows follow one from away to waiting to playing" {
  tab = open_joining("Fern", 3)
  tab.type("Coral joins on", "11")
  expect stories(tab, 1) == ["Joins on beat 3.", "Joins on beat 15, as F4 isn’t free on beat 11."]
  for beat in 11..=14 {
    expect stories(tab, beat)[1] == "Waits to join, as F4 is sunk."
  }

  expect stories(tab, 15)
    == ["Rests, as D3 is sunk and it was Coral’s turn to have F4.", "Starts on F4."]
  expect stories(tab, 17)[1] == "Forward 5 to F5, as F3 is sunk."
}

test "frogs who are invited, ready-made or a surprise join on beat 1" {
  tab = open_joining("Coral", 25)
  tab.click("Send Coral away")
  tab.click("Invite Coral into the pond")
  expect tab.value("Coral joins on") == "1"
  tab.type("Fern joins on", "9")
  tab.click("Surprise me")
  expect tab.texts(css(".story")).all(told => told.starts_with("Starts on"))
}

test "a beat can be typed, which is one step to undo and isn't a shortcut" {
  tab = open_tab("/")
  tab.type("Beat", "5")
  tab_to_joins_on(tab)
  for key in ["3", "0", "down"] { tab.press(key) }
  expect tab.value("Coral joins on") == "31" and tab.is_visible("Beat 5 of 64")
  tab.click("Undo")
  expect tab.value("Coral joins on") == "1" and tab.is_disabled("Undo")
}

fn tab_to_joins_on(tab: BrowserTab) {
  move_to_chromium(tab)
  tab.press_in("Coral’s voice", "tab")
}

fn type_keys(tab: BrowserTab, keys: Str) {
  for key in keys.chars { tab.press("{key}") }
}

test "the beat that's typed is the one that's set, whatever was there before" {
  (was, typed, beat) = each(
    (1, "33", 33),
    (1, "22", 22),
    (1, "44", 44),
    (1, "55", 55),
    (1, "30", 30),
    (25, "5", 5),
    (25, "2", 2),
    (25, "11", 11),
    (25, "70", 7),
  )

  tab = open_joining("Coral", was)
  tab.type("Beat", "5")
  tab_to_joins_on(tab)
  type_keys(tab, typed)
  tab.press("tab")
  expect tab.value("Coral joins on") == "{beat}" and tab.is_visible("Beat 5 of 64")
  if beat == 33 { expect landings(tab, "coral", 10)[0] == 33 }
  tab.click("Undo")
  expect tab.value("Coral joins on") == "{was}"
}

test "every number that's typed gives the last beat of the tune that it spelled on the way" {
  set_time_limit(5m)
  beats = each(64, 128)
  tab = open_tab("/")
  for length in [16, beats] { tab.type("Start over after", "{length}") }
  var rng = random.new(beats), beat = 1
  var numbers = List.filled_by(beats + 10, number => Int(number))
  rng.shuffle(edit numbers)
  tab_to_joins_on(tab)
  for number in numbers {
    // These are the ways to begin a number.
    match rng.below(4) {
      0 => tab.press_in("Coral’s voice", "tab")
      1 => tab.click("Coral joins on")
      2 => tab.press("enter")
      else => {
        tab.press("up")
        beat = max(beat - 1, 1)
      }
    }

    var spelled = 0
    for digit in "{number}".chars {
      tab.press("{digit}")
      spelled = 10 * spelled + (digit.to_digit(10) else panic("a number has only digits"))
      if 1 <= spelled <= beats { beat = spelled }
    }

    expect saved(tab).frogs[1].joins_on == beat
  }
}

test "each beat that's picked from the list is a step of its own" {
  tab = open_tab("/")
  for beat in ["25", "9"] {
    tab.click("Coral joins on")
    tab.click(css("[role=option]", text: beat))
    expect tab.value("Coral joins on") == beat and tab.count(css("[role=option]")) == 0
  }

  tab.click("Undo")
  expect tab.value("Coral joins on") == "25"
}

test "a number that isn't a beat is marked until it ends, and leaves the last that was" {
  (typed, beat) =
    each(("70", "7"), ("0", "25"), ("", "25"), ("x", "25"), ("3.5", "3"), ("-4", "25"))
  tab = open_joining("Coral", 25)
  tab.type("Coral joins on", typed)
  expect tab.value("Coral joins on") == typed
  expect tab.attribute("Coral joins on", "aria-invalid") == "true"
  tab.press(each("enter", "escape", "tab"))
  expect tab.value("Coral joins on") == beat
  expect tab.attribute("Coral joins on", "aria-invalid") == "false"
}

test "a number shows as it's typed until it ends, and all the typing is one step to undo" {
  tab = open_tab("/")
  tab_to_joins_on(tab)
  type_keys(tab, "007")
  expect tab.value("Coral joins on") == "007"
  tab.press("enter")
  expect tab.value("Coral joins on") == "7"
  for key in ["2", "5", "backspace", "9", "tab"] { tab.press(key) }
  expect tab.value("Coral joins on") == "29"
  tab.click("Undo")
  expect tab.value("Coral joins on") == "1" and tab.is_disabled("Undo")
}

test "neither a pause nor the music ends a number" {
  tab = open_tab("/")
  tab.click("Play")
  tab_to_joins_on(tab)
  tab.press("1")
  wait(3s)
  tab.press("7")
  expect tab.value("Coral joins on") == "17" and tab.is_visible("Pause")
}

test "the arrow keys go through every beat of the tune, and no further" {
  tab = open_joining("Coral", 25)
  tab.type("Start over after", "16")
  tab_to_joins_on(tab)
  tab.press("down")
  expect tab.value("Coral joins on") == "25"
  for press in 0..=16 {
    tab.press("up")
    expect tab.value("Coral joins on") == "{max(16 - press, 1)}"
  }

  for press in 0..=15 {
    tab.press("down")
    expect tab.value("Coral joins on") == "{min(2 + press, 16)}"
  }
}

test "the keys for Undo and Redo work in the field, and end the number" {
  tab = open_tab("/")
  tab_to_joins_on(tab)
  type_keys(tab, "33")
  tab.press("ctrl+z")
  expect tab.value("Coral joins on") == "1" and tab.is_disabled("Undo")
  tab.press("ctrl+shift+z")
  expect tab.value("Coral joins on") == "33"
  type_keys(tab, "12")
  expect tab.value("Coral joins on") == "12"
}

test "Undo's key works in the field with ⌘ too, but not with Alt" {
  tab = open_tab("/")
  tab_to_joins_on(tab)
  type_keys(tab, "33")
  tab.press("ctrl+alt+z")
  expect tab.value("Coral joins on") == "33"
  tab.press("meta+z")
  expect tab.value("Coral joins on") == "1"
}

test "a number that comes without keys replaces the old one too" {
  tab = open_tab("/")
  tab_to_joins_on(tab)
  tab.press("down")
  tab.paste("Coral joins on", "5")
  expect tab.value("Coral joins on") == "5"
}

test "Tab closes the list, and goes on to the next control" {
  tab = open_tab("/")
  tab_to_joins_on(tab)
  tab.click("Coral joins on")
  tab.press("tab")
  expect tab.count(css("[role=option]")) == 0 and tab.is_focused("Send Coral away")
}

test "the beat that a frog joins on fits a phone" {
  tab = open_screen(Screen { ..phone, width: 340 })
  tab.type("Start over after", "128")
  tab.type("Coral joins on", "128")
  (row, box) = (tab.bounding_box(css(".frog-row.coral")), tab.bounding_box("Coral joins on"))
  expect row.x < box.x < row.x + row.width - box.width and box.height >= 24.0
  expect not tab.overflows_horizontally(css("html"))
  expect not tab.overflows_horizontally("Coral joins on")

  // The list opens at the frog's beat, and a finger can scroll it and pick another.
  tab.tap("Coral joins on")
  wait(300ms)
  (list, last) = (tab.bounding_box(css("[role=listbox]")), css("[role=option]", text: "128"))
  expect 0.0 <= list.x <= 340.0 - list.width and 0.0 <= list.y <= 800.0 - list.height
  expect list.y < tab.bounding_box(last).y < list.y + list.height
  tab.finger_down(css("[role=listbox]"), 20.0, 20.0)
  tab.finger_move(css("[role=listbox]"), 20.0, 250.0)
  tab.finger_up()
  wait(1s)
  expect tab.value("Coral joins on") == "128" and tab.bounding_box(last).y > list.y + list.height
  tab.tap(css("[role=option]", text: "113"))
  expect tab.value("Coral joins on") == "113" and tab.count(css("[role=option]")) == 0
}

test "a tap on the arrow opens the list of beats" {
  tab = open_screen(Screen { ..phone, height: 844 })
  (field, arrow) =
    (tab.bounding_box("Coral joins on"), tab.bounding_box(css(".coral .joins label svg")))
  (x, y) = (arrow.x + arrow.width / 2.0, arrow.y + arrow.height / 2.0)
  tab.finger_down("Coral joins on", x - field.x, y - field.y)
  tab.finger_up()
  tab.tap(css("[role=option]", text: "9"))
  expect tab.texts(css(".coral .story")) == ["Joins on beat 13, as F4 isn’t free on beat 9."]
}
