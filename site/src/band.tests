import json
import test_tabs { css, open_tab, role, wait }
import ./testing/samples { deadlocked_pond, link_to, pond_of }
import ./testing/tabs { caption, pad_of, story }

with test_tabs

test "a row shows the grown jumps of this round, and says why the frog did what it did" {
  tab = open_tab("/")
  expect story(tab, "fern") == "Starts on F6." and tab.count(css("[aria-current=true]")) == 0
  tab.type("Beat", "7")
  expect tab.texts(css(".round")) == ["Round 2", "Round 1"]
  expect tab.texts(css(".fern .lengths li")) == ["2", "4", "6", "2"]
  expect tab.texts(css("[aria-current=true]")) == ["4", "7"]
  expect story(tab, "fern") == "Forward 4 to C6, as F4 is sunk."
  expect story(tab, "coral") == "Rests, as there’s no pad that far back and F4 is sunk."
}

test "the rows, the frogs and a preview all follow the turn that breaks a deadlock" {
  tab = open_tab(link_to(deadlocked_pond()))
  tab.type("Beat", "20")
  expect story(tab, "coral") == "Forward 2 to G3, as it was Sunny’s turn to have C3."
  expect story(tab, "fern") == "Forward 1 to B3, as it was Coral’s turn to have G3."
  expect pad_of(tab, "coral") == 4.0 and pad_of(tab, "fern") == 6.0
  tab.hover("Stone on E4")
  expect caption(tab) == "A stone on E4 would first change beat 27: Sunny would rest."
}

test "typed jumps change the tune at once" {
  tab = open_tab("/")
  tab.type("Beat", "3")
  tab.type("Fern’s jumps", "2, 4")
  expect pad_of(tab, "fern") == 14.0 and tab.value("Fern’s jumps") == "2, 4"
  tab.press("tab")
  expect tab.value("Fern’s jumps") == "2 4"
}

test "a mistake in the jumps is explained, and leaving the field brings back the last good list" {
  tab = open_tab("/")
  tab.type("Fern’s jumps", "")
  expect tab.texts(role(:alert)) == ["Give at least one jump, such as 3 5 2."]
  tab.type("Fern’s jumps", "1 ".repeat(13))
  expect tab.texts(role(:alert)) == ["A frog can remember only 12 jumps."]
  tab.type("Fern’s jumps", "2 x")
  expect tab.texts(role(:alert)) == ["“x” isn’t a whole number from 0 to 28."]
  tab.press("tab")
  expect tab.value("Fern’s jumps") == "2" and tab.count(role(:alert)) == 0
  tab.type("Fern’s jumps", "30")
  tab.reload()
  expect tab.value("Fern’s jumps") == "3"
}

test "each of a frog's habits changes its jumps" {
  tab = open_tab("/")
  tab.click("Send Coral away")
  tab.type("Fern’s jumps", "1")
  tab.type("Fern’s home", "C8")
  tab.type("Fern’s growth each round", "Grow by 2")
  tab.type("How often Fern leaps", "3 beats")
  tab.type("When Fern’s jumps shrink back", "After 2")
  tab.type("Beat", "10")
  expect pad_of(tab, "fern") == 28.0 - 1.0 - 3.0 - 1.0
  tab.type("When Fern’s jumps shrink back", "Never")
  expect pad_of(tab, "fern") == 28.0 - 1.0 - 3.0 - 5.0
}

test "the page takes twelve jumps of up to 28, and follows them to beat 128" {
  tab = open_tab("/")
  tab.click("Send Coral away")
  tab.type("Fern’s jumps", "28, 27, 26, 25, 24, 23, 22, 21, 20, 19, 0, 17")
  tab.type("Fern’s growth each round", "Grow by 4")
  tab.type("When Fern’s jumps shrink back", "After 16")
  tab.type("Start over after", "128")
  tab.type("Beat", "128")
  expect tab.texts(css(".round")) == ["Round 11"]
  expect tab.texts(css(".lengths li")).join(" ") == "68 67 66 65 64 63 62 61 60 59 0 57"
  expect tab.texts(css("[aria-current=true]")) == ["62"]
  expect story(tab, "fern") == "Rests, as a jump of 62 would leave the pond either way."
  tab.type("How often Fern leaps", "4 beats")
  expect tab.texts(css(".round")) == ["Round 3"] and tab.texts(css("[aria-current=true]")) == ["30"]
}

test "frogs come and go, between one and four of them" {
  tab = open_tab("/")
  tab.click("Play")
  tab.click("Invite Sunny into the pond")
  tab.click("Invite Iris into the pond")
  expect tab.count(css(".frog")) == 4 and tab.count(css(".invite")) == 0
  tab.hover("Stone on G4")
  for name in ["Fern", "Sunny", "Coral"] { tab.click("Send {name} away") }
  expect tab.texts(css(".band h2")) == ["Iris"] and tab.count(css(".iris .frog")) == 1
  expect tab.is_disabled("Send Iris away") and tab.is_visible("Invite Fern into the pond")
}

test "the rows say whose turn it was, and it comes to the frog who lost last time" {
  tab = open_tab(link_to(pond_of(2, [("C6", 5), ("C5", 5), ("D3", 4)])))
  tab.type("Beat", "6")
  expect story(tab, "sunny").contains("it was Coral’s turn to have E4")
  tab.type("Beat", "10")
  expect story(tab, "sunny") == "Forward 4 to E4, as Fern was on D3."
  expect story(tab, "coral")
    == "Rests, as there’s no pad that far back and it was Sunny’s turn to have E4."
  expect pad_of(tab, "sunny") == 9.0
}

test "a link that opens while jumps are being typed shows its own jumps" {
  tab = open_tab("/")
  tab.type("Fern’s jumps", "7 8")
  tab.visit(link_to(pond_of(2, [("C5", 2)])))
  expect tab.value("Fern’s jumps") == "2"

  // A space changes no jump, so the player's own pond is still there.
  tab.press("space")
  tab.reload()
  expect tab.value("Fern’s jumps") == "7 8" and tab.is_visible("Send Coral away")
}

type Step = type_jumps | mistype | open_link | save_elsewhere | undo | redo | surprise
type Steps = List<Step> where it.size <= 6

test "whatever changes the pond, the field shows the jumps that the frog has" (steps: Steps) {
  set_time_limit(5m)
  tab = open_tab("/")
  field = css(".frog-row:first-child .jumps input")
  tab.type(field, "9, 9")
  for fresh, step in steps {
    other = pond_of(2, [("C5", fresh)])
    match step {
      :type_jumps => tab.type(field, "{fresh}, 9")
      :mistype => tab.type(field, "{fresh} 8 x")
      :open_link => tab.visit(link_to(other))
      :save_elsewhere => tab.store(:local, "score", json.encode(other))
      // Not every browser moves the focus to a button that's pressed, so these don't.
      :undo => if tab.is_enabled("Undo") { tab.fire_event("Undo", "click") }
      :redo => if tab.is_enabled("Redo") { tab.fire_event("Redo", "click") }
      :surprise => tab.fire_event("Surprise me", "click")
    }

    wait(100ms)
    if step is :type_jumps { expect tab.value(field) == "{fresh}, 9" }
    if step is :mistype { expect tab.value(field) == "{fresh} 8 x" }
  }

  // Leaving the field only tidies it, and can't bring other jumps to light.
  shown = tab.value(field).replace(",", "").replace(" x", "")
  tab.focus("Play")
  expect tab.value(field) == shown
  expect tab.texts(css(".frog-row:first-child .lengths li")).join(" ") == shown
}
