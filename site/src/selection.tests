import test_tabs { css, open_tab, wait }
import ./presets { Preset }
import ./testing/samples { link_to, link_to_json, link_with, old_pond }
import ./testing/tabs {
  click_for, copied_link, ends, foresee, landings, melodies, open_mine, set_passage, stories,
}

with test_tabs

test "a stone for a passage leaves what came before, and a reload or a link has the same tune" {
  tab = open_tab("/")
  before = melodies(tab)
  set_passage(tab, 33, 48)
  expect foresee(tab, "G4")
    == "A stone on G4 for beats 33 to 48 would first change beat 34: Fern would go forward to C5."
  tab.click("Stone on G4")
  after = melodies(tab)
  expect after[0].cut_text("M33 ").0 == before[0].cut_text("M33 ").0
  expect after[1].cut_text("M34 ").0 == before[1].cut_text("M34 ").0
  expect landings(tab, "fern", 11) == [4, 23, 60]
  expect stories(tab, 34)[0] == "Forward 1 to C5, as G4 has a stone."

  friend = open_tab(copied_link(tab), browser: "friend")
  tab.reload()
  for other in [tab, friend] { expect melodies(other) == after and ends(other) == "1 to 64" }
}

test "a sunk pad resurfaces on time beneath a stone, and two clicks can make the pond that one does" {
  tab = open_tab("/")
  set_passage(tab, 3, 9)
  expect foresee(tab, "D6")
    == "A stone on D6 for beats 3 to 9 would change nothing, since no frog would land there then."
  tab.click("Stone on D6")
  expect stories(tab, 10)[0] == "Back 3 to D6."
  set_passage(tab, 10, 10)
  expect foresee(tab, "D6")
    == "A stone on D6 for beat 10 would first change beat 10: Fern would go forward to F7."
  expect tab.count(css(".ghost-stone")) == 1
    and tab.attribute("Stone on D6", "aria-pressed") == "false"
  tab.click("Stone on D6")
  expect tab.count(css(".ghost-stone")) == 0
    and tab.attribute("Stone on D6", "aria-pressed") == "true"

  other = open_tab("/", browser: "other")
  click_for(other, "D6", 3, 10)
  expect other.stored(:local, "score") == (tab.stored(:local, "score") else "")
}

test "a stone waits for a frog to leave, and meanwhile the rows blame the frog" {
  tab = open_tab("/")
  set_passage(tab, 16, 25)
  expect foresee(tab, "C5")
    == "A stone on C5 for beats 16 to 25 would first change beat 25: Coral would rest."
  tab.click("Stone on C5")
  expect stories(tab, 16)
    == ["Rests, as Coral was on C5 and there’s no pad that far forward.", "Waits on C5."]
  expect stories(tab, 19)[0] == "Forward 3 to D6, as C5 has a stone."
}

test "an old link's stone can be lifted for a passage" {
  tab = open_tab(link_to_json(old_pond))
  set_passage(tab, 17, 32)
  expect foresee(tab, "F5")
    == "Lifting the stone from F5 for beats 17 to 32 would first change beat 21: Fern would go forward to F5."
  tab.click("Stone on F5")
  expect stories(tab, 48)[0] == "Rests, as there’s no pad that far back and F5 has a stone."
  expect tab.is_disabled("No stones")
  tab.click("Whole tune")
  expect tab.is_visible("Lift 1 stone")
  expect foresee(tab, "F5")
    == "Lifting the stone from F5 would first change beat 48: Fern would go forward to F5."
}

test "stones outlast a shortening, and one that reached the last beat goes on to the new end" {
  tab = open_tab("/")
  click_for(tab, "D6", 49, 64)
  click_for(tab, "G4", 33, 63)
  bare = open_tab("/", browser: "other")
  for either in [tab, bare] { either.type("Start over after", "32") }
  expect melodies(tab) == melodies(bare) and tab.is_visible("Lift 2 stones")
  expect tab.texts(css(".frog-row.fern option:disabled")) == ["F4", "G4", "D6"]
  tab.type("Start over after", "96")
  expect landings(tab, "coral", 19).last() == 41
    and landings(tab, "fern", 19).all(beat => beat < 41)
  expect landings(tab, "fern", 11) == [4, 23, 66, 90]
}

test "one end takes the other along, and choosing a passage isn't a change" {
  tab = open_mine("9 9")
  mine = tab.stored(:local, "score")
  tab.visit(link_with([2, 2]))
  tab.type("To beat", "20")
  tab.type("From beat", "30")
  expect ends(tab) == "30 to 30"
  tab.press_in("To beat", "left")
  expect ends(tab) == "29 to 29"
  expect tab.stored(:local, "score") == mine and tab.stored(:local, "earlier") is none
  tab.click("Undo")
  expect tab.value("Fern’s jumps") == "9 9"
}

test "the button lifts only the passage's stones, and each click is a step to undo" {
  tab = open_tab("/")
  tab.click("Stone on G4")
  click_for(tab, "D6", 1, 19)
  click_for(tab, "C5", 20, 30)
  tab.click("Lift 2 stones")
  expect tab.is_visible("No stones")
  for (button, label) in [
    ("Undo", "Lift 2 stones"), ("Undo", "Lift 1 stone"), ("Redo", "Lift 2 stones"),
    ("Redo", "No stones"),
  ] {
    tab.click(button)
    expect tab.is_visible(label) and ends(tab) == "20 to 30"
  }

  set_passage(tab, 20, 31)
  expect tab.is_visible("Lift 1 stone")
  set_passage(tab, 19, 30)
  expect tab.is_visible("Lift 2 stones")
}

test "the passage returns to the whole tune however its length changes, and doesn't come back" {
  tab = open_tab("/")
  set_passage(tab, 40, 50)
  tab.type("Tempo", "60")
  expect ends(tab) == "40 to 50"
  tab.type("Start over after", "32")
  expect ends(tab) == "1 to 32"
  tab.click("Undo")
  expect ends(tab) == "1 to 64"
  set_passage(tab, 5, 9)
  tab.click("Redo")
  expect ends(tab) == "1 to 32"
  set_passage(tab, 5, 9)
  open_tab("/").type("Start over after", "128")
  wait(100ms)
  expect ends(tab) == "1 to 128"
}

test "a link with impossible beats is damaged, and leaves the pond and the passage alone" {
  tab = open_tab("/")
  click_for(tab, "G4", 33, 48)
  pond = tab.stored(:local, "score") else ""
  tab.visit(link_to_json(pond.replace(`"to":48`, each(`"to":32`, `"to":129`))))
  expect tab.is_visible("That link is damaged, so here’s your own pond.")
  expect ends(tab) == "33 to 48" and landings(tab, "fern", 11) == [4, 23, 60]
}

test "a pond with a stone on every other beat of every pad opens from its link, and is saved" {
  set_time_limit(120s)
  var score = Preset.chorus.score()
  score.beats = 128
  for pad in 0..29 {
    for beat in 0..128 by 2 { score.toggle_stone(pad, Passage { first: beat, last: beat }) }
  }

  tab = open_tab(link_to(score))
  expect tab.count(css(".stone-bar")) == 25 * 64
  set_passage(tab, 1, 2)
  tab.click("Lift 25 stones")
  tab.reload()
  expect tab.count(css(".stone-bar")) == 25 * 63
}
