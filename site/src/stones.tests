import test_tabs { css, open_tab, wait }
import ./testing/samples { link_to, pond_of }
import ./testing/tabs { Screen, caption, click_for, open_screen, pad_of }

with test_tabs

// On beat 4 Fern goes back 5, from G5 (pad 16) to G4 (pad 11). Forward would be G6 (pad 21).
test "a hover tells and draws where a stone would first change the music, and a click makes it so" {
  tab = open_tab("/")
  tab.hover("Stone on G4")
  expect caption(tab) == "A stone on G4 would first change beat 4: Fern would go forward to G6."
  expect tab.texts(css(".flag")) == ["beat 4"]
  expect tab.attribute(css(".lost"), "d") == "M680.0 190.0A100.0 88.5 0 0 0 480.0 190.0"
  expect tab.attribute(css(".gained"), "d") == "M680.0 190.0A100.0 88.5 0 0 0 880.0 190.0"
  expect tab.attribute(css("g:has(> g > .ring)"), "transform") == "translate(880.0 190.0)"
  expect tab.count(css(".pad .stone-sprite")) == 0

  tab.click("Stone on G4")
  expect tab.count(css(".pad .stone-sprite")) == 1
  expect caption(tab)
    == "Lifting the stone from G4 would first change beat 4: Fern would go back to G4."
  for _ in 0..3 { tab.click("Next beat") }
  expect pad_of(tab, "fern") == 21.0 and tab.count(css(".flag")) == 0

  tab.click("Stone on G4")
  expect pad_of(tab, "fern") == 11.0 and tab.count(css(".pad .stone-sprite")) == 0
}

test "a stone can make a frog rest" {
  tab = open_tab("/")
  tab.hover("Stone on D6")
  expect caption(tab) == "A stone on D6 would first change beat 2: Fern would go forward to G6."
  tab.click("Stone on G6")
  tab.hover("Stone on D6")
  expect caption(tab) == "A stone on D6 would first change beat 2: Fern would rest."
}

test "a home takes no stone" {
  tab = open_tab("/")
  tab.click("Stone on F6")
  expect caption(tab) == "F6 is Fern’s home, so a stone can’t go there."
  expect tab.count(css(".stone-sprite")) == 0
}

test "the arrow keys move the preview along the pads, and Enter drops the stone" {
  tab = open_tab("/")
  tab.focus("Stone on F4")
  tab.press("right")
  expect tab.is_focused("Stone on G4") and tab.texts(css(".flag")) == ["beat 4"]
  tab.press("enter")
  expect tab.attribute("Stone on G4", "aria-pressed") == "true"
  tab.press("tab")
  expect tab.is_focused("Play") and tab.count(css(".flag")) == 0
}

test "a finger previews with one tap, and drops the stone with a second" {
  tab = open_screen(Screen { is_touch: true })
  tab.tap("Stone on D6")
  tab.tap("Stone on G4")
  expect tab.texts(css(".flag")) == ["beat 4"] and tab.count(css(".pad .stone-sprite")) == 0
  tab.tap("Stone on G4")
  expect tab.count(css(".pad .stone-sprite")) == 1
}

test "a stone can be dropped while the music plays" {
  tab = open_tab("/")
  tab.click("Play")
  wait(400ms)
  tab.click("Stone on G4")
  wait(520ms)
  expect tab.is_visible("Beat 4 of 64") and pad_of(tab, "fern") == 21.0
}

test "a preview knows whose turn it is" {
  tab = open_tab(link_to(pond_of(1, [("C4", 5), ("D4", 6), ("F4", 1)])))
  tab.type("Beat", "4")
  expect tab.texts(css(".story"))[..2]
    == ["Forward 5 to A4, as it was Coral’s turn to have E3.", "Back 6 to E3."]
  tab.hover("Stone on A4")
  expect caption(tab) == "A stone on A4 would first change beat 4: Fern would rest."
}

// Fern would go from pad 10 to 12 and not 8, and so Coral from 16 to 20 and not 12.
test "a preview that changes two frogs draws each one's own jumps and notes" {
  tab = open_tab(link_to(pond_of(6, [("F4", 2), ("E5", 4)])))
  tab.hover("Stone on D4")
  expect tab.attribute(css(".fern > .lost"), "d") == "M440.0 190.0A40.0 43.7 0 0 0 360.0 190.0"
  expect tab.attribute(css(".fern > .gained"), "d") == "M440.0 190.0A40.0 43.7 0 0 0 520.0 190.0"
  expect tab.attribute(css(".coral > .lost"), "d") == "M680.0 190.0A80.0 75.8 0 0 0 520.0 190.0"
  expect tab.attribute(css(".coral > .gained"), "d") == "M680.0 190.0A80.0 75.8 0 0 0 840.0 190.0"
  expect tab.attribute(css(".coral > g:has(.ring)"), "transform") == "translate(840.0 190.0)"
  expect (tab.attribute(css(".other.fern"), "d") else "").starts_with("M1 -12h0")
  expect (tab.attribute(css(".other.coral"), "d") else "").starts_with("M1 -20h0")
  expect tab.attribute(css(".veil"), "x") == "0.5"
}

// Fern starts on an even pad, and only ever jumps by 2.
test "a pad that no frog wants, and a home, are flagged as such and draw no other tune" {
  tab = open_tab(link_to(pond_of(6, [("F4", 2)])))
  for (note, flag) in [("C4", "no change"), ("F4", "home")] {
    tab.hover("Stone on {note}")
    expect tab.texts(css(".flag")) == [flag]
    expect tab.count(css(".gained")) == 0 and tab.count(css(".other")) == 0
  }
}

// Coral sits on C5 until beat 17, so the stone that's due there on 16 has to wait.
test "a stone is drawn on the beats that it lies there, and faintly marked on the others" {
  (note, from, to, first_drawn) = each(("G4", 33, 48, 33), ("C5", 16, 25, 17))
  tab = open_tab("/")
  click_for(tab, note, from, to)
  for beat in from - 1..=to + 1 {
    tab.type("Beat", "{beat}")
    expect (tab.count(css(".pad .stone-sprite")), tab.count(css(".stone-outline")))
      == if first_drawn <= beat <= to { (1, 0) } else { (0, 1) }
  }
}
