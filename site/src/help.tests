import test_tabs { css, open_tab, role }

with test_tabs

test "the keys play, step, rewind and undo" {
  tab = open_tab("/")
  for key in [".", ".", ".", ","] { tab.press(key) }
  expect tab.is_visible("Beat 3 of 64")
  tab.press("0")
  expect tab.is_visible("Beat 1 of 64")

  // Space plays even though a pad has the focus, and leaves its stone where it is.
  tab.click("Stone on G4")
  tab.press("space")
  expect tab.is_visible("Pause") and tab.is_visible("Lift 1 stone")
  tab.press("ctrl+z")
  expect tab.is_visible("No stones")
  tab.press("ctrl+shift+z")
  expect tab.is_visible("Lift 1 stone")
}

test "holding Space starts the music just once" {
  tab = open_tab("/")
  tab.key_down("space")
  tab.key_repeat("space")
  tab.key_up("space")
  expect tab.is_visible("Pause")
}

test "spaces, commas and zeros that are typed as jumps aren't shortcuts" {
  tab = open_tab("/")
  tab.type("Beat", "5")
  tab.type("Fern’s jumps", "3, 0 1")
  expect tab.is_visible("Play") and tab.is_visible("Beat 5 of 64")
}

test "Space in a menu picks its item" {
  tab = open_tab("/")
  tab.click("Ponds")
  tab.press_in("Rivals", "space")
  expect tab.value("Fern’s jumps") == "3 2 4" and tab.is_visible("Play")
}

test "the help opens and closes" {
  tab = open_tab("/")
  tab.press("?")
  expect tab.count(role(:dialog)) == 1 and tab.has_text(css("dl"), "Play or pause")
  expect tab.has_text(role(:dialog), "a frog stands aside if it beat any of the others")
  expect tab.has_text(role(:dialog), "longest run of wins over any of the others is shortest")
  expect tab.has_text(role(:dialog), "drops or lifts a stone for just those beats")
  expect tab.has_text(role(:dialog), "Until the beat that it “Joins on”, a frog isn’t in the pond")
  tab.click("Back to the pond")
  expect tab.count(role(:dialog)) == 0
}
