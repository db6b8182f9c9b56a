import test_tabs { open_tab, role }
import ./testing/tabs { laptop, open_screen }

with test_tabs

test "the keys play, step, rewind and undo" {
  tab = open_tab("/")
  for key in [".", ".", ".", ","] { tab.press(key) }
  expect tab.is_visible("Beat 3 of 64")
  tab.press("0")
  expect tab.is_visible("Beat 1 of 64")

  // Space plays even though a pad has the focus, and leaves its stone where it is.
  tab.click("Stone on G4")
  tab.press("space")
  expect tab.is_visible("Pause") and tab.is_visible("Lift 1 stone")
  tab.press("ctrl+z")
  expect tab.is_visible("No stones")
  tab.press("ctrl+shift+z")
  expect tab.is_visible("Lift 1 stone")
}

test "holding Space starts the music just once" {
  tab = open_tab("/")
  tab.key_down("space")
  tab.key_repeat("space")
  tab.key_up("space")
  expect tab.is_visible("Pause")
}

test "spaces, commas and zeros that are typed as jumps aren't shortcuts" {
  tab = open_tab("/")
  tab.type("Beat", "5")
  tab.type("Fern’s jumps", "3, 0 1")
  expect tab.is_visible("Play") and tab.is_visible("Beat 5 of 64")
}

test "Space in a menu picks its item" {
  tab = open_tab("/")
  tab.click("Ponds")
  tab.press_in("Rivals", "space")
  expect tab.value("Fern’s jumps") == "3 2 4" and tab.is_visible("Play")
}

test "the page's keys do nothing while the help is open" {
  tab = open_screen(laptop)
  tab.click("Stone on G4")
  for key in ["?", ".", "space", "ctrl+z"] { tab.press(key) }
  expect tab.count(role(:dialog)) == 1
  tab.press("escape")
  expect tab.count(role(:dialog)) == 0
  expect tab.is_visible("Beat 1 of 64") and tab.is_visible("Play")
  expect tab.attribute("Stone on G4", "aria-pressed") == "true"
}
