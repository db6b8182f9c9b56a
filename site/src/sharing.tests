import test_tabs { css, open_tab, wait }
import ./presets { Preset }

with test_tabs

test "a copied link opens the same pond for a friend, whose own is one Undo away" {
  mine = open_tab("/")
  mine.click("Stone on G4")
  mine.type("Fern’s jumps", "7 8")
  mine.click("Share")
  mine.click("Copy a link")
  address = mine.copied() else panic("nothing was copied")
  expect address.starts_with("http")

  friend = open_tab("/", browser: "friend")
  friend.type("Fern’s jumps", "2")
  friend.press("tab")
  friend.visit("/#" + (address.cut('#').1 else ""))
  expect friend.value("Fern’s jumps") == "7 8"
  expect friend.attribute("Stone on G4", "aria-pressed") == "true"
  friend.click("Undo")
  expect friend.value("Fern’s jumps") == "2"
}

test "changes to a shared pond outlast a reload" {
  tab = open_tab("/#" + link.fragment_of(Preset.solo.score()))
  expect tab.value("Fern’s jumps") == "2 4 4"
  expect tab.is_visible("This pond was shared with you. Undo brings back your own.")
  tab.type("Fern’s jumps", "9")
  tab.reload()
  expect tab.value("Fern’s jumps") == "9"
}

test "only listening to a shared pond leaves one's own saved" {
  tab = open_tab("/")
  tab.type("Fern’s jumps", "9")
  other = open_tab("/#" + link.fragment_of(Preset.solo.score()))
  expect other.value("Fern’s jumps") == "2 4 4"
  other.reload()
  expect other.value("Fern’s jumps") == "9"
}

test "a damaged link says so, and leaves the pond alone" {
  tab = open_tab("/#pond=eyJmcm9ncyI6")
  expect tab.is_visible("That link is damaged, so here’s your own pond.")
  expect tab.value("Fern’s jumps") == "1 3 5 1"
}
