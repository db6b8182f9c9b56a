import test_tabs { BrowserTab, css, open_tab, wait }
import ./frog { Frog, Jumps }
import ./presets { Preset }
import ./score { Score }

with test_tabs

test "a copied link opens the same pond for a friend, whose own is one Undo away" {
  mine = open_tab("/")
  mine.click("Stone on G4")
  mine.type("Fern’s jumps", "7 8")
  mine.click("Share")
  mine.click("Copy a link")
  address = mine.copied() else panic("nothing was copied")
  expect address.starts_with("http")

  friend = open_tab("/", browser: "friend")
  friend.type("Fern’s jumps", "2")
  friend.press("tab")
  friend.visit("/#" + (address.cut('#').1 else ""))
  expect friend.value("Fern’s jumps") == "7 8"
  expect friend.attribute("Stone on G4", "aria-pressed") == "true"
  friend.click("Undo")
  expect friend.value("Fern’s jumps") == "2"
}

test "changes to a shared pond outlast a reload" {
  tab = open_tab("/#" + link.fragment_of(Preset.solo.score()))
  expect tab.value("Fern’s jumps") == "2 4 4"
  expect tab.is_visible("This pond was shared with you. Undo brings back your own.")
  tab.type("Fern’s jumps", "9")
  tab.reload()
  expect tab.value("Fern’s jumps") == "9"
}

test "only listening to a shared pond leaves one's own saved" {
  tab = open_tab("/")
  tab.type("Fern’s jumps", "9")
  other = open_tab("/#" + link.fragment_of(Preset.solo.score()))
  expect other.value("Fern’s jumps") == "2 4 4"
  other.reload()
  expect other.value("Fern’s jumps") == "9"
}

test "a damaged link says so, and leaves the pond alone" {
  tab = open_tab("/#pond=eyJmcm9ncyI6")
  expect tab.is_visible("That link is damaged, so here’s your own pond.")
  expect tab.value("Fern’s jumps") == "1 3 5 1"
}

fn link_with(jumps: Jumps) -> Text {
  fern = Frog { character: :fern, voice: :marimba, home: 14, jumps }
  "/#" + link.fragment_of(Score([fern], scale: :major))
}

// A tab whose own Fern jumps 9 9.
fn open_mine() -> BrowserTab {
  tab = open_tab("/")
  tab.type("Fern’s jumps", "9 9")
  tab.press("tab")
  tab
}

fn jumps_after(tab: BrowserTab, button: Str) -> Text {
  tab.click(button)
  tab.value("Fern’s jumps")
}

test "Undo and Redo to a shared pond leave one's own saved" {
  tab = open_mine()
  tab.visit(link_with([2, 2]))
  expect jumps_after(tab, "Undo") == "9 9"
  expect jumps_after(tab, "Redo") == "2 2"
  tab.reload()
  expect tab.value("Fern’s jumps") == "9 9"
}

test "Undo from one shared pond to another leaves one's own saved" {
  tab = open_mine()
  tab.visit(link_with([2, 2]))
  tab.visit(link_with([3, 3]))
  expect jumps_after(tab, "Undo") == "2 2"
  tab.reload()
  expect tab.value("Fern’s jumps") == "9 9"
}

test "a change to a shared pond is saved after Undo and Redo too" {
  tab = open_mine()
  tab.visit(link_with([2, 2]))
  for button in ["Undo", "Redo", "Stone on G4"] { tab.click(button) }
  tab.reload()
  expect tab.value("Fern’s jumps") == "2 2"
  expect tab.attribute("Stone on G4", "aria-pressed") == "true"
}

test "undoing the change to a shared pond gives back the pond that it replaced" {
  tab = open_mine()
  tab.visit(link_with([2, 2]))
  tab.click("Stone on G4")
  expect jumps_after(tab, "Undo") == "2 2"
  tab.reload()
  expect tab.value("Fern’s jumps") == "9 9"
}
