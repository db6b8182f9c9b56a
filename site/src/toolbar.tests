import test_tabs { BrowserTab, css, open_tab, role, wait }
import ./sharing { link_with, open_mine }

with test_tabs

const notice = "This pond is now yours. Your earlier one is under Ponds."

// What Ponds lists below the seven ready-made ones.
fn earlier_labels(tab: BrowserTab) -> List<Text> {
  tab.click("Ponds")
  labels = tab.texts(role(:menuitem))
  tab.press("escape")
  expect labels[..7] == Preset.all.map(preset => Text(preset.label))
  labels[7..]
}

fn choose(tab: BrowserTab, label: Str) {
  tab.click("Ponds")
  tab.click(label)
}

fn has_stone(tab: BrowserTab) -> Bool { tab.attribute("Stone on G4", "aria-pressed") == "true" }

test "a stone on a friend's pond doesn't cost one's own, even after a reload" {
  tab = open_mine()
  tab.type("Tempo", "90")
  tab.click("Stone on A4")
  mine = tab.stored(:local, "score")
  tab.visit(link_with([2, 2]))
  expect earlier_labels(tab) == [] and not tab.is_visible(notice)
  tab.click("Stone on G4")
  expect tab.is_visible(notice)
  tab.reload()
  expect tab.value("Fern’s jumps") == "2 2" and has_stone(tab)
  tab.type("Beat", "30")
  choose(tab, "Earlier pond 1")
  expect tab.value("Fern’s jumps") == "9 9" and tab.stored(:local, "score") == mine
  expect tab.is_visible("Beat 1 of 64") and earlier_labels(tab) == ["Earlier pond 1"]
  tab.click("Undo")
  expect tab.value("Fern’s jumps") == "2 2" and has_stone(tab)
}
