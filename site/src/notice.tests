import test_tabs { BrowserTab, css, open_tab, wait }
import ./link
import ./presets { Preset }

with test_tabs

const damaged_link = "/#pond=eyJmcm9ncyI6"
const shared_notice = "This pond was shared with you. Undo brings back your own."

fn link_to_rivals() -> Text { "/#" + link.fragment_of(Preset.rivals.score()) }

// Asking about the layout moves a test to Chromium, whose own handling of keys is what matters.
fn open_laptop() -> BrowserTab {
  tab = open_tab("/")
  tab.resize(1366, 900)
  expect tab.bounding_box("Play").width > 0.0
  tab
}

fn expect_only_notice(tab: BrowserTab, words: Str) {
  expect tab.count(css(".toast")) == 1
  expect tab.texts(css(".toast > *")) == [words, "×"]
}

test "a link's notice is just its words and its × after Space, and lasts five seconds" {
  tab = open_laptop()
  tab.visit(link_to_rivals())
  tab.press("space")
  expect tab.is_visible("Pause")
  expect_only_notice(tab, shared_notice)
  wait(4s)
  expect_only_notice(tab, shared_notice)
  wait(2s)
  expect tab.count(css(".toast")) == 0
}

test "typing in a shared pond says only that it's now one's own, until Undo" {
  tab = open_laptop()
  tab.type("Fern’s jumps", "7 7")
  tab.visit(link_to_rivals())
  tab.type("Fern’s jumps", "5")
  expect_only_notice(tab, "This pond is now yours. Your earlier one is under Ponds.")
  tab.click("Undo")
  expect tab.value("Fern’s jumps") == "3 2 4" and tab.count(css(".toast")) == 0
}

test "after typing, a damaged link says only that it's damaged" {
  tab = open_laptop()
  tab.type("Fern’s jumps", "7 7")
  tab.visit(damaged_link)
  expect_only_notice(tab, "That link is damaged, so here’s your own pond.")
}

test "after typing, a second link and then a damaged one each have just their own words" {
  tab = open_laptop()
  tab.type("Fern’s jumps", "7 7")
  for _ in 0..2 { tab.visit(link_to_rivals()) }
  expect_only_notice(tab, "This pond was shared with you. Undo brings back the one before.")
  tab.visit(damaged_link)
  expect_only_notice(tab, "That link is damaged, so this is still the same pond.")
}

test "Enter on a notice's × dismisses it" {
  tab = open_laptop()
  tab.visit(link_to_rivals())
  tab.press("space")
  expect_only_notice(tab, shared_notice)
  tab.press_in("Dismiss", "enter")
  expect tab.count(css(".toast")) == 0 and tab.is_visible("Pause")
}
