import test_tabs { BrowserTab, css, open_tab, role, wait }
import ./testing/tabs { Screen, open_screen }

with test_tabs

test "the help opens and closes" {
  tab = open_tab("/")
  tab.press("?")
  expect tab.count(role(:dialog)) == 1 and tab.has_text(css("dl"), "Play or pause")
  expect tab.has_text(role(:dialog), "a frog stands aside if it beat any of the others")
  expect tab.has_text(role(:dialog), "longest run of wins over any of the others is shortest")
  expect tab.has_text(role(:dialog), "drops or lifts a stone for just those beats")
  expect tab.has_text(role(:dialog), "Until the beat that it “Joins on”, a frog isn’t in the pond")
  tab.click("Back to the pond")
  expect tab.count(role(:dialog)) == 0
}

// The top of the target is within the dialog, which is within the window.
fn is_in_sight(tab: BrowserTab, target: Str) -> Bool {
  (frame, box) = (tab.bounding_box(role(:dialog)), tab.bounding_box(target))
  0.0 <= frame.y <= box.y <= frame.y + frame.height - 20.0
}

test "the help opens at its title, with its rules on the left and all of its text" {
  (width, height) = each((390, 844), (844, 390), (1366, 650))
  tab = open_screen(Screen { width, height })
  for is_by_key in [false, true] {
    if is_by_key { tab.press("?") } else { tab.click("How it works") }
    wait(1s)
    expect is_in_sight(tab, css(".help h2")) and is_in_sight(tab, css(".help li:first-child"))
    expect tab.bounding_boxes(css(".help li b")).map(box => box.x)
      == tab.bounding_boxes(css(".help li")).map(box => box.x)
    expect tab.has_text(css(".help ol + p"), "The idea comes from Recamán’s sequence")
    tab.scroll_by(role(:dialog), 0.0, 5000.0)
    wait(1s)
    expect is_in_sight(tab, "Back to the pond") and not is_in_sight(tab, css(".help h2"))
    tab.click("Back to the pond")
  }
}

// All of the help's text that shows, and how far in each rule begins.
fn reading(tab: BrowserTab) -> (List<Text>, List<F64>) {
  left = tab.bounding_box(css(".help ol")).x
  (tab.texts(role(:dialog)), tab.bounding_boxes(css(".help b")).map(box => (box.x - left).round()))
}

test "at any size the help opens at its title, and reads as it does on a large screen" {
  set_time_limit(120s)
  tab = open_screen(Screen { width: 1920, height: 1200 })
  tab.press("?")
  wait(1s)
  whole = reading(tab)

  // These are on both sides of each width at which the page's layout changes.
  for width in [320, 699, 700, 999, 1000, 1920] {
    for height in [320, 650, 1200] {
      tab.press("escape")
      tab.resize(width, height)
      tab.press("?")
      wait(1s)
      expect reading(tab) == whole and is_in_sight(tab, css(".help h2"))
    }
  }
}
