import test_tabs { open_tab }
import ./testing/tabs { foresee, story }

with test_tabs

test "the example in README.md goes as it's shown" {
  tab = open_tab("/")
  expect foresee(tab, "G5")
    == "A stone on G5 would first change beat 3: Fern would go forward to A6."
  tab.click("Stone on G5")
  for _ in 0..2 { tab.click("Next beat") }
  expect story(tab, "fern") == "Forward 3 to A6, as G5 has a stone."
  expect story(tab, "coral") == "Back 5 to F3."
}
