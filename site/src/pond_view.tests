import test_tabs { css, open_tab }
import ./testing/tabs { pad_of }

with test_tabs

// In the first pond, Fern starts 20, 19, 16, 11, 12, 14, and Coral 10, 10, 5, 5, 3, 3.
test "stepping moves the frogs, and round the ends of the tune" {
  tab = open_tab("/")
  for (fern, coral) in [(20.0, 10.0), (19.0, 10.0), (16.0, 5.0), (11.0, 5.0), (12.0, 3.0)] {
    expect pad_of(tab, "fern") == fern and pad_of(tab, "coral") == coral
    tab.click("Next beat")
  }

  expect tab.is_visible("Beat 6 of 64")
  tab.click("Back to the start")
  tab.click("Previous beat")
  expect tab.is_visible("Beat 64 of 64") and pad_of(tab, "fern") == 15.0
}

test "a sunk pad counts down its beats, and then shows its note again" {
  tab = open_tab("/")
  for _ in 0..2 { tab.click("Next beat") }
  expect tab.texts(css(".pad.sunk text")) == ["8", "6", "8", "7", "6"]
  for _ in 2..7 { tab.click("Next beat") }
  expect tab.texts(css(".pad text"))[20] == "1"
  expect tab.count(css(".pad.sunk .home.fern")) == 1
  tab.click("Next beat")
  expect tab.texts(css(".pad text"))[20] == "F6"
  expect tab.count(css(".pad.sunk .home.fern")) == 0
}

test "the arcs are each frog's jumps so far" {
  tab = open_tab("/")
  for _ in 0..2 { tab.click("Next beat") }
  expect tab.attribute(css(".fern .played"), "d")
    == "M840.0 190.0A20.0 23.5 0 0 0 800.0 190.0M800.0 190.0A60.0 61.0 0 0 0 680.0 190.0"
  expect tab.attribute(css(".coral .played"), "d") == "M440.0 190.0A100.0 88.5 0 0 0 240.0 190.0"
  expect tab.attribute(css(".fern .recent[stroke-opacity='1']"), "d")
    == "M800.0 190.0A60.0 61.0 0 0 0 680.0 190.0"
}

test "by the last beat, each frog has inked in all of its own faint arcs" {
  tab = open_tab("/")
  planned = ["fern", "coral"].map(name => tab.attribute(css(".{name} .planned"), "d"))
  tab.type("Beat", "64")
  expect planned == ["fern", "coral"].map(name => tab.attribute(css(".{name} .played"), "d"))
}
