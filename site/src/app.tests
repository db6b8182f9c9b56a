import test_tabs { BrowserTab, css, open_tab }
import ./testing/tabs { Screen, laptop, open_screen, pad_of, phone }

with test_tabs

// In the first pond, Fern starts 20, 19, 16, 11, 12, 14, and Coral 10, 10, 5, 5, 3, 3.
test "stepping moves the frogs, and round the ends of the tune" {
  tab = open_tab("/")
  for (fern, coral) in [(20.0, 10.0), (19.0, 10.0), (16.0, 5.0), (11.0, 5.0), (12.0, 3.0)] {
    expect pad_of(tab, "fern") == fern and pad_of(tab, "coral") == coral
    tab.click("Next beat")
  }

  expect tab.is_visible("Beat 6 of 64")
  tab.click("Back to the start")
  tab.click("Previous beat")
  expect tab.is_visible("Beat 64 of 64") and pad_of(tab, "fern") == 15.0
}

test "a sunk pad counts down its beats, and then shows its note again" {
  tab = open_tab("/")
  for _ in 0..2 { tab.click("Next beat") }
  expect tab.texts(css(".pad.sunk text")) == ["8", "6", "8", "7", "6"]
  for _ in 2..7 { tab.click("Next beat") }
  expect tab.texts(css(".pad text"))[20] == "1"
  expect tab.count(css(".pad.sunk .home.fern")) == 1
  tab.click("Next beat")
  expect tab.texts(css(".pad text"))[20] == "F6"
  expect tab.count(css(".pad.sunk .home.fern")) == 0
}

test "the arcs are each frog's jumps so far" {
  tab = open_tab("/")
  for _ in 0..2 { tab.click("Next beat") }
  expect tab.attribute(css(".fern .played"), "d")
    == "M840.0 190.0A20.0 23.5 0 0 0 800.0 190.0M800.0 190.0A60.0 61.0 0 0 0 680.0 190.0"
  expect tab.attribute(css(".coral .played"), "d") == "M440.0 190.0A100.0 88.5 0 0 0 240.0 190.0"
  expect tab.attribute(css(".fern .recent[stroke-opacity='1']"), "d")
    == "M800.0 190.0A60.0 61.0 0 0 0 680.0 190.0"
}

test "by the last beat, each frog has inked in all of its own faint arcs" {
  tab = open_tab("/")
  planned = ["fern", "coral"].map(name => tab.attribute(css(".{name} .planned"), "d"))
  tab.type("Beat", "64")
  expect planned == ["fern", "coral"].map(name => tab.attribute(css(".{name} .played"), "d"))
}

test "on a phone the pond stands on end, and each pad's button is over its pad" {
  tab = open_screen(Screen { ..phone, width: each(340, 390) })
  expect tab.bounding_box("Play").x >= tab.bounding_box(css(".stage")).x
  expect not tab.overflows_horizontally(css("html"))
  stage = tab.bounding_box(css(".stage"))
  for control in ["From beat", "To beat", "Repeat passage", "Whole tune"] {
    box = tab.bounding_box(control)
    expect stage.x < box.x < stage.x + stage.width - box.width and box.height >= 24.0
  }

  expect tab.bounding_box("Stone on C8").y < tab.bounding_box("Stone on F2").y
  expect_buttons_over_pads(tab)
}

test "on a phone the pond says that backward is down its left, and forward up its right" {
  tab = open_tab("/")
  expect tab.is_visible("← backward, over the top") and not tab.is_visible("↓ backward")
  tab.resize(340, 800)
  (pond, leaf) = (tab.bounding_box(css(".pond")), tab.bounding_boxes(css(".leaf"))[14])
  (back, ahead) = (tab.bounding_box(css(".back")), tab.bounding_box(css(".ahead")))
  expect tab.is_visible("↓ backward") and tab.is_visible("forward ↑")
  expect pond.x < back.x < leaf.x - back.width
  expect leaf.x + leaf.width < ahead.x < pond.x + pond.width - ahead.width
  expect pond.y < ahead.y < leaf.y < back.y < pond.y + pond.height - back.height
}

test "on a wide screen each pad's button is over its pad" {
  tab = open_screen(Screen { ..laptop, width: each(800, 1600) })
  expect not tab.overflows_horizontally(css("html"))
  expect_buttons_over_pads(tab)
}

fn expect_buttons_over_pads(tab: BrowserTab) {
  buttons = tab.bounding_boxes(css(".pad-buttons button"))
  expect buttons.size == 29
  for pad, leaf in tab.bounding_boxes(css(".leaf")) {
    button = buttons[pad]
    expect button.x < leaf.x + leaf.width / 2.0 < button.x + button.width
    expect button.y < leaf.y + leaf.height / 2.0 < button.y + button.height
  }
}
