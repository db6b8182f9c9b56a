// Where things are on screens of many sizes. These span the whole page, so there's no layout.stet.
import test_tabs { BoundingBox, BrowserTab, css, open_tab }
import ./testing/tabs { Screen, laptop, open_screen, phone }

with test_tabs

test "on a phone the pond stands on end, and each pad's button is over its pad" {
  tab = open_screen(Screen { ..phone, width: each(340, 390) })
  expect tab.bounding_box("Play").x >= tab.bounding_box(css(".stage")).x
  expect not tab.overflows_horizontally(css("html"))
  stage = tab.bounding_box(css(".stage"))
  for control in ["From beat", "To beat", "Repeat passage", "Whole tune"] {
    box = tab.bounding_box(control)
    expect stage.x < box.x < stage.x + stage.width - box.width and box.height >= 24.0
  }

  expect tab.bounding_box("Stone on C8").y < tab.bounding_box("Stone on F2").y
  expect_buttons_over_pads(tab)
}

test "on a phone the pond says that backward is down its left, and forward up its right" {
  tab = open_tab("/")
  expect tab.is_visible("← backward, over the top") and not tab.is_visible("↓ backward")
  tab.resize(340, 800)
  (pond, leaf) = (tab.bounding_box(css(".pond")), tab.bounding_boxes(css(".leaf"))[14])
  (back, ahead) = (tab.bounding_box(css(".back")), tab.bounding_box(css(".ahead")))
  expect tab.is_visible("↓ backward") and tab.is_visible("forward ↑")
  expect pond.x < back.x < leaf.x - back.width
  expect leaf.x + leaf.width < ahead.x < pond.x + pond.width - ahead.width
  expect pond.y < ahead.y < leaf.y < back.y < pond.y + pond.height - back.height
}

test "on a wide screen each pad's button is over its pad" {
  tab = open_screen(Screen { ..laptop, width: each(800, 1600) })
  expect not tab.overflows_horizontally(css("html"))
  expect_buttons_over_pads(tab)
}

fn expect_buttons_over_pads(tab: BrowserTab) {
  buttons = tab.bounding_boxes(css(".pad-buttons button"))
  expect buttons.size == 29
  for pad, leaf in tab.bounding_boxes(css(".leaf")) {
    button = buttons[pad]
    expect button.x < leaf.x + leaf.width / 2.0 < button.x + button.width
    expect button.y < leaf.y + leaf.height / 2.0 < button.y + button.height
  }
}

fn middle(box: BoundingBox) -> F64 { box.y + box.height / 2.0 }

// Each icon is inside one of the controls, and within a pixel of halfway up it.
fn expect_centered(tab: BrowserTab, icons: Str, controls: Str) {
  boxes = tab.bounding_boxes(css(controls))
  for icon in tab.bounding_boxes(css(icons)) {
    box = boxes.first_where(control => control.overlaps(icon)) else panic("an icon has no control")
    expect box.x <= icon.x <= box.x + box.width - icon.width
    expect (middle(icon) - middle(box)).abs() <= 1.0
  }
}

test "the arrow in each frog's \"Joins on\" is halfway up its field" {
  (width, height, is_touch) =
    each((390, 844, true), (844, 390, true), (1024, 768, true), (1366, 900, false))
  tab = open_screen(Screen { width, height, is_touch })
  expect tab.bounding_boxes(css(".joins label svg")).size == 2
  expect_centered(tab, ".joins label svg", ".joins input")
}

test "on any screen, each icon is halfway up its control, and fields side by side are level" {
  set_time_limit(120s)
  tab = open_screen(Screen { ..laptop, is_touch: each(false, true) })
  for name in ["Sunny", "Iris"] { tab.click("Invite {name} into the pond") }

  // These are on both sides of each width at which the page's layout changes.
  for width in [320, 390, 560, 699, 700, 844, 999, 1000, 1366, 2560] {
    for height in [390, 1200] {
      tab.resize(width, height)
      expect_centered(tab, ":is(button, label) svg", "button:has(svg), label:has(svg) input")

      // A select's own arrow is halfway up it.
      fields = tab.bounding_boxes(css(".fields :is(input, select)"))
      for field in fields {
        beside = fields.filter(other => other.y < middle(field) < other.y + other.height)
        expect beside.all(other => (middle(other) - middle(field)).abs() <= 1.0)
      }
    }
  }
}
