import test_tabs { BoundingBox, BrowserTab, css }
import ./testing/tabs { Screen, laptop, open_screen, phone }

with test_tabs

fn middle(box: BoundingBox) -> F64 { box.y + box.height / 2.0 }

// Each icon is inside one of the controls, and within a pixel of halfway up it.
fn expect_centered(tab: BrowserTab, icons: Str, controls: Str) {
  boxes = tab.bounding_boxes(css(controls))
  for icon in tab.bounding_boxes(css(icons)) {
    box = boxes.first_where(control => control.overlaps(icon)) else panic("an icon has no control")
    expect box.x <= icon.x <= box.x + box.width - icon.width
    expect (middle(icon) - middle(box)).abs() <= 1.0
  }
}

test "the arrow in each frog's \"Joins on\" is halfway up its field" {
  (width, height, is_touch) =
    each((390, 844, true), (844, 390, true), (1024, 768, true), (1366, 900, false))
  tab = open_screen(Screen { width, height, is_touch })
  expect tab.bounding_boxes(css(".joins label svg")).size == 2
  expect_centered(tab, ".joins label svg", ".joins input")
}

test "a tap on the arrow opens the list of beats" {
  tab = open_screen(Screen { ..phone, height: 844 })
  (field, arrow) =
    (tab.bounding_box("Coral joins on"), tab.bounding_box(css(".coral .joins label svg")))
  tab.finger_down("Coral joins on", arrow.x + arrow.width / 2.0 - field.x, middle(arrow) - field.y)
  tab.finger_up()
  tab.tap(css("[role=option]", text: "9"))
  expect tab.texts(css(".coral .story")) == ["Joins on beat 13, as F4 isn’t free on beat 9."]
}

test "on any screen, each icon is halfway up its control, and fields side by side are level" {
  set_time_limit(120s)
  tab = open_screen(Screen { ..laptop, is_touch: each(false, true) })
  for name in ["Sunny", "Iris"] { tab.click("Invite {name} into the pond") }

  // These are on both sides of each width at which the page's layout changes.
  for width in [320, 390, 560, 699, 700, 844, 999, 1000, 1366, 2560] {
    for height in [390, 1200] {
      tab.resize(width, height)
      expect_centered(tab, ":is(button, label) svg", "button:has(svg), label:has(svg) input")

      // A select's own arrow is halfway up it.
      fields = tab.bounding_boxes(css(".fields :is(input, select)"))
      for field in fields {
        beside = fields.filter(other => other.y < middle(field) < other.y + other.height)
        expect beside.all(other => (middle(other) - middle(field)).abs() <= 1.0)
      }
    }
  }
}
