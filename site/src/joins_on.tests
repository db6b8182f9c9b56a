import test_tabs { BoundingBox, BrowserTab, css, open_blank_tab }

with test_tabs

fn open_screen(width: Int, height: Int, is_touch: Bool) -> BrowserTab {
  tab = open_blank_tab()
  if is_touch { tab.add_touch_screen() }
  tab.resize(width, height)
  tab.visit("/")
  tab
}

fn middle(box: BoundingBox) -> F64 { box.y + box.height / 2.0 }

// Each icon is inside its own control, and within a pixel of halfway up it.
fn expect_centered(tab: BrowserTab, icons: Str, controls: Str) {
  (drawn, boxes) = (tab.bounding_boxes(css(icons)), tab.bounding_boxes(css(controls)))
  expect drawn.size == boxes.size
  for at, icon in drawn {
    box = boxes[at]
    expect box.x <= icon.x <= box.x + box.width - icon.width
    expect (middle(icon) - middle(box)).abs() <= 1.0
  }
}

test "the arrow in each frog's \"Joins on\" is halfway up its field" {
  (width, height, is_touch) =
    each((390, 844, true), (844, 390, true), (1024, 768, true), (1366, 900, false))
  expect_centered(open_screen(width, height, is_touch), ".joins label svg", ".joins input")
}

test "a tap on the arrow opens the list of beats" {
  tab = open_screen(390, 844, true)
  (field, arrow) =
    (tab.bounding_box("Coral joins on"), tab.bounding_box(css(".coral .joins label svg")))
  tab.finger_down("Coral joins on", arrow.x + arrow.width / 2.0 - field.x, middle(arrow) - field.y)
  tab.finger_up()
  tab.tap(css("[role=option]", text: "9"))
  expect tab.texts(css(".coral .story")) == ["Joins on beat 13, as F4 isn’t free on beat 9."]
}
