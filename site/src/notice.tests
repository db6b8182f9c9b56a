import test_tabs { BrowserTab, css, wait }
import ./presets { Preset }
import ./testing/samples { damaged_link, link_to }
import ./testing/tabs { Screen, laptop, notices, open_screen }

with test_tabs

const rivals = Preset.rivals.score()
const shared_notice = "This pond was shared with you. Undo brings back your own."

test "a link's notice is just its words and its × after Space, and lasts five seconds" {
  tab = open_screen(laptop)
  tab.visit(link_to(rivals))
  tab.press("space")
  expect tab.is_visible("Pause")
  expect notices(tab) == [shared_notice]
  wait(4s)
  expect notices(tab) == [shared_notice]
  wait(2s)
  expect tab.count(css(".toast")) == 0
}

test "typing in a shared pond says only that it's now one's own, until Undo" {
  tab = open_screen(laptop)
  tab.type("Fern’s jumps", "7 7")
  tab.visit(link_to(rivals))
  tab.type("Fern’s jumps", "5")
  expect notices(tab) == ["This pond is now yours. Your earlier one is under Ponds."]
  tab.click("Undo")
  expect tab.value("Fern’s jumps") == "3 2 4" and tab.count(css(".toast")) == 0
}

test "after typing, a damaged link says only that it's damaged" {
  tab = open_screen(laptop)
  tab.type("Fern’s jumps", "7 7")
  tab.visit(damaged_link)
  expect notices(tab) == ["That link is damaged, so here’s your own pond."]
}

test "after typing, a second link and then a damaged one each have just their own words" {
  tab = open_screen(laptop)
  tab.type("Fern’s jumps", "7 7")
  for _ in 0..2 { tab.visit(link_to(rivals)) }
  expect notices(tab) == ["This pond was shared with you. Undo brings back the one before."]
  tab.visit(damaged_link)
  expect notices(tab) == ["That link is damaged, so this is still the same pond."]
}

test "Enter on a notice's × dismisses it" {
  tab = open_screen(laptop)
  tab.visit(link_to(rivals))
  tab.press("space")
  expect notices(tab) == [shared_notice]
  tab.press_in("Dismiss", "enter")
  expect tab.count(css(".toast")) == 0 and tab.is_visible("Pause")
}

type Input = keys | mouse | finger

fn activate(tab: BrowserTab, target: Str, input: Input) {
  match input {
    :keys => tab.press_in(target, "enter")
    :mouse => tab.click(target)
    :finger => tab.tap(target)
  }
}

test "by keys, mouse or finger, a notice offers only its ×, which dismisses it" {
  input = each(Input.keys, Input.mouse, Input.finger)
  tab = open_screen(Screen { is_touch: input == :finger })
  tab.type("Fern’s jumps", "7 7")

  // Each row has the links to open, the controls to use next, and what's then said.
  rows: List<(List<Text>, List<Text>, Text)> = [
    ([damaged_link], [], "That link is damaged, so here’s your own pond."),
    ([link_to(rivals)], [], shared_notice),
    ([damaged_link], [], "That link is damaged, so this is still the same pond."),
    ([link_to(rivals)], [], "This pond was shared with you. Undo brings back the one before."),
    ([], ["Send Coral away"], "This pond is now yours. Your earlier one is under Ponds."),
    ([], ["Surprise me"], "Your earlier pond is under Ponds."),
    ([], ["Share", "Copy a link"], "A link to this pond has been copied."),
  ]

  for (links, controls, words) in rows {
    for address in links { tab.visit(address) }
    for control in controls + ["Next beat"] { activate(tab, control, input) }
    expect notices(tab) == [words]

    // A screen reader is offered whatever has a box, even if it has no text.
    expect tab.bounding_boxes(css(".toast *")).size == 2
    expect tab.attribute("Dismiss", "aria-keyshortcuts") is none
    activate(tab, "Dismiss", input)
    expect notices(tab) == []
  }
}
