import test_tabs { BrowserTab, css, open_tab, wait }
import ./frog { jumps_text }
import ./presets { Preset }
import ./testing/samples { damaged_link, link_to, link_with }
import ./testing/tabs { Screen, laptop, notices, open_mine, open_screen, saved }

with test_tabs

const rivals = Preset.rivals.score()
const shared_notice = "This pond was shared with you. Undo brings back your own."

test "a link's notice is just its words and its × after Space, and lasts five seconds" {
  tab = open_screen(laptop)
  tab.visit(link_to(rivals))
  tab.press("space")
  expect tab.is_visible("Pause")
  expect notices(tab) == [shared_notice]
  wait(4s)
  expect notices(tab) == [shared_notice]
  wait(2s)
  expect tab.count(css(".toast")) == 0
}

test "typing in a shared pond says only that it's now one's own, until Undo" {
  tab = open_screen(laptop)
  tab.type("Fern’s jumps", "7 7")
  tab.visit(link_to(rivals))
  tab.type("Fern’s jumps", "5")
  expect notices(tab) == ["This pond is now yours. Your earlier one is under Ponds."]
  tab.click("Undo")
  expect tab.value("Fern’s jumps") == "3 2 4" and tab.count(css(".toast")) == 0
}

test "after typing, a damaged link says only that it's damaged" {
  tab = open_screen(laptop)
  tab.type("Fern’s jumps", "7 7")
  tab.visit(damaged_link)
  expect notices(tab) == ["That link is damaged, so here’s your own pond."]
}

test "after typing, a second link and then a damaged one each have just their own words" {
  tab = open_screen(laptop)
  tab.type("Fern’s jumps", "7 7")
  for _ in 0..2 { tab.visit(link_to(rivals)) }
  expect notices(tab) == ["This pond was shared with you. Undo brings back the one before."]
  tab.visit(damaged_link)
  expect notices(tab) == ["That link is damaged, so this is still the same pond."]
}

test "Enter on a notice's × dismisses it" {
  tab = open_screen(laptop)
  tab.visit(link_to(rivals))
  tab.press("space")
  expect notices(tab) == [shared_notice]
  tab.press_in("Dismiss", "enter")
  expect tab.count(css(".toast")) == 0 and tab.is_visible("Pause")
}

type Input = keys | mouse | finger

fn activate(tab: BrowserTab, target: Str, input: Input) {
  match input {
    :keys => tab.press_in(target, "enter")
    :mouse => tab.click(target)
    :finger => tab.tap(target)
  }
}

test "by keys, mouse or finger, a notice offers only its ×, which dismisses it" {
  input = each(Input.keys, Input.mouse, Input.finger)
  tab = open_screen(Screen { is_touch: input == :finger })
  tab.type("Fern’s jumps", "7 7")

  // Each row has the links to open, the controls to use next, and what's then said.
  rows: List<(List<Text>, List<Text>, Text)> = [
    ([damaged_link], [], "That link is damaged, so here’s your own pond."),
    ([link_to(rivals)], [], shared_notice),
    ([damaged_link], [], "That link is damaged, so this is still the same pond."),
    ([link_to(rivals)], [], "This pond was shared with you. Undo brings back the one before."),
    ([], ["Send Coral away"], "This pond is now yours. Your earlier one is under Ponds."),
    ([], ["Surprise me"], "Your earlier pond is under Ponds."),
    ([], ["Share", "Copy a link"], "A link to this pond has been copied."),
  ]

  for (links, controls, words) in rows {
    for address in links { tab.visit(address) }
    for control in controls + ["Next beat"] { activate(tab, control, input) }
    expect notices(tab) == [words]

    // A screen reader is offered whatever has a box, even if it has no text.
    expect tab.bounding_boxes(css(".toast *")).size == 2
    expect tab.attribute("Dismiss", "aria-keyshortcuts") is none
    activate(tab, "Dismiss", input)
    expect notices(tab) == []
  }
}

test "a link's notice about Undo doesn't outlast a stone, Undo or a second link" {
  tab = open_tab("/")
  tab.type("Fern’s jumps", "7 7")
  tab.visit(link_to(rivals))
  wait(500ms)
  expect tab.is_visible(shared_notice)
  match each("stone", "undo", "link", "no room") {
    "stone" => {
      tab.click("Stone on G4")
      expect tab.is_visible("This pond is now yours. Your earlier one is under Ponds.")
    }
    "undo" => tab.click("Undo")
    "link" => tab.visit(link_with([2, 2]))
    else => {
      tab.set_storage_full(true)
      tab.click("Stone on G4")
    }
  }

  expect not tab.is_visible(shared_notice)
}

test "a link's notice stays for five seconds if nothing changes, and has only its × to press" {
  tab = open_screen(laptop, address: link_with([2, 2]))
  expect tab.bounding_boxes(css(".toast button")).size == 1

  // This is Fern's home, so the click changes nothing.
  tab.click("Stone on C5")
  wait(4s)
  expect tab.is_visible(shared_notice)
  wait(2s)
  expect tab.count(css(".toast")) == 0
}

test "each link has a notice, even if it says the same as the last" {
  tab = open_mine("9 9")
  for _ in 0..2 {
    tab.visit(damaged_link)
    expect take_notice(tab).starts_with("That link is damaged, so here’s your own pond.")
  }
}

type LinkStep = good_link | damaged_link | undo | change
type LinkSteps = List<LinkStep> where it.size <= 5

test "a link's notice calls a pond one's own exactly when it's the saved one" (steps: LinkSteps) {
  set_time_limit(5m)
  tab = open_mine("9 9")
  for fresh, step in steps {
    match step {
      :good_link => {
        tab.visit(link_with([fresh]))
        said = take_notice(tab)
        tab.click("Undo")
        expect said.contains("your own") == shows_saved(tab)
        tab.click("Redo")
      }
      :damaged_link => {
        tab.visit(damaged_link)
        expect take_notice(tab).contains("your own") == shows_saved(tab)
      }
      :undo => if tab.is_enabled("Undo") { tab.click("Undo") }
      :change => {
        tab.type("Fern’s jumps", "{fresh}")
        tab.press("tab")

        // A change to a shared pond has a notice of its own, which isn't a link's.
        wait(10s)
      }
    }
  }
}

// Reads the one notice that's showing, and waits for it to go.
fn take_notice(tab: BrowserTab) -> Text {
  showing = notices(tab)
  expect showing.size == 1
  wait(10s)
  showing[0]
}

fn shows_saved(tab: BrowserTab) -> Bool {
  tab.value("Fern’s jumps") == jumps_text(saved(tab).frogs[0].jumps)
}
