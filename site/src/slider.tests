import test_tabs { BrowserTab, css }
import ./testing/tabs { open_screen, phone }

with test_tabs

const sliders: List<Text> = [
  "Beat", "From beat", "To beat", "Pads sink for", "Tempo", "Start over after",
]

// What the page says that the sliders are set to, which isn't read from the sliders themselves.
fn readings(tab: BrowserTab) -> List<Text> { tab.texts(css(".beat-count, .bound b, .reading b")) }

test "a finger that scrolls the page changes nothing, whichever control it lands on" {
  set_time_limit(120s)
  tab = open_screen(phone)
  expect tab.count(css("input[type=range]")) == sliders.size
  before = tab.screen()
  for control in sliders
      + ["Fern’s jumps", "Fern joins on", "Scale", "Send Coral away", "Stone on G4"] {
    for share in [0.1, 0.45, 0.9] {
      tab.finger_down(control, share * tab.bounding_box(control).width, 8.0)
      box = tab.bounding_box(control)
      tab.finger_move(control, share * box.width + 2.0, if box.y > 400.0 { -90.0 } else { 90.0 })
      tab.finger_up()
      expect tab.screen() == before and tab.stored(:local, "score") is none
    }
  }
}

test "a finger that taps a slider sets it, and one that slides it is followed on the way" {
  at = each(0..sliders.size)
  (tab, slider) = (open_screen(phone), sliders[at])
  width = tab.bounding_box(slider).width
  tab.finger_down(slider, width - 2.0, 8.0)
  tab.finger_up()
  expect readings(tab)[at]
    == ["Beat 64 of 64", "64", "64", "32 beats", "400 a minute", "128 beats"][at]
  tab.finger_down(slider, width / 2.0, 8.0)
  tab.finger_move(slider, 2.0, 8.0)
  expect readings(tab)[at] == ["Beat 1 of 64", "1", "1", "1 beat", "60 a minute", "16 beats"][at]
  tab.finger_up()
  expect readings(tab)[at] == ["Beat 1 of 64", "1", "1", "1 beat", "60 a minute", "16 beats"][at]
}
