// Opening the page in a tab, using it as a player would, and reading back what it shows.
import json
import test_tabs { BrowserTab, css, open_blank_tab, open_tab }
import ../score { Score }

pub data Screen { width: Int = 1280, height: Int = 800, is_touch: Bool = false }

pub const phone = Screen { width: 390, height: 800, is_touch: true }
pub const laptop = Screen { width: 1366, height: 900 }

// `own` is a pond that the browser has saved already.
pub fn open_screen(screen: Screen, address: Str = "/", own: Score? = none) -> BrowserTab {
  tab = open_blank_tab()
  if screen.is_touch { tab.add_touch_screen() }
  tab.resize(screen.width, screen.height)
  if own is some(pond) { tab.store(:local, "score", json.encode(pond)) }
  tab.visit(address)
  move_to_chromium(tab)
  tab
}

// Asking about the layout moves a test to Chromium, which handles keys and fingers for itself.
pub fn move_to_chromium(tab: BrowserTab) { expect tab.bounding_box("Beat").width > 0.0 }

// A tab with a pond of one's own, which is Evening duet with these jumps for Fern.
pub fn open_mine(jumps: Str) -> BrowserTab {
  tab = open_tab("/")
  tab.type("Fern’s jumps", jumps)
  tab.press("tab")
  tab
}

// Chooses an item from Ponds.
pub fn choose(tab: BrowserTab, label: Str) {
  tab.click("Ponds")
  tab.click(label)
}

pub fn set_passage(tab: BrowserTab, from: Int, to: Int) {
  tab.type("From beat", "{from}")
  tab.type("To beat", "{to}")
}

pub fn click_for(tab: BrowserTab, note: Str, from: Int, to: Int) {
  set_passage(tab, from, to)
  tab.click("Stone on {note}")
}

// Copies a link to the pond, and returns it as an address that a test can open.
pub fn copied_link(tab: BrowserTab) -> Text {
  for button in ["Share", "Copy a link"] { tab.click(button) }
  address = tab.copied() else panic("nothing was copied")
  expect address.starts_with("http")
  "/#" + (address.cut('#').1 else "")
}

pub fn saved(tab: BrowserTab) -> Score { json.decode<Score>(tab.stored(:local, "score") else "") }

// The pad under a frog, from its transform. It's a fraction while the frog is in the air.
pub fn pad_of(tab: BrowserTab, name: Str) -> F64 {
  transform = tab.attribute(css(".{name} .frog"), "transform") else panic("{name} isn't drawn")
  (x, _) = (transform.strip_prefix("translate(") else "").cut(' ')
  (x.to_float() else panic("the transform has another form")) / 40.0 - 1.0
}

// The passage, such as "1 to 64", on which its sliders and their labels have to agree.
pub fn ends(tab: BrowserTab) -> Text {
  shown = tab.texts(css(".bound b"))
  expect shown == [tab.value("From beat"), tab.value("To beat")]
  shown.join(" to ")
}

// What a frog's row says.
pub fn story(tab: BrowserTab, name: Str) -> Text { tab.texts(css(".{name} .story")).join("") }

// Goes to the beat, and returns what each row says there.
pub fn stories(tab: BrowserTab, beat: Int) -> List<Text> {
  tab.type("Beat", "{beat}")
  tab.texts(css(".story"))
}

pub fn caption(tab: BrowserTab) -> Text { tab.texts(css("#caption")).join("") }

// Hovers over the pad, and returns its preview.
pub fn foresee(tab: BrowserTab, note: Str) -> Text {
  tab.hover("Play")
  tab.hover("Stone on {note}")
  caption(tab)
}

pub fn path(tab: BrowserTab, selector: Str) -> Text {
  tab.attribute(css(selector), "d") else panic("{selector} has no path")
}

// The frog's notes on the timeline.
pub fn dots(tab: BrowserTab, frog: Str) -> Text { path(tab, ".{frog} .notes:not(.heard)") }

pub fn melodies(tab: BrowserTab) -> List<Text> { [dots(tab, "fern"), dots(tab, "coral")] }

// The beats on which the timeline has the frog land on the pad.
pub fn landings(tab: BrowserTab, frog: Str, pad: Int) -> List<Int> {
  path = dots(tab, frog)
  List.filled_by(128, at => Int(at + 1)).filter(beat => path.contains("M{beat - 1} {-pad}h"))
}

// The words of each notice that's showing. Each has to show those and its ×, and nothing else.
pub fn notices(tab: BrowserTab) -> List<Text> {
  words = tab.texts(css(".toast > :first-child"))
  expect tab.texts(css(".toast > *")) == words.flat_map(said => [said, "×"])
  words
}
