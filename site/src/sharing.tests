import json
import test_tabs { BrowserTab, open_blank_tab, open_tab, wait }
import ./frog { Jump }
import ./presets { Preset }
import ./testing/samples {
  damaged_link, link_to, link_to_json, link_with, pond_before_joining, pond_with,
}
import ./testing/tabs {
  choose, copied_link, notices, open_mine, open_screen, phone, saved, stories,
}

with test_tabs

test "a copied link opens the same pond for a friend, whose own is one Undo away" {
  mine = open_tab("/")
  mine.click("Stone on G4")
  mine.type("Fern’s jumps", "7 8")
  address = copied_link(mine)

  friend = open_tab("/", browser: "friend")
  friend.type("Fern’s jumps", "2")
  friend.press("tab")
  friend.visit(address)
  expect friend.value("Fern’s jumps") == "7 8"
  expect friend.attribute("Stone on G4", "aria-pressed") == "true"
  friend.click("Undo")
  expect friend.value("Fern’s jumps") == "2"
}

test "changes to a shared pond outlast a reload" {
  tab = open_tab(link_to(Preset.solo.score()))
  expect tab.value("Fern’s jumps") == "2 4 4"
  expect tab.is_visible("This pond was shared with you. Undo brings back your own.")
  tab.type("Fern’s jumps", "9")
  tab.reload()
  expect tab.value("Fern’s jumps") == "9"
}

test "only listening to a shared pond leaves one's own saved" {
  tab = open_tab("/")
  tab.type("Fern’s jumps", "9")
  other = open_tab(link_to(Preset.solo.score()))
  expect other.value("Fern’s jumps") == "2 4 4"
  other.reload()
  expect other.value("Fern’s jumps") == "9"
}

test "a damaged link says so, and leaves the pond alone" {
  tab = open_tab(damaged_link)
  expect tab.is_visible("That link is damaged, so here’s your own pond.")
  expect tab.value("Fern’s jumps") == "1 3 5 1"
}

test "a link, a saved pond and an earlier one from before \"Joins on\" have every frog join at once" {
  tab = open_blank_tab()
  match each("link", "saved", "earlier") {
    "link" => tab.visit(link_to_json(pond_before_joining))
    "saved" => {
      tab.store(:local, "score", pond_before_joining)
      tab.visit("/")
    }
    else => {
      tab.store(:local, "earlier", pond_before_joining)
      tab.visit("/")
      choose(tab, "Earlier pond 1")
    }
  }

  expect tab.value("Fern joins on") == "1" and tab.value("Coral joins on") == "1"
  expect stories(tab, 34)[0] == "Forward 1 to C5, as G4 has a stone."
}

test "a link is damaged unless each frog joins on a beat from 1 to 128" {
  (beat, is_damaged) = each((0, true), (1, false), (128, false), (129, true))
  tab = open_tab(
    link_to_json(pond_before_joining.replace(`"pace":2`, `"pace":2,"joins_on":` + "{beat}"))
  )
  expect tab.is_visible("That link is damaged, so here’s your own pond.") == is_damaged
  expect tab.value("Coral joins on") == if is_damaged { "1" } else { "{beat}" }
}

fn jumps_after(tab: BrowserTab, button: Str) -> Text {
  tab.click(button)
  tab.value("Fern’s jumps")
}

test "Undo and Redo to a shared pond leave one's own saved" {
  tab = open_mine("9 9")
  tab.visit(link_with([2, 2]))
  expect jumps_after(tab, "Undo") == "9 9"
  expect jumps_after(tab, "Redo") == "2 2"
  tab.reload()
  expect tab.value("Fern’s jumps") == "9 9"
}

test "Undo from one shared pond to another leaves one's own saved" {
  tab = open_mine("9 9")
  tab.visit(link_with([2, 2]))
  tab.visit(link_with([3, 3]))
  expect jumps_after(tab, "Undo") == "2 2"
  tab.reload()
  expect tab.value("Fern’s jumps") == "9 9"
}

test "a change to a shared pond is saved after Undo and Redo too" {
  tab = open_mine("9 9")
  tab.visit(link_with([2, 2]))
  for button in ["Undo", "Redo", "Stone on G4"] { tab.click(button) }
  tab.reload()
  expect tab.value("Fern’s jumps") == "2 2"
  expect tab.attribute("Stone on G4", "aria-pressed") == "true"
}

test "undoing the change to a shared pond gives back the pond that it replaced" {
  tab = open_mine("9 9")
  tab.visit(link_with([2, 2]))
  tab.click("Stone on G4")
  expect jumps_after(tab, "Undo") == "2 2"
  tab.reload()
  expect tab.value("Fern’s jumps") == "9 9"
}

test "a shared pond opens at its start, and looking and listening don't save it" {
  tab = open_mine("9 9")
  tab.type("Beat", "30")
  tab.visit(link_with([2, 2]))
  expect tab.is_visible("Beat 1 of 64")
  tab.hover("Stone on G4")
  for button in ["Play", "Next beat", "Share", "Copy a link"] { tab.click(button) }

  // This is Fern's home, so the click changes nothing.
  tab.click("Stone on C5")
  expect saved_jump(tab) == 9
}

test "scrolling a shared pond on a phone doesn't save it, even if the finger lands on a slider" {
  tab = open_screen(phone, address: link_with([2, 2]), own: pond_with([9]))
  wait(10s)
  tab.finger_down("Tempo", 40.0, 10.0)
  tab.finger_move("Tempo", 42.0, -200.0)
  tab.finger_up()
  expect saved_jump(tab) == 9
}

test "a damaged link doesn't pass off a shared pond as one's own" {
  tab = open_mine("9 9")
  tab.visit(link_with([2, 2]))
  tab.visit(damaged_link)
  expect tab.value("Fern’s jumps") == "2 2"
  expect tab.is_visible("That link is damaged, so this is still the same pond.")
}

test "a second link says that Undo goes back to the first" {
  tab = open_mine("9 9")
  tab.visit(link_with([2, 2]))
  tab.visit(link_with([3, 3]))
  expect tab.is_visible("This pond was shared with you. Undo brings back the one before.")
  expect jumps_after(tab, "Undo") == "2 2"
}

test "Undo still leaves a shared pond after one's own has been changed in another tab" {
  mine = open_mine("9 9")
  shared = open_tab(link_with([2, 2]))
  mine.type("Fern’s jumps", "7")
  wait(100ms)
  expect shared.value("Fern’s jumps") == "2 2" and shared.is_enabled("Undo")
  expect jumps_after(shared, "Undo") == "7" and saved_jump(shared) == 7
  expect jumps_after(shared, "Redo") == "2 2" and saved_jump(shared) == 7
}

type Step = open_link | damaged_link | undo | redo | change | save_elsewhere | reload
type Steps = List<Step> where it.size <= 10

// A pond is known here by Fern's first jump.
data Ponds { shown: Jump, saved: Jump }

fn saved_jump(tab: BrowserTab) -> Jump { saved(tab).frogs[0].jumps[0] }

test "only a change that isn't undone replaces one's own pond, and no notice misleads" (
  steps: Steps,
) {
  set_time_limit(5m)
  tab = open_blank_tab()
  tab.store(:local, "score", json.encode(pond_with([20])))
  tab.visit("/")
  var now = Ponds { shown: 20, saved: 20 }, past = List<Ponds>(), future = List<Ponds>()
  for fresh, step in steps {
    match step {
      :open_link => {
        tab.visit(link_with([fresh]))
        past.push(now)
        future.clear()
        now.shown = fresh
      }
      :damaged_link => tab.visit(damaged_link)
      :change => {
        tab.type("Fern’s jumps", "{fresh}")
        tab.press("tab")
        past.push(now)
        future.clear()
        now = Ponds { shown: fresh, saved: fresh }
      }
      :undo => if past.pop() is some(previous) {
        tab.click("Undo")
        future.push(replace(edit now, previous))
      }
      :redo => if future.pop() is some(next) {
        tab.click("Redo")
        past.push(replace(edit now, next))
      }
      :save_elsewhere => {
        tab.store(:local, "score", json.encode(pond_with([fresh])))
        wait(100ms)
        if now.shown == now.saved { now.shown = fresh }
        now.saved = fresh
      }
      :reload => {
        tab.reload()
        now.shown = now.saved
      }
    }

    if step is :save_elsewhere | :reload {
      past.clear()
      future.clear()
      if now.shown != now.saved { past.push(Ponds { ..now, shown: now.saved }) }
    }

    expect saved_jump(tab) == now.saved
    expect tab.value("Fern’s jumps") == "{now.shown}"
    expect tab.is_disabled("Undo") == past.is_empty()
      and tab.is_disabled("Redo") == future.is_empty()
    for said in notices(tab) { expect is_true(said, now, past.last()) }
  }
}

// Whether what a notice says holds of the pond that's showing, and the one that Undo would give.
fn is_true(said: Str, now: Ponds, undone: Ponds?) -> Bool {
  is_own = now.shown == now.saved
  undoes_to_own = undone.map(ponds => ponds.shown == ponds.saved)
  sayings: List<(Str, Bool)> = [
    (
      "This pond was shared with you. Undo brings back your own",
      not is_own and undoes_to_own == true,
    ),
    (
      "This pond was shared with you. Undo brings back the one before",
      not is_own and undoes_to_own == false,
    ),
    ("That link is damaged, so here’s your own pond", is_own),
    ("That link is damaged, so this is still the same pond", not is_own),
    ("This pond is now yours", is_own),
  ]

  sayings.any(((words, holds)) => holds and said.starts_with(words))
}
