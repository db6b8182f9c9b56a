import test_tabs { css, open_tab }
import ./testing/tabs { choose }

with test_tabs

test "the rivals really do take turns" {
  tab = open_tab("/")
  choose(tab, "Rivals")
  var winners = List<Text>()
  for beat in 2..=64 {
    tab.type("Beat", "{beat}")
    for name in ["Fern", "Coral"] {
      if tab.has_text(css(".story"), "it was {name}’s turn") { winners.push(name) }
    }
  }

  expect winners.join(" ") == "Fern Coral Fern Coral Fern Coral Fern"
}
