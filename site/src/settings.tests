import test_tabs { css, open_tab, wait }

with test_tabs

test "the settings change how long pads sink, the tempo and the scale" {
  tab = open_tab("/")
  tab.type("Pads sink for", "3")
  tab.type("Tempo", "60")
  tab.type("Scale", "Major")
  expect tab.texts(css(".reading b")) == ["3 beats", "60 a minute", "64 beats"]
  expect tab.texts(css(".sunk text")) == ["3", "3"] and tab.texts(css(".pad text"))[0] == "C3"
  tab.click("Play")
  wait(2100ms)
  expect tab.is_visible("Beat 3 of 64")
}

test "pads can sink for as little as 1 beat, or as long as 32" {
  tab = open_tab("/")
  for beats in ["1", "32"] {
    tab.type("Pads sink for", beats)
    expect tab.texts(css(".sunk text")) == [beats, beats]
  }
}

test "shortening the tune past the playhead keeps it playing" {
  tab = open_tab("/")
  tab.type("Beat", "50")
  tab.click("Play")
  tab.type("Start over after", "16")
  expect tab.is_visible("Beat 16 of 16")
  wait(310ms)
  expect tab.is_visible("Beat 1 of 16")
}
