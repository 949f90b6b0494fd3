import test_tabs { css, open_tab }
import ../pages { summary }

with test_tabs

test "the gauges show each tank at the chosen minute" {
  tab = open_tab("/")
  tab.type("Time of day", "150")
  expect tab.texts(css("#gauge-1 .readings > *"))
    == ["Silo 1", "16,000 / 60,000 L", "Oldest 28 h 30 min"]
  expect tab.texts(css("#gauge-2 .readings > *"))
    == ["Silo 2", "21,000 / 60,000 L", "Oldest 17 h 30 min"]
  expect tab.attribute(css("#gauge-2 .milk-0"), "style") == "height: 15%;"
  tab.type("Time of day", "235")
  expect tab.texts(css(".gauge small"))
    == ["Empty, unwashed", "Oldest 18 h 55 min", "Clean", "Washing", "Oldest 2 h 54 min"]
  tab.type("Time of day", "1440")
  expect tab.texts(css("#gauge-3 .readings > *")) == ["Silo 3", "21,000 / 50,000 L", "Oldest 8 h"]
}

test "a level curve turns at the very minute" {
  tab = open_tab("/")
  outline = tab.attribute(css("#tank-1 polyline"), "points") else ""

  // Silo 1 opens with 26,000 liters of headroom, is empty at 03:50, and is full at 12:10.
  expect outline.starts_with("0,26000 ") and outline.ends_with(" 1440,48000")
  expect outline.contains(" 220,58000 230,60000 ") and outline.contains(" 720,3000 730,0 ")

  // At 11:00, Dunmore's 21,000 liters lie on top of Clover Hill's 27,000.
  band = tab.attribute(css("#tank-1 .milk-3"), "points") else ""
  expect band.contains(" 660,12000 ") and band.contains(" 660,33000 ")
}

test "the strip under a curve follows the oldest milk" {
  tab = open_tab("/")
  expect tab.texts(css("#tank-2 .is-fresh")) == ["27 h"]
  expect tab.texts(css("#tank-2 .is-aging")) == ["36 h"]
  expect tab.texts(css("#tank-2 .is-too_old")) == ["39 h"]
  expect tab.attribute(css("#tank-2 .is-too_old"), "style") == "left: 87.5%; width: 12.5%;"
}

test "a job is drawn on its machine's row, for as long as its liters take" {
  tab = open_tab("/")
  expect summary(tab, 9) == "Batch 2, 30,000 L, Silo 2 → Tank A, Pasteurizer, 06:00–08:30"
  expect summary(tab, 19) == "Wash, Silo 1, Wash line, 05:30–06:30"
  (tracks, block) = (tab.bounding_box(css("#tracks")), tab.bounding_box(css("#job-9")))
  expect ((block.x - tracks.x) / tracks.width * 1440.0).round() == 360.0
  expect (block.width / tracks.width * 1440.0).round() == 150.0
  expect tab.bounding_box(css("#tank-3")).y < block.y < tab.bounding_box(css("#tank-4")).y
}

test "selecting a delivery picks out its milk in every tank" {
  tab = open_tab("/")
  tab.click(css("#job-1"))
  expect tab.count(css("polygon:not(.faded)")) == 3
    and tab.count(css("polygon.milk-0:not(.faded)")) == 3
}
