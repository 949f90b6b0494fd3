import test_tabs { css, open_tab }
import ../pages { edges, open_with, summary }
import ../rules/fixtures { delivery, plan_of }

with test_tabs

test "the gauges show each tank at the chosen minute" {
  set_time_limit(120s)
  tab = open_tab("/")
  tab.type("Time of day", "150")
  expect tab.texts(css("#gauge-1 .readings > *"))
    == ["Silo 1", "16,000 / 60,000 L", "Oldest 28 h 30 min"]
  expect tab.texts(css("#gauge-2 .readings > *"))
    == ["Silo 2", "21,000 / 60,000 L", "Oldest 17 h 30 min"]
  expect tab.attribute(css("#gauge-2 .milk-0"), "style") == "height: 15%;"
  tab.type("Time of day", "235")
  expect tab.texts(css(".gauge small"))
    == ["Empty, unwashed", "Oldest 18 h 55 min", "Clean", "Washing", "Oldest 2 h 54 min"]
  tab.type("Time of day", "1440")
  expect tab.texts(css("#gauge-3 .readings > *")) == ["Silo 3", "21,000 / 50,000 L", "Oldest 8 h"]
}

test "a level curve turns at the very minute" {
  tab = open_tab("/")
  outline = tab.attribute(css("#tank-1 polyline"), "points") else ""

  // Silo 1 opens with 26,000 liters of headroom, is empty at 03:50, and is full at 12:10.
  expect outline.starts_with("0,26000 ") and outline.ends_with(" 1440,48000")
  expect outline.contains(" 220,58000 230,60000 ") and outline.contains(" 720,3000 730,0 ")

  // At 11:00, Dunmore's 21,000 liters lie on top of Clover Hill's 27,000.
  band = tab.attribute(css("#tank-1 .milk-3"), "points") else ""
  expect band.contains(" 660,12000 ") and band.contains(" 660,33000 ")
}

test "the strip under a curve follows the oldest milk" {
  tab = open_tab("/")
  expect tab.texts(css("#tank-2 .is-fresh")) == ["27 h"]
  expect tab.texts(css("#tank-2 .is-aging")) == ["36 h"]
  expect tab.texts(css("#tank-2 .is-too_old")) == ["39 h"]
  expect tab.attribute(css("#tank-2 .is-too_old"), "style") == "left: 87.5%; width: 12.5%;"
}

test "a job is drawn on its machine's row, for as long as its liters take" {
  tab = open_tab("/")
  expect summary(tab, 9) == "Batch 2, 30,000 L, Silo 2 → Tank A, Pasteurizer, 06:00–08:30"
  expect summary(tab, 19) == "Wash, Silo 1, Wash line, 05:30–06:30"
  expect edges(tab, "#job-9") == (360.0, 510.0)
  block = tab.bounding_box(css("#job-9"))
  expect tab.bounding_box(css("#tank-3")).y < block.y < tab.bounding_box(css("#tank-4")).y
}

test "selecting a delivery picks out its milk in every tank" {
  tab = open_tab("/")
  tab.click(css("#job-1"))
  expect tab.count(css("polygon:not(.faded)")) == 3
    and tab.count(css("polygon.milk-0:not(.faded)")) == 3
}

test "a flag stands at its problem's first minute, and the hatching covers the rest" {
  tab = open_tab("/")
  expect edges(tab, "#tank-1 .flag").0 == 730.0 and edges(tab, "#tank-1 .alarm") == (730.0, 770.0)

  // The next batch starts at 14:00, but its first minute's milk is the flush.
  expect edges(tab, "#tank-5 .alarm") == (786.0, 841.0) and edges(tab, "#cursor").0 == 720.0
}

test "a selected job marks the tank that it uses" {
  tab = open_tab("/")
  tab.click(css("#job-1"))
  expect edges(tab, ".in-use") == (120.0, 200.0)
  expect (tab.bounding_box(css(".in-use")).y - tab.bounding_box(css("#tank-2")).y).abs() <= 1.0
}

test "jobs that clash don't hide each other" {
  tab = open_with(plan_of([delivery(60, 1000), delivery(60, 1000)]))
  (upper, lower) = (tab.bounding_box(css("#job-1")), tab.bounding_box(css("#job-2")))
  expect upper.y + upper.height <= lower.y and tab.count(css(".troubled")) == 2
}
