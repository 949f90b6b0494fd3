import test_tabs { css, open_tab }

with test_tabs

test "each problem is listed, and flagged on its tank" {
  tab = open_tab("/")
  expect tab.is_visible("4 problems")
  expect tab.texts(css(".problem > *")) == [
    "12:10",
    "Silo 1 overflows",
    "12,000 L from Elm Co-op is lost.",
    "13:06",
    "4 L jugs runs dry",
    "Tank B is empty, which leaves the run 8,250 L short.",
    "15:00",
    "Silo 2 can't be washed",
    "It still holds 400 L.",
    "21:00",
    "Silo 2 passes its 36 h limit",
    "Its oldest milk is 89 L from Silo 2 stock.",
  ]
  expect tab.texts(css("#tank-1 .flag")) == ["Overflow 12:10"]
  expect tab.texts(css("#tank-2 .flag")) == ["Not empty 15:00", "Too old 21:00"]
  expect tab.texts(css("#tank-5 .flag")) == ["Dry 13:06"]
}

test "clicking a problem goes to its minute and its job" {
  tab = open_tab("/")
  tab.click(css("li:first-child > .problem"))
  expect tab.has_text(css("#gauge-1"), "60,000 / 60,000 L")
  expect tab.attribute(css(".block[aria-pressed=true]"), "id") == "job-5"
}
