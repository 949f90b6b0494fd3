import json
import test_tabs { css, open_blank_tab }
import ./pages { add_day, balance, day_tabs, headlines, open_sized }
import ./rules/examples { example_plan }

with test_tabs

test "a double click on Close the day adds no job behind the dialog" {
  set_time_limit(120s)
  tab = open_sized(1440, 900)
  add_day(tab)
  tab.click("Close day 1…")
  tab.double_click("Close the day")
  expect tab.count(css(".block")) == 0
  expect day_tabs(tab) == ["Day 2 3 problems"] and balance(tab)[4] == "0 L"
}

test "a double click on the plant's Save or Cancel adds no job behind the dialog" {
  set_time_limit(120s)
  tab = open_sized(1366, 768)
  tab.click("Plant")
  tab.double_click(each("Save", "Cancel"))
  expect tab.count(css(".block")) == 22 and tab.count(css("dialog")) == 0
  expect headlines(tab).size == 4 and balance(tab)[3] == "140,850 L"
}

test "a double click removes one day, but undoes twice" {
  set_time_limit(120s)
  tab = open_sized(1440, 900)
  for day in 1..=3 { add_day(tab, choice: "A copy of day {day}") }
  tab.double_click("Remove day 4")
  expect day_tabs(tab).size == 3
  tab.click("Undo")
  expect day_tabs(tab).size == 4
  tab.double_click("Undo")
  expect day_tabs(tab).size == 2
}

// The last click of each leaves something else under the pointer, at some size of window.
fn routes() -> List<List<Text>> {
  [
    ["Plant"],
    ["Plant", "Save"],
    ["Plant", "Cancel"],
    ["Add a day", "An empty day"],
    ["Add a day", "A copy of day 3"],
    ["Remove day 3"],
    ["Remove day 3", "Dismiss"],
    ["Close day 1…"],
    ["Close day 1…", "Cancel"],
    ["Close day 1…", "Close the day"],
    ["More", "Clear all jobs"],
    ["More", "Download this plan"],
    ["More", "Open a plan…"],
    ["More", "Open a plan…", "Cancel"],
    ["More", "Keyboard shortcuts", "Close"],
    ["More", "Load the example", "Replace"],
    [css("#job-13")],
    [css("#job-1"), "Close job"],
    [css("#job-1"), "Delete job"],
    [css("li:first-child > .problem")],
    ["Fix: Silo 1 overflows"],
  ]
}

// Returns the plan, the dialog, the selected job, the pinned minute and the count of downloads.
fn outcome(route: [Text], size: (Int, Int), is_double: Bool) -> List<Text> {
  tab = open_blank_tab(browser: "double: {is_double}")
  tab.resize(size.0, size.1)
  tab.store(:local, "plan", json.encode(example_plan().with_empty_day().with_empty_day()))
  tab.visit("/")
  last = route.size - 1
  for target in route[..last] { tab.click(target) }
  if is_double { tab.double_click(route[last]) } else { tab.click(route[last]) }
  tab.texts(css("dialog h2, .block[aria-pressed=true], .editor h2")) + [
    tab.stored(:local, "plan") else "",
    tab.attribute(css(".axis input"), "aria-valuetext") else "",
    "{tab.downloads().size}",
  ]
}

fn expect_as_one_click(route: [Text], size: (Int, Int)) {
  expect (route, outcome(route, size, true)) == (route, outcome(route, size, false))
}

test "a double click does just what one click does, with the editor beside the board" {
  set_time_limit(120s)
  expect_as_one_click(routes()[each(0..routes().size)], (1366, 768))
}

test "a double click does just what one click does, with the editor over the board" {
  set_time_limit(120s)
  expect_as_one_click(routes()[each(0..routes().size)], (1000, 800))
}

test "a double click does just what one click does, on a phone" {
  set_time_limit(120s)
  expect_as_one_click(routes()[each(0..routes().size)], (390, 800))
}
