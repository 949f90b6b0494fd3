import test_tabs { BrowserTab, css, open_tab }
import ./pages { add_day, balance, day_tabs, headlines }

with test_tabs

fn sized(width: Int, height: Int) -> BrowserTab {
  tab = open_tab("/")
  tab.resize(width, height)
  tab
}

test "a double click on Close the day adds no job behind the dialog" {
  set_time_limit(120s)
  tab = sized(1440, 900)
  add_day(tab)
  tab.click("Close day 1…")
  tab.double_click("Close the day")
  expect tab.count(css(".block")) == 0
  expect day_tabs(tab) == ["Day 2 3 problems"] and balance(tab)[4] == "0 L"
}

test "nor does one on the plant's Save or Cancel" {
  set_time_limit(120s)
  tab = sized(1366, 768)
  tab.click("Plant")
  tab.double_click(each("Save", "Cancel"))
  expect tab.count(css(".block")) == 22 and tab.count(css("dialog")) == 0
  expect headlines(tab).size == 4 and balance(tab)[3] == "140,850 L"
}

test "a double click removes one day, but undoes twice" {
  set_time_limit(120s)
  tab = sized(1440, 900)
  for day in 1..=3 { add_day(tab, choice: "A copy of day {day}") }
  tab.double_click("Remove day 4")
  expect day_tabs(tab).size == 3
  tab.click("Undo")
  expect day_tabs(tab).size == 4
  tab.double_click("Undo")
  expect day_tabs(tab).size == 2
}
