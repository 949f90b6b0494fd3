import test_tabs { BrowserTab, css, open_tab }
import ./pages {
  add_day, balance, choose, day_tabs, edges, enter, milking, open_with, show_day, summary,
}
import ./rules/fixtures { in_bare_plant, night_jobs }
import ./rules/job { Job }

with test_tabs

test "an empty day opens as the one before closed, and follows its changes" {
  set_time_limit(120s)
  tab = open_tab("/")
  add_day(tab)
  expect day_tabs(tab) == ["Day 1 4 problems", "Day 2 3 problems"]
  tab.type("Time of day", "0")
  expect tab.texts(css(".readings > :not(strong)")) == [
    "12,000 / 60,000 L", "Oldest 20 h",
    "22,400 / 60,000 L", "Oldest 39 h",
    "21,000 / 50,000 L", "Oldest 8 h",
    "0 / 30,000 L", "Empty, unwashed",
    "8,250 / 25,000 L", "Oldest 14 h 29 min",
  ]
  expect tab.texts(css(".problem > :not(span)")) == [
    "00:00", "Silo 2 passes its 36 h limit",
    "03:31", "Tank B passes its 18 h limit",
    "16:00", "Silo 1 passes its 36 h limit",
  ]
  expect tab.texts(css("#tank-1 .stretch")) == ["27 h", "36 h", "44 h"]
  expect balance(tab)[0] == "63,650 L" and tab.count(css(".block")) == 0
  show_day(tab, 1)
  tab.press_in(css("#job-7"), "enter")
  enter(tab, "Liters", "9000")
  show_day(tab, 2)
  expect balance(tab)[0] == "51,650 L"
  tab.click("Undo")
  expect balance(tab)[0] == "63,650 L"
  tab.click("Undo")
  expect day_tabs(tab) == ["Day 1 4 problems"] and tab.count(css(".block")) == 22
}

test "Fix names the first later day that it harms" {
  set_time_limit(120s)
  tab = open_tab("/")
  add_day(tab)
  show_day(tab, 1)
  tab.click("Fix: Silo 1 overflows")
  expect tab.is_visible(
    "Elm Co-op now uses Silo 3, on Bay 1. That adds or worsens a problem on day 2."
  )
  show_day(tab, 2)
  expect tab.texts(css("#tank-3 .flag")) == ["Too old 17:30"]
}

test "a night job is drawn on both days, and keeps the second from being removed" {
  set_time_limit(120s)
  tab = open_with(in_bare_plant(night_jobs))
  expect tab.is_visible("No problems")
  expect balance(tab) == ["0 L", "9,000 L", "7,800 L", "900 L", "300 L"]
  expect edges(tab, "#job-1") == (1410.0, 1440.0)
  show_day(tab, 2)
  expect balance(tab) == ["7,800 L", "9,000 L", "6,000 L", "10,800 L", "0 L"]
  expect edges(tab, "#job-1") == (0.0, 30.0)
  tab.click("Remove day 2")
  expect tab.is_visible("The last day can't be removed, since “Night” runs into it.")
  expect day_tabs(tab).size == 2 and tab.is_disabled("Undo")
}

test "it's only said that there are no problems if no day has any" {
  tanker = Job { id: 1, name: "Late", machine: 1, start: 720, work: :delivery(18_000, 1, -720) }
  tab = open_with(in_bare_plant([tanker]))
  expect day_tabs(tab) == ["Day 1 0 problems", "Day 2 1 problem"]
  expect tab.texts(css(".problems h2")) == ["Trouble on day 2"]
  expect not tab.screen().contains("No problems")
  show_day(tab, 2)
  expect tab.texts(css(".problems h2")) == ["1 problem"]
  expect tab.texts(css(".flag")) == ["Too old 00:00"]
}

test "a copied day has jobs of its own" {
  set_time_limit(120s)
  tab = open_tab("/")
  add_day(tab, choice: "A copy of day 1")
  expect tab.count(css(".block")) == 22
  expect balance(tab) == ["63,650 L", "157,000 L", "90,650 L", "112,200 L", "17,800 L"]
  expect tab.screen().contains("Tank A is empty, which leaves the run 15,000 L short.")
  tab.press_in(css("#job-29"), "down")
  expect summary(tab, 29) == "Glen Farm, 21,000 L, Silo 1, Bay 1, 19:00–20:10"
  expect milking(tab, 29)[1] == "3 h old on arrival"
  show_day(tab, 1)
  expect summary(tab, 7) == "Glen Farm, 21,000 L, Silo 3, Bay 1, 19:00–20:10"
}

test "clearing or removing a day leaves the other's jobs, and can be undone" {
  set_time_limit(120s)
  tab = open_tab("/")
  expect tab.is_disabled("Remove day 1")
  add_day(tab, choice: "A copy of day 1")
  choose(tab, "Clear all jobs")
  expect tab.count(css(".block")) == 0
  tab.click("Undo")
  tab.click("Remove day 2")
  expect day_tabs(tab).size == 1 and tab.count(css(".block")) == 22
  tab.click("Undo")
  tab.reload()
  show_day(tab, 2)
  expect tab.count(css(".block")) == 22 and tab.count(css("#job-44")) == 1
}

test "an eighth day is refused" {
  set_time_limit(120s)
  tab = open_with(in_bare_plant([], days: 7))
  add_day(tab, choice: each("An empty day", "A copy of day 7"))
  expect tab.is_visible("A plan has at most seven days.") and day_tabs(tab).size == 7
}
