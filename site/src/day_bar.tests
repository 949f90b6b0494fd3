import test_tabs { BrowserTab, becomes_true, css, open_tab }
import ./pages {
  add_day, balance, choose, close_day, day_tabs, edges, edit_job, enter, milking, open_file,
  open_with, show_day, summary,
}
import ./rules/examples { example_plan, silo_1 }
import ./rules/fixtures { closed_night, delivery, in_bare_plant, night_jobs, spoiling_jobs }

with test_tabs

test "an empty day opens as the one before closed, and follows its changes" {
  set_time_limit(120s)
  tab = open_tab("/")
  add_day(tab)
  expect day_tabs(tab) == ["Day 1 4 problems", "Day 2 3 problems"]
  tab.type("Time of day", "0")
  expect tab.texts(css(".readings > :not(strong)")) == [
    "12,000 / 60,000 L", "Oldest 20 h",
    "22,400 / 60,000 L", "Oldest 39 h",
    "21,000 / 50,000 L", "Oldest 8 h",
    "0 / 30,000 L", "Empty, unwashed",
    "8,250 / 25,000 L", "Oldest 14 h 29 min",
  ]
  expect tab.texts(css(".problem > :not(span)")) == [
    "00:00", "Silo 2 passes its 36 h limit",
    "03:31", "Tank B passes its 18 h limit",
    "16:00", "Silo 1 passes its 36 h limit",
  ]
  expect tab.texts(css("#tank-1 .stretch")) == ["27 h", "36 h", "44 h"]
  expect balance(tab)[0] == "63,650 L" and tab.count(css(".block")) == 0
  show_day(tab, 1)
  edit_job(tab, 7)
  enter(tab, "Liters", "9000")
  show_day(tab, 2)
  expect balance(tab)[0] == "51,650 L"
  tab.click("Undo")
  expect balance(tab)[0] == "63,650 L"
  tab.click("Undo")
  expect day_tabs(tab) == ["Day 1 4 problems"] and tab.count(css(".block")) == 22
}

test "Fix names the first later day that it harms" {
  set_time_limit(120s)
  tab = open_tab("/")
  add_day(tab)
  show_day(tab, 1)
  tab.click("Fix: Silo 1 overflows")
  expect tab.is_visible(
    "Elm Co-op now uses Silo 3, on Bay 1. That adds or worsens a problem on day 2."
  )
  show_day(tab, 2)
  expect tab.texts(css("#tank-3 .flag")) == ["Too old 17:30"]
}

test "a night job is drawn on both days, and keeps the second from being removed" {
  set_time_limit(120s)
  tab = open_with(in_bare_plant(night_jobs))
  expect tab.is_visible("No problems")
  expect balance(tab) == ["0 L", "9,000 L", "7,800 L", "900 L", "300 L"]
  expect edges(tab, "#job-1") == (1410.0, 1440.0)
  show_day(tab, 2)
  expect balance(tab) == ["7,800 L", "9,000 L", "6,000 L", "10,800 L", "0 L"]
  expect edges(tab, "#job-1") == (0.0, 30.0)
  tab.click("Remove day 2")
  expect tab.is_visible("The last day can't be removed, since “Night” runs into it.")
  expect day_tabs(tab).size == 2 and tab.is_disabled("Undo")
}

test "it's only said that there are no problems if no day has any" {
  set_time_limit(120s)
  tanker = delivery(720, 18_000, silo: silo_1, age: 24)
  tab = open_with(in_bare_plant([tanker]))
  expect day_tabs(tab) == ["Day 1 0 problems", "Day 2 1 problem"]
  expect tab.texts(css(".problems h2")) == ["Trouble on day 2"]
  expect not tab.screen().contains("No problems")
  show_day(tab, 2)
  expect tab.texts(css(".problems h2")) == ["1 problem"]
  expect tab.texts(css(".flag")) == ["Too old 00:00"]
}

test "a copied day has jobs of its own" {
  set_time_limit(120s)
  tab = open_tab("/")
  add_day(tab, choice: "A copy of day 1")
  expect tab.count(css(".block")) == 22
  expect balance(tab) == ["63,650 L", "157,000 L", "90,650 L", "112,200 L", "17,800 L"]
  expect tab.screen().contains("Tank A is empty, which leaves the run 15,000 L short.")
  tab.press_in(css("#job-29"), "down")
  expect summary(tab, 29) == "Glen Farm, 21,000 L, Silo 1, Bay 1, 19:00–20:10"
  expect milking(tab, 29)[1] == "3 h old on arrival"
  show_day(tab, 1)
  expect summary(tab, 7) == "Glen Farm, 21,000 L, Silo 3, Bay 1, 19:00–20:10"
}

test "clearing or removing a day leaves the other's jobs, and can be undone" {
  set_time_limit(120s)
  tab = open_tab("/")
  expect tab.is_disabled("Remove day 1")
  add_day(tab, choice: "A copy of day 1")
  choose(tab, "Clear all jobs")
  expect tab.count(css(".block")) == 0
  tab.click("Undo")
  tab.click("Remove day 2")
  expect day_tabs(tab).size == 1 and tab.count(css(".block")) == 22
  tab.click("Undo")
  tab.reload()
  show_day(tab, 2)
  expect tab.count(css(".block")) == 22 and tab.count(css("#job-44")) == 1
}

test "an eighth day is refused" {
  set_time_limit(120s)
  tab = open_with(in_bare_plant([], days: 7))
  add_day(tab, choice: each("An empty day", "A copy of day 7"))
  expect tab.is_visible("A plan has at most seven days.") and day_tabs(tab).size == 7
}

test "closing a day asks first, and offers the CSV" {
  set_time_limit(120s)
  tab = open_with(in_bare_plant(night_jobs))
  before = tab.stored(:local, "plan")
  tab.click("Close day 1…")
  tab.click("Download the runs as CSV")
  expect tab.downloads()[0].body.utf8_lossy().lines()[1] == "Pints,23:50,Night,11700,1,1"
  if each(true, false) { tab.click("Cancel") } else { tab.press("escape") }
  expect not tab.is_visible("Close day 1?") and tab.stored(:local, "plan") == before
}

fn all_of_the_day(tab: BrowserTab) -> List<Text> {
  tab.type("Time of day", "0")
  tab.texts(css(".balance, .board, .problems, .reports tbody"))
}

test "closing a day leaves the next as it was, and Undo brings it back" {
  set_time_limit(120s)
  tab = open_with(in_bare_plant(night_jobs))
  show_day(tab, 2)
  before = all_of_the_day(tab)
  close_day(tab, 1)
  expect day_tabs(tab) == ["Day 2 0 problems"]
  expect tab.is_disabled("Close day 2…") and tab.is_disabled("Remove day 2")
  expect all_of_the_day(tab).map(it => it.replace("before midnight", "on any day")) == before
  expect tab.texts(css("#gauge-1 .readings > *"))
    == ["Silo 1", "5,000 / 60,000 L", "Oldest 3 h 30 min"]
  expect tab.is_visible("A recall leaves out day 1, which is closed.")
  tab.click("Undo")
  expect day_tabs(tab).size == 2 and not tab.screen().contains("A recall leaves out")
}

test "a plan with a closed day is the same after a reload, or in a file" {
  set_time_limit(120s)
  tab = open_with(in_bare_plant(night_jobs))
  close_day(tab, 1)
  before = all_of_the_day(tab)
  choose(tab, "Download this plan")
  tab.reload()
  expect all_of_the_day(tab) == before
  other = open_tab("/", browser: "other")
  open_file(other, tab.downloads()[0].body)
  expect becomes_true(5s, () => other.is_visible("The plan is open."))
  expect all_of_the_day(other) == before
}

test "a job that was running on a closed day can't be changed or deleted" {
  set_time_limit(120s)
  tab = open_with(closed_night())
  tab.resize(1440, 900)
  before = tab.stored(:local, "plan")
  for name in ["right", "down", "delete"] { tab.press_in(css("#job-2"), name) }
  expect tab.has_text(css(".toast:last-child"), "That job began on a closed day")
  expect tab.is_disabled("Liters") and tab.is_disabled("Delete job")
  tab.drag(css("#job-3"), css("#tank-5"))
  choose(tab, "Clear all jobs")
  expect tab.stored(:local, "plan") == before and tab.count(css(".block")) == 3
}

test "closed days are counted, and make room for more" {
  set_time_limit(120s)
  tab = open_with(in_bare_plant([], days: 7))
  for day in 1..=3 { close_day(tab, day) }
  add_day(tab)
  expect day_tabs(tab).map(label => label.first_bytes(5))
    == ["Day 4", "Day 5", "Day 6", "Day 7", "Day 8"]
  expect tab.is_visible("A recall leaves out days 1 to 3, which are closed.")
}

test "a question about closing goes if another tab closes that day" {
  set_time_limit(120s)
  (first, second) = (open_with(in_bare_plant([], days: 3)), open_tab("/"))
  first.click("Close day 1…")
  expect first.is_visible("Close day 1?")
  close_day(second, 1)
  expect not first.is_visible("Close the day") and day_tabs(first).size == 2
}

test "a closed day's deliveries keep colors of their own" {
  set_time_limit(120s)
  tab = open_with(close_first_day(example_plan().with_copied_day()))
  tab.type("Time of day", "0")
  colors =
    List.filled_by(3, i => tab.attribute(css("#gauge-1 .vessel :nth-child({i + 1})"), "class"))
  expect Set.of(colors + [tab.attribute(css("#gauge-3 .vessel > *"), "class")]).size == 4
}

test "a tank that was spoiled on a closed day is a problem until the limit is raised" {
  set_time_limit(120s)
  tab = open_with(in_bare_plant(spoiling_jobs))
  expect tab.texts(css("#tank-5 .flag")) == ["Spoiled 20:01"]
  close_day(tab, 1)
  expect tab.texts(css(".problem > *")) == [
    "00:00",
    "Tank B holds milk that was too old when raw",
    "An earlier day's batch gave it milk that was 43 h 59 min old, which spoils it until it's washed.",
    "02:00",
    "Jugs gets milk that's too old",
    "Some of it was 43 h 59 min old when it was pasteurized.",
  ]
  tab.click("Plant")
  tab.type("Raw limit, hours from milking", "48")
  tab.click("Save")
  expect tab.is_visible("No problems")
}

test "several troubled days are named together, and so are two closed ones" {
  set_time_limit(120s)
  tab = open_tab("/")
  choose(tab, "Clear all jobs")
  tab.click("Plant")
  tab.type("Raw limit, hours from milking", "50")
  tab.type("Pasteurized limit, hours held", "240")
  tab.click("Save")
  for _ in 0..2 { add_day(tab) }
  expect day_tabs(tab) == ["Day 1 0 problems", "Day 2 2 problems", "Day 3 2 problems"]
  show_day(tab, 1)
  expect tab.texts(css(".problems h2")) == ["Trouble on days 2, 3"]
  for day in 1..=2 { close_day(tab, day) }
  expect tab.is_visible("A recall leaves out days 1 and 2, which are closed.")
}
