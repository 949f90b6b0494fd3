import test_tabs { BrowserTab, css, open_tab }
import ../pages { choose, open_with, show_day }
import ../rules/examples { example_plan }
import ../rules/fixtures {
  bottling, buffer, delivery, example_with_pints, in_bare_plant, night_jobs, north, pasteurizing,
  plan_of, small_plant, south, wash,
}
import ../rules/job { Job }
import ../rules/plant { Plant }

with test_tabs

// North fills up as 60% stock and 40% Hill Farm. Vale Farm's milk then follows it through the
// buffer, which hasn't been washed.
const jobs: List<Job> = [
  delivery(0, 4500),
  pasteurizing(60, 5000),
  bottling(120, 5000),
  delivery(300, 2000, silo: south, name: "Vale Farm"),
  pasteurizing(360, 1000, silo: south),
  bottling(420, 1000, name: "Quarts"),
  wash(600, north, drains: true),
]

fn row(tab: BrowserTab, number: Int, width: Int) -> List<Text> {
  tab.texts(css(".reports tbody :is(td, th):not(:empty)"))[number * width..(number + 1) * width]
}

test "each run lists its deliveries, and the traces in an unwashed tank" {
  tab = open_with(plan_of(jobs))
  expect row(tab, 0, 6)[..5] == ["Pints", "02:00–03:40", "4,900 L", "21 h 49 min", "2 h 39 min"]
  expect tab.texts(css("#run-3 li")) == ["North stock 2,940 L", "Hill Farm 1,960 L"]
  expect tab.attribute(css("#job-3 .mix-bar .milk-0"), "style") == "flex-grow: 1960;"
  expect tab.texts(css("#run-6 li")) == ["North stock trace", "Hill Farm trace", "Vale Farm 900 L"]
}

test "a wash keeps one run's deliveries out of the next" {
  tab = open_with(plan_of(jobs + [wash(240, buffer)]))
  expect tab.texts(css("#run-6 li")) == ["Vale Farm 900 L"]
  expect row(tab, 1, 6)[3..5] == ["6 h 9 min", "1 h 19 min"]
}

test "each delivery's liters are all accounted for" {
  tab = open_with(plan_of(jobs))
  tab.click("Deliveries")
  expect tab.is_visible("A recall follows tanks, and not the film in a pasteurizer or a filler.")
  expect row(tab, 0, 6)[..5] == ["North stock", "6,000 L", "0 L", "3,060 L", "2,940 L"]
  expect row(tab, 1, 6)[..5] == ["Hill Farm", "4,500 L", "0 L", "2,540 L", "1,960 L"]
  expect row(tab, 2, 6)[..5] == ["Vale Farm", "2,000 L", "1,000 L", "100 L", "900 L"]
  expect tab.texts(css(".parts li"))
    == ["Pints 2,940 L", "Quarts trace", "Pints 1,960 L", "Quarts trace", "Quarts 900 L"]
}

test "each loss is recorded with its cause" {
  tab = open_with(plan_of(jobs + [wash(700, north), delivery(710, 300)]))
  tab.click("Losses")
  expect row(tab, 0, 5)
    == ["Silo overflowed", "00:20", "Hill Farm (Bay at 00:00)", "North", "500 L"]
  expect row(tab, 1, 5) == ["Start-up flush", "02:00", "Pints", "Buffer", "100 L"]
  expect row(tab, 3, 5) == ["Drained before a wash", "10:00", "Wash", "North", "5,000 L"]
  expect row(tab, 4, 5)
    == ["Silo was being washed", "11:50", "Hill Farm (Bay at 11:50)", "North", "300 L"]
}

test "a search for a farm finds the runs that have its milk" {
  tab = open_tab("/")
  tab.type(css(".report-search input"), "dunmore")
  expect tab.texts(css(".reports tbody tr > :first-child:not(:empty)"))
    == ["4 L jugs", "Glass bottles"]
}

test "a day with no jobs says so" {
  tab = open_with(plan_of([]))
  expect tab.is_visible("Nothing is being bottled yet.") and tab.is_visible("No problems")
  tab.click("Losses")
  expect tab.is_visible("Not a liter is lost.")
}

test "each age is marked against its own limit" {
  tab = open_with(plan_of(jobs, plant: Plant { ..small_plant, pasteurized_limit: 3 }))

  // Quarts ends at 07:19, with a trace of milk that was pasteurized at 01:00.
  expect tab.texts(css(".reports .too-old")) == ["6 h 19 min"]
}

test "a recall follows a delivery into the next day's bottles" {
  set_time_limit(120s)
  tab = open_with(example_with_pints())
  show_day(tab, 2)
  expect row(tab, 0, 6)[..5] == ["Pints", "02:00–03:19", "11,700 L", "15 h 59 min", "9 h 17 min"]
  expect tab.texts(css("#run-24 li")) == [
    "Clover Hill (day 1) trace",
    "Dunmore (day 1) trace",
    "Elm Co-op (day 1) trace",
    "Glen Farm (day 1) 11,700 L",
  ]
  show_day(tab, 1)
  tab.click("Deliveries")
  expect row(tab, 9, 6)
    == ["Glen Farm", "21,000 L", "9,000 L", "300 L", "11,700 L", "Pints (day 2) 11,700 L"]
  choose(tab, "Download the runs as CSV")
  lines = tab.downloads()[0].body.utf8_lossy().lines().map(line => "{line}")
  expect lines[0].ends_with("Liters,Run day,Delivery day")
  expect lines.last() == "Pints,02:00,Glen Farm,11700,2,1"
}

test "a night run is listed whole on both days, and each loss on its own" {
  set_time_limit(120s)
  tab = open_with(in_bare_plant(night_jobs))
  (day, name, losses) = each((1, "Pints", 2), (2, "Pints (day 1)", 0))
  show_day(tab, day)
  expect row(tab, 0, 6)[..5] == [name, "23:50–01:48", "11,700 L", "4 h 9 min", "2 h 6 min"]
  tab.click("Losses")
  expect tab.count(css(".reports :is(td, th)", text: "Start-up flush")) == losses
}

test "a copied tanker is told from the first" {
  set_time_limit(120s)
  tab = open_with(example_plan().with_copied_day())
  show_day(tab, 2)
  parts = tab.texts(css("#run-37 li"))
  expect parts.count(part => part.starts_with("Alder Farm")) == 2
  expect parts.count(part => part.starts_with("Alder Farm (day 1) ")) == 1
}
