import test_tabs { BrowserTab, css, open_tab }
import ../pages { edit_job, enter, headlines, open_with }
import ../rules/examples { example_plan, silo_1, silo_2, tank_b }
import ../rules/fixtures { bottling, pasteurizing, plan_of, wash }
import ../rules/job { Job }

with test_tabs

// In the example's plant, Silo 1's stock reaches the raw limit at 10:00, and Silo 2's at 21:00.
fn in_example_plant(jobs: [Job]) -> BrowserTab {
  open_with(plan_of(jobs, plant: example_plan().plant))
}

// It takes an hour, so its last half hour's milk is too old.
const stale_batch = pasteurizing(570, 12_000, silo: silo_1, tank: tank_b)

test "a tank is too old from the minute that it's given milk at the raw limit" {
  set_time_limit(120s)
  tab = in_example_plant([stale_batch.with_start(each(570, 541))])
  expect tab.count(css("#tank-5 .is-too_old")) == 1
  expect tab.attribute(css("#tank-5 .is-too_old"), "style") == "left: 41.6667%; width: 58.3333%;"
  expect tab.texts(css("#tank-5 .flag")) == ["Spoiled 10:00"]
  expect headlines(tab).has("Tank B holds milk that was too old when raw")
}

test "a batch that ends as its silo reaches the limit spoils nothing" {
  tab = in_example_plant([stale_batch.with_start(540)])
  expect tab.count(css("#tank-5 :is(.is-too_old, .flag)")) == 0
}

// Returns the class of Tank B's gauge, and then its readings.
fn gauge_at(tab: BrowserTab, minute: Int) -> List<Text> {
  tab.type("Time of day", "{minute}")
  [tab.attribute(css("#gauge-5"), "class") else ""]
    + tab.texts(css("#gauge-5 .readings > :not(strong)"))
}

const refilling: List<Job> = [
  stale_batch,
  bottling(660, 11_800, tank: tank_b, name: "Jugs"),
  pasteurizing(840, 6000, silo: silo_2, tank: tank_b),
]

test "a spoiled tank's gauge says why, for as long as it shows the milk" {
  set_time_limit(120s)
  tab = in_example_plant([stale_batch])
  expect gauge_at(tab, 599) == ["gauge is-fresh", "5,600 / 25,000 L", "Oldest 28 min"]
  expect gauge_at(tab, 600)
    == ["gauge is-too_old", "5,800 / 25,000 L", "Oldest 29 min", "Too old when raw"]
  expect gauge_at(tab, 1440)
    == ["gauge is-too_old", "11,800 / 25,000 L", "Oldest 14 h 29 min", "Too old when raw"]
  drained = in_example_plant([stale_batch, wash(720, tank_b, drains: true, minutes: 45)])
  expect gauge_at(drained, 720)
    == ["gauge is-too_old", "11,800 / 25,000 L", "Oldest 2 h 29 min", "Too old when raw"]
  expect gauge_at(drained, 721) == ["gauge is-washing", "0 / 25,000 L", "Washing"]
}

test "an emptied tank spoils the next batch too, and that's still one problem" {
  tab = in_example_plant(refilling)
  expect gauge_at(tab, 780) == ["gauge is-unwashed", "0 / 25,000 L", "Empty, unwashed"]
  expect gauge_at(tab, 900)
    == ["gauge is-too_old", "5,800 / 25,000 L", "Oldest 5 h 29 min", "Too old when raw"]
  expect tab.texts(css("#tank-5 .flag")) == ["Spoiled 10:00"]
  expect headlines(tab).count(headline => headline.starts_with("Tank B")) == 1
}

test "a wash makes a spoiled tank good again" {
  tab = in_example_plant(refilling + [wash(780, tank_b, minutes: 45)])
  expect gauge_at(tab, 900) == ["gauge is-fresh", "5,800 / 25,000 L", "Oldest 59 min"]
}

test "a tanker that comes during a wash is flagged as shut out" {
  set_time_limit(120s)
  tab = open_tab("/")
  edit_job(tab, 3)
  enter(tab, "Starts", "06:00")
  expect tab.texts(css("#tank-1 .flag")) == ["Shut 06:00", "Overflow 12:40"]
  expect tab.texts(css(".problem span"))[..2]
    == ["9,000 L from Clover Hill is lost.", "3,000 L from Elm Co-op is lost."]
}

test "a tank that holds a batch back is flagged as having no room" {
  set_time_limit(120s)
  tab = open_tab("/")
  tab.press_in(css("#job-14"), "delete")
  expect tab.texts(css("#tank-5 .flag"))[0] == "No room 03:06"
  expect tab.texts(css(".problem > *"))[1..3] == [
    "Batch 1 is held back",
    "Tank B is full or being washed, which leaves the run 8,800 L short.",
  ]
}
