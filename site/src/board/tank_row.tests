import test_tabs { BrowserTab, css }
import ../pages { headlines, open_with }
import ../rules/examples { example_plan }
import ../rules/fixtures { plan_of }
import ../rules/job { Job, Minute }

with test_tabs

// In the example's plant, Silo 1's stock reaches the raw limit at 10:00, and Silo 2's at 21:00.
fn in_example_plant(jobs: [Job]) -> BrowserTab {
  open_with(plan_of(jobs, plant: example_plan().plant))
}

const tank_b = 5

fn batch(start: Minute, liters: Int = 12_000, silo: Int = 1) -> Job {
  Job { id: 0, name: "Batch", machine: 3, start, work: :pasteurizing(liters, silo, tank_b) }
}

test "a tank is too old from the minute that it's given milk at the raw limit" {
  set_time_limit(120s)
  tab = in_example_plant([batch(each(570, 541))])
  expect tab.count(css("#tank-5 .is-too_old")) == 1
  expect tab.attribute(css("#tank-5 .is-too_old"), "style")
    == "left: {percent(600)}%; width: {percent(840)}%;"
  expect tab.texts(css("#tank-5 .flag")) == ["Spoiled 10:00"]
  expect headlines(tab).has("Tank B holds milk that was too old when raw")
}

test "a batch that ends as its silo reaches the limit spoils nothing" {
  tab = in_example_plant([batch(540)])
  expect tab.count(css("#tank-5 :is(.is-too_old, .flag)")) == 0
}
