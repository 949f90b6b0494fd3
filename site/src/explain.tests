import ./rules/fixtures { bottling, delivery, pasteurizing, plan_of, small_plant, south, wash }
import ./rules/job { Job }
import ./rules/plant { Plant }
import ./rules/problems { problems_on }
import ./rules/random_plans { random_plan }

fn told(jobs: [Job], plant: Plant = small_plant) -> List<Text> {
  week = Week(plan_of(jobs, plant: plant))
  explanations = problems_on(week, 1).map(problem => explain(week, 1, problem))
  explanations.map(it => "{it.headline}. {it.detail}")
}

expect told([wash(0, south), delivery(55, 2000, silo: south), delivery(60, 10)]) == [
  "South is shut for a wash. 1,000 L from Hill Farm (Bay at 00:55) is lost.",
  "Bay is double-booked. Hill Farm (Bay at 01:00) starts before Hill Farm (Bay at 00:55) ends.",
]

expect told([pasteurizing(0, 6000), bottling(120, 5000)], plant: Plant {
  ..small_plant,
  pasteurized_limit: 1,
})
  == [
    "Batch is held back. Buffer is full or being washed, which leaves the run 1,000 L short.",
    "Buffer passes its 1 h limit. That counts from the first batch since it was last washed.",
    "Pints gets milk that's too old. Some of it waited 3 h 39 min after pasteurizing.",
  ]

expect told([pasteurizing(0, 6000), bottling(0, 6000), delivery(600, 10)], plant: Plant {
  ..small_plant,
  raw_limit: 24,
}) == ["North passes its 24 h limit. Its oldest milk is an unwashed trace from North stock."]

test "a run that's too old both ways is explained by its raw age" {
  plant = Plant { ..small_plant, raw_limit: 20, pasteurized_limit: 1 }
  expect told([pasteurizing(0, 1000), bottling(120, 1000)], plant: plant).last()
    == "Pints gets milk that's too old. Some of it was 20 h 9 min old when it was pasteurized."
}

test "a tanker's own milk isn't blamed on a missed wash" {
  var plant = small_plant
  plant.machines[0].rate = 6000
  jobs = [delivery(0, 1000, silo: south, age: 50), pasteurizing(0, 1000, silo: south)]
  expect told(jobs, plant: plant) == [
    "South passes its 48 h limit. Its oldest milk is arriving from Hill Farm.",
    "Buffer holds milk that was too old when raw. "
      + "A batch gives it milk that's 50 h old, which spoils it until it's washed.",
  ]
}

test "a silo's oldest milk is called a trace just when none is there or coming in" (seed: u32) {
  set_time_limit(120s)
  week = Week(random_plan(seed))
  day = week.day(1)
  for problem in problems_on(week, 1) {
    :too_old(tank) = problem.trouble else continue
    (now, at) = (problem.minute(), day.closing.position(tank))
    if day.closing.vessels[at].grade != :raw { continue }
    source = day.tanks_at[now + 1][at].milk.oldest()?.source else panic("it's clean")
    is_there = day.tanks_at[now..now + 2].any(tanks => tanks[at].milk.liters_from(source) > 0)
    is_coming = day.plan.bookings().any(it => source == :delivery(it.job.id) and it.due_in(now) > 0)
    expect explain(week, 1, problem).detail.contains("trace") == not (is_there or is_coming)
  }
}
