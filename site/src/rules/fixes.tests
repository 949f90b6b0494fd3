import ./answers { troubles }
import ./examples { bay_2, example_plan }
import ./fixtures {
  bottling, buffer, delivery, north, pasteurizing, plan_of, small_plant, south, wash,
}
import ./plant { Plant, Stock }
import ./problems { Trouble }

// Returns the fix for the day's first problem, or for `trouble` if that's given.
fn fix_in(plan: Plan, day: DayNumber = 1, trouble: Trouble? = none) -> Fix? {
  week = Week(plan)
  problem = problems_on(week, day).first_where(it => trouble is none or it.trouble == trouble)
  find_fix(week, day, problem else panic("there's no such problem"))
}

test "a tanker is sent to a silo with room, or to a free bay" {
  expect fix_in(plan_of([delivery(60, 5000)]))?.job.work == :delivery(5000, south, 60 - 5 * 60)
  expect fix_in(plan_of([delivery(60, 1000), delivery(62, 1000)]))?.job.machine == bay_2
}

test "there's no fix if it would only move the problem" {
  expect fix_in(plan_of([delivery(60, 21_000)])) is none
}

test "no fix pours a silo of milk away" {
  expect fix_in(plan_of([wash(60, north)])) is none
  expect fix_in(plan_of([delivery(60, 5000), wash(600, south, drains: true)])) is none
}

test "a silo that's refilled unwashed gets a wash" {
  jobs = [pasteurizing(0, 6000), bottling(0, 6000), delivery(600, 1000)]
  fix = fix_in(plan_of(jobs, plant: Plant { ..small_plant, raw_limit: 24 }))
  expect fix?.job.start == 60 and fix?.job.work == :wash(45, north, false)
}

test "a run that there's never enough milk for is cut short" {
  fix = fix_in(plan_of([pasteurizing(0, 2000), bottling(100, 3000)]))
  expect fix?.change == :shortened and fix?.job.liters() == 2000
}

test "no fix sends a tanker into a silo that's already too old" {
  var plant = small_plant
  plant.tanks[1].stock = Stock { liters: 1000, age: 50 }
  plan = plan_of([delivery(60, 5000)], plant: plant)
  overflow: Trouble = :hitch(:overflow, 1, north, 1000)
  expect troubles(plan).map(it => it.1) == [:too_old(south), overflow]
  expect fix_in(plan, trouble: overflow) is none
}

test "no fix makes a flagged run's milk older still" {
  // The buffer is too old all day. Starting the second run later would end the clash too.
  var plant = small_plant
  plant.tanks[2].stock = Stock { liters: 5000, age: 30 }
  plan = plan_of([bottling(300, 500), bottling(305, 500)], plant: plant)
  expect fix_in(plan, trouble: :clash(1, 2))?.job.start == 290
}

test "a fix drains 2% of a tank, and not a liter more" {
  var plant = small_plant
  plant.tanks[0].stock = Stock { liters: 200, age: 1 }
  expect fix_in(plan_of([wash(60, north)], plant: plant))?.change == :drained
  plant.tanks[0].stock = Stock { liters: 201, age: 1 }
  expect fix_in(plan_of([wash(60, north)], plant: plant)) is none
}

test "no fix pasteurizes milk that's too old into a tank of good milk" {
  var plant = small_plant
  plant.tanks[0].stock = Stock { liters: 6000, age: 50 }
  plant.tanks[2].stock = Stock { liters: 1000, age: 0 }
  plan = plan_of([pasteurizing(600, 1000, silo: south)], plant: plant)
  dry: Trouble = :hitch(:dry, 1, south, 1000)
  expect troubles(plan).map(it => it.1) == [:too_old(north), dry]
  expect fix_in(plan, trouble: dry) is none
}

// North's opening stock reaches this plant's limit at 04:00.
const strict = Plant { ..small_plant, raw_limit: 24 }

test "a batch that spoils a tank is moved to before its silo's limit" {
  plan = plan_of([pasteurizing(230, 3000)], plant: strict)
  expect fix_in(plan, trouble: :spoiled(buffer))?.job.start == 200
}

test "no fix leaves spoiled milk in a tank for longer" {
  // Starting the second run later would end the clash too.
  jobs = [pasteurizing(240, 1000), bottling(300, 500), bottling(305, 500)]
  expect fix_in(plan_of(jobs, plant: strict), trouble: :clash(2, 3))?.job.start == 290
}

test "no fix cuts a run down to its flush" {
  expect fix_in(plan_of([pasteurizing(0, 100), bottling(600, 3000)])) is none
  expect fix_in(plan_of([pasteurizing(0, 101), bottling(600, 3000)]))?.job.liters() == 101
}

// North's opening stock stays within this plant's limit.
const lenient = Plant { ..small_plant, raw_limit: 240 }

test "no fix changes a night job, on either of its days" {
  expect fix_in(plan_of([delivery(1415, 5000)], plant: lenient, days: 2))?.change == :rerouted
  expect fix_in(plan_of([delivery(1415, 6000)], plant: lenient, days: 2), day: each(1, 2)) is none
}

test "no fix moves a job out of its day" {
  // In each, a move across midnight would be the smallest that ends the clash.
  late = [wash(1330, south), wash(1380, south)]
  expect fix_in(plan_of(late, plant: lenient, days: 2))?.job.start == 1260
  early = [pasteurizing(1440, 3000), pasteurizing(1441, 100)]
  expect fix_in(plan_of(early, plant: lenient, days: 2), day: 2)?.job.start == 1471
}

test "a wash that's added on a later day leaves the earlier day's jobs alone" {
  jobs = [delivery(2000, 1000), pasteurizing(0, 6000), bottling(0, 6000)]
  fix = fix_in(plan_of(jobs, plant: strict, days: 2), day: 2)
  expect fix?.job == Job { ..wash(1440, north, minutes: 45), id: 4 }
}

test "no fix makes a night run too old, even after midnight" {
  // Only a move of the first batch to 22:15 ends its clash with the night's. But the run would then
  // end with milk that has waited over two hours.
  jobs = [pasteurizing(1350, 3000), pasteurizing(1375, 7000), bottling(1355, 5500)]
  var plant = Plant { ..lenient, pasteurized_limit: each(2, 3) }
  plant.tanks[0].stock = Stock { liters: 10_000, age: 0 }
  plant.tanks[2].capacity = 10_000
  expected: Int? = if plant.pasteurized_limit == 3 { 1335 } else { none }
  expect fix_in(plan_of(jobs, plant: plant, days: 2))?.job.start == expected
}

test "the first day that a fix harms is found" {
  plan = example_plan().with_empty_day().with_empty_day()
  week = Week(plan)
  problems = problems_on(week, 1)
  (problem, harmed) = each((0, some(2)), (2, none))
  fix = find_fix(week, 1, problems[problem]) else panic("there's no fix")
  expect first_day_harmed(week, Week(plan.with_job(fix.job)), 1) == harmed
}
