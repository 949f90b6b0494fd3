import ./fixtures {
  bottling, delivery, north, pasteurizing, plan_of, side_bay, small_plant, south, wash,
}
import ./plant { Plant }

fn first_fix(jobs: [Job], plant: Plant = small_plant) -> Fix? {
  day = Day(plan_of(jobs, plant: plant))
  find_fix(day, problems_in(day)[0])
}

test "a tanker is sent to a silo with room, or to a free bay" {
  expect first_fix([delivery(60, 5000)])?.job.work == :delivery(5000, south, 5)
  expect first_fix([delivery(60, 1000), delivery(62, 1000)])?.job.machine == side_bay
}

test "there's no fix if it would only move the problem" {
  expect first_fix([delivery(60, 21_000)]) is none
}

test "no fix pours a silo of milk away" {
  expect first_fix([wash(60, north)]) is none
  expect first_fix([delivery(60, 5000), wash(600, south, drains: true)]) is none
}

test "a silo that's refilled unwashed gets a wash" {
  jobs = [pasteurizing(0, 6000), bottling(0, 6000), delivery(600, 1000)]
  fix = first_fix(jobs, plant: Plant { ..small_plant, raw_limit: 24 })
  expect fix?.job.start == 60 and fix?.job.work == :wash(45, north, false)
}

test "a run that there's never enough milk for is cut short" {
  fix = first_fix([pasteurizing(0, 2000), bottling(100, 3000)])
  expect fix?.change == :shortened and fix?.job.liters() == 2000
}
