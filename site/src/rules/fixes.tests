import ./fixtures {
  bottling, buffer, delivery, north, pasteurizing, plan_of, side_bay, small_plant, south, wash,
}
import ./plant { Plant, Stock }
import ./problems { Trouble }

fn first_fix(jobs: [Job], plant: Plant = small_plant) -> Fix? {
  day = Day(plan_of(jobs, plant: plant))
  find_fix(day, problems_in(day)[0])
}

test "a tanker is sent to a silo with room, or to a free bay" {
  expect first_fix([delivery(60, 5000)])?.job.work == :delivery(5000, south, 60 - 5 * 60)
  expect first_fix([delivery(60, 1000), delivery(62, 1000)])?.job.machine == side_bay
}

test "there's no fix if it would only move the problem" {
  expect first_fix([delivery(60, 21_000)]) is none
}

test "no fix pours a silo of milk away" {
  expect first_fix([wash(60, north)]) is none
  expect first_fix([delivery(60, 5000), wash(600, south, drains: true)]) is none
}

test "a silo that's refilled unwashed gets a wash" {
  jobs = [pasteurizing(0, 6000), bottling(0, 6000), delivery(600, 1000)]
  fix = first_fix(jobs, plant: Plant { ..small_plant, raw_limit: 24 })
  expect fix?.job.start == 60 and fix?.job.work == :wash(45, north, false)
}

test "a run that there's never enough milk for is cut short" {
  fix = first_fix([pasteurizing(0, 2000), bottling(100, 3000)])
  expect fix?.change == :shortened and fix?.job.liters() == 2000
}

test "no fix sends a tanker into a silo that's already too old" {
  var plant = small_plant
  plant.tanks[1].stock = Stock { liters: 1000, age: 50 }
  day = Day(plan_of([delivery(60, 5000)], plant: plant))
  problems = problems_in(day)
  expect problems.map(problem => problem.trouble)
    == [:too_old(south), :hitch(:overflow, 1, north, 1000)]
  expect find_fix(day, problems[1]) is none
}

test "no fix makes a flagged run's milk older still" {
  // The buffer is too old all day. Starting the second run later would end the clash too.
  var plant = small_plant
  plant.tanks[2].stock = Stock { liters: 5000, age: 30 }
  day = Day(plan_of([bottling(300, 500), bottling(305, 500)], plant: plant))
  clash =
    problems_in(day).first_where(problem => problem.trouble == :clash(1, 2)) else panic("no clash")
  expect find_fix(day, clash)?.job.start == 290
}

test "a fix drains 2% of a tank, and not a liter more" {
  var plant = small_plant
  plant.tanks[0].stock = Stock { liters: 200, age: 1 }
  expect first_fix([wash(60, north)], plant: plant)?.change == :drained
  plant.tanks[0].stock = Stock { liters: 201, age: 1 }
  expect first_fix([wash(60, north)], plant: plant) is none
}

test "no fix pasteurizes milk that's too old into a tank of good milk" {
  var plant = small_plant
  plant.tanks[0].stock = Stock { liters: 6000, age: 50 }
  plant.tanks[2].stock = Stock { liters: 1000, age: 0 }
  day = Day(plan_of([pasteurizing(600, 1000, silo: south)], plant: plant))
  problems = problems_in(day)
  expect problems.map(problem => problem.trouble) == [:too_old(north), :hitch(:dry, 1, south, 1000)]
  expect find_fix(day, problems[1]) is none
}

// North's opening stock reaches this plant's limit at 04:00.
const strict = Plant { ..small_plant, raw_limit: 24 }

fn fix_for(trouble: Trouble, jobs: [Job]) -> Fix? {
  day = Day(plan_of(jobs, plant: strict))
  find_fix(day, problems_in(day).first_where(it => it.trouble == trouble) else panic("not found"))
}

test "a batch that spoils a tank is moved to before its silo's limit" {
  expect fix_for(:spoiled(buffer), [pasteurizing(230, 3000)])?.job.start == 200
}

test "no fix leaves spoiled milk in a tank for longer" {
  // Starting the second run later would end the clash too.
  jobs = [pasteurizing(240, 1000), bottling(300, 500), bottling(305, 500)]
  expect fix_for(:clash(2, 3), jobs)?.job.start == 290
}

test "no fix cuts a run down to its flush" {
  expect first_fix([pasteurizing(0, 100), bottling(600, 3000)]) is none
  expect first_fix([pasteurizing(0, 101), bottling(600, 3000)])?.job.liters() == 101
}
