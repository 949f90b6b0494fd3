import ./answers { troubles }
import ./examples { bay_2 }
import ./fixtures {
  bottling, buffer, delivery, north, pasteurizing, plan_of, small_plant, south, wash,
}
import ./job { Job }
import ./plant { Plant, Stock }
import ./random_plans { random_plan }
import ./plan { Plan }

// North's opening stock reaches this plant's limit at 04:00.
const strict = Plant { ..small_plant, raw_limit: 24, pasteurized_limit: 6 }

// These two jobs leave every tank empty by 02:00.
const clearing: List<Job> = [pasteurizing(0, 6000), bottling(0, 6000)]

fn strict_day(jobs: [Job]) -> Plan { plan_of(jobs, plant: strict) }

test "topping up doesn't put off the limit" {
  expect troubles(strict_day([delivery(60, 4000, age: 0)])) == [(240, :too_old(north))]
}

test "an emptied silo is no problem, until it's refilled without a wash" {
  expect troubles(strict_day(clearing)).is_empty()
  expect troubles(strict_day(clearing + [delivery(600, 1000)])) == [(600, :too_old(north))]
  expect troubles(strict_day(clearing + [wash(540, north), delivery(600, 1000)])).is_empty()
}

test "milk that only passes over an old film is too old as well" {
  var slow = strict
  slow.machines[0].rate = 3000
  week = Week(plan_of(clearing + [delivery(300, 500), pasteurizing(300, 1000)], plant: slow))
  expect week.day(1).tanks_at[305][0].milk.liters == 0
  expect problems_on(week, 1)
    .has(Problem { trouble: :too_old(north), spans: [Span { from: 300, to: 310 }] })
}

test "a run is flagged if its milk was too old, raw or pasteurized" {
  late = troubles(strict_day([pasteurizing(200, 6000), bottling(200, 6000)]))
  expect late == [(200, :bottled_too_old(2)), (240, :too_old(north)), (240, :spoiled(buffer))]
  held = troubles(strict_day([
    pasteurizing(30, 1000),
    bottling(400, 1000),
    wash(60, north, drains: true),
  ]))
  expect held == [
    (60, :hitch(:poured_away, 3, north, 5000)),
    (390, :too_old(buffer)),
    (400, :bottled_too_old(2)),
  ]
}

test "a trace spoils a tank, which may pass its own limit too" {
  expect troubles(strict_day([pasteurizing(0, 1000), delivery(9, 2000, age: 24)]))
    == [(9, :too_old(north)), (9, :spoiled(buffer)), (360, :too_old(buffer))]
}

test "only a batch spoils a tank, even at a raw limit of 0" {
  var plant = Plant { ..small_plant, raw_limit: 0 }
  plant.tanks[2].stock = Stock { liters: 500, age: 0 }
  expect troubles(plan_of([pasteurizing(60, 1000)], plant: plant))
    == [(0, :too_old(north)), (60, :spoiled(buffer))]
}

test "tanks' problems that begin together are in the plant's order" {
  var plant = strict
  plant.tanks.swap(0, 2)
  expect troubles(plan_of([pasteurizing(230, 3000)], plant: plant))[..2]
    == [(240, :spoiled(buffer)), (240, :too_old(north))]
}

test "jobs clash only while they share a machine" {
  first = delivery(600, 2000, silo: south)
  expect troubles(strict_day(clearing + [first, Job { ..first, start: 609 }]))
    == [(609, :clash(3, 4))]
  expect troubles(strict_day(clearing + [first, Job { ..first, start: 610 }])).is_empty()
  expect troubles(strict_day(clearing + [first, Job { ..first, machine: bay_2 }])).is_empty()
}

test "an overflow is one problem, with all of its liters" {
  expect troubles(strict_day(clearing + [delivery(600, 23_000, silo: south)]))
    == [(700, :hitch(:overflow, 3, south, 3000))]
}

test "every loss is a problem, but for a flush or 2% of a tank" (seed: u32) {
  set_time_limit(120s)
  week = Week(random_plan(seed))
  day = week.day(1)
  problems = problems_on(week, 1)
  for exit in day.closing.exits {
    if exit.outlet.fate == :bottled { continue }
    job = day.plan.job(exit.outlet.job) else panic("no job lost this")
    usual: Int = match job.work {
      :delivery(_, _, _) => 0
      :pasteurizing(_, _, _) | :bottling(_, _) => day.plan.booking(job).machine.flush
      :wash(_, tank, _) => (day.plan.plant.tank(tank)?.capacity else panic("no such tank")) / 50
    }

    listed = problems.sum(problem => match problem.trouble {
      :hitch(_, id, _, liters) if id == job.id => liters
      else => 0
    })

    if exit.milk.liters > usual { expect listed >= exit.milk.liters }
  }
}
