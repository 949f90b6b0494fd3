import json
import ../explain { explain }
import ../reports/rows { loss_rows, run_rows, source_rows, trace_csv }
import ./answers { troubles }
import ./examples { example_plan, silo_1, silo_2, tank_a, tank_b }
import ./fixtures {
  bottling, closed_example, closed_night, in_bare_plant, pasteurizing, plan_of, spoiling_jobs, wash,
}
import ./floor { Account }
import ./new_jobs { new_job }
import ./plan_file { read_plan }
import ./plant { Plant }
import ./problems { problems_on }
import ./random_plans { random_week }
import ./week { Week }

fn expect_same_day(week: Week, whole: Week, number: DayNumber) {
  (day, was) = (week.day(number), whole.day(number))
  expect day.tanks_at == was.tanks_at and day.balance() == was.balance()
  for booking in was.bookings {
    expect week.bottled_by(booking.job.id) == whole.bottled_by(booking.job.id)
  }

  expect run_rows(week, number) == run_rows(whole, number) and loss_rows(day) == loss_rows(was)
  problems = problems_on(week, number)
  expect problems == problems_on(whole, number)
  for problem in problems {
    expect explain(week, number, problem) == explain(whole, number, problem)
  }
}

// A closed day's delivery keeps its row just if a tank or a remaining run has any of it.
fn expect_same_recall(week: Week, whole: Week) {
  opening = whole.day(week.plan.first_day).tanks_at[0]
  for source in whole.sources() {
    runs = whole.recall(source).filter(run => week.plan.job(run.job) is not none)
    is_held = opening.any(tank => tank.milk.portions.any(it => it.origin.source == source))
    is_coming = source is :delivery(job) and week.plan.job(job) is not none
    expect week.sources().has(source) == (is_held or is_coming or not runs.is_empty())
    expect week.recall(source) == runs
    books = week.account(source)
    expect books.received == books.in_tanks + books.bottled + books.lost
    expect books.bottled == runs.sum(run => run.liters)
    expect books.in_tanks == whole.account(source).in_tanks
  }

  lines = trace_csv(whole)
  expect trace_csv(week).lines().all(line => lines.contains(line))
}

// Only two names are used, so that jobs have to be told apart.
fn with_shared_names(plan: Plan) -> Plan {
  Plan(
    plan.plant,
    plan.jobs.map(job => Job { ..job, name: "Job {job.id % 2}" }),
    last_day: plan.last_day,
  )
}

test "closing days changes nothing on the rest, even after saving" (seed: u32) {
  set_time_limit(120s)
  var plan = with_shared_names(random_week(seed))
  whole = Week(plan)
  while plan.first_day < plan.last_day {
    closed = close_first_day(plan)
    plan = read_plan(json.encode(closed)) else panic("it can't be read back")
    expect plan == closed
    week = Week(plan)
    for number in plan.days() { expect_same_day(week, whole, number) }
    expect_same_recall(week, whole)
  }

  expect close_first_day(plan) fails Refusal.only_day
}

test "a closed day's delivery counts what was carried over as received" {
  // That's 7,800 liters in tanks, 900 in the night run and 9,000 on the tanker.
  expect Week(closed_night()).account(:delivery(1))
    == Account { received: 17_700, in_tanks: 6000, bottled: 11_700, lost: 0 }
}

test "a job that was running can't be changed, nor can its machine's rate or flush" {
  plan = closed_night()
  job = plan.jobs[each(0..3)]
  expect plan.with_job(Job { ..job, name: "Other" }) fails Refusal.under_way
  expect plan.with_job(job.with_start(1500)) fails Refusal.under_way
  expect plan.with_job(Job { ..job, id: 9 }) fails Refusal.under_way
  expect plan.without_job(job.id) fails Refusal.under_way
  expect plan.without_jobs_on(2) == plan

  var plant = copy plan.plant
  edit machine = plant.machines[job.machine - 1]
  if each(true, false) { machine.rate += 1 } else { machine.flush += 1 }
  expect plan.with_plant(plant) fails Refusal.machine_under_way(_)
}

test "a tank has to hold its carried milk" {
  plan = closed_night()
  var plant = copy plan.plant
  plant.tanks[0].capacity = 5000
  expect plan.with_plant(plant) succeeds
  plant.tanks[0].capacity = 4999
  expect plan.with_plant(plant) fails Refusal.too_small_for_milk("Silo 1")
}

fn without_tank(plan: Plan, id: Int) -> Plan {
  plan.with_plant(Plant { ..plan.plant, tanks: plan.plant.tanks.filter(tank => tank.id != id) })
}

test "a tank with carried milk can't be removed, even if that's a film" {
  plan = closed_example()
  expect without_tank(plan, each(silo_1, tank_a)) fails Refusal.tank_has_milk
}

fn without_machine(plan: Plan, id: Int) -> Plan {
  plan.with_plant(Plant { ..plan.plant, machines: plan.plant.machines.filter(it => it.id != id) })
}

test "a plan needs just the tanks and machines that it refuses to lose" (seed: u32) {
  set_time_limit(120s)
  plan = if each(true, false) { random_week(seed) } else { close_first_day(random_week(seed)) }
  for tank in plan.plant.tanks {
    if plan.needs_tank(tank.id) {
      expect without_tank(plan, tank.id) fails _
    } else {
      expect without_tank(plan, tank.id) succeeds
    }
  }

  for machine in plan.plant.machines {
    if plan.needs_machine(machine.id) {
      expect without_machine(plan, machine.id) fails Refusal.no_such_machine
    } else {
      expect without_machine(plan, machine.id) succeeds
    }
  }
}

test "a removed silo's stock keeps its name" {
  jobs = [
    pasteurizing(0, 12_000, silo: silo_2, tank: tank_b),
    wash(100, silo_2, minutes: 45),
    bottling(2900, 1000, tank: tank_b),
  ]
  closed = close_first_day(plan_of(jobs, plant: example_plan().plant, days: 3))
  plan = without_tank(closed, silo_2)
  rows = run_rows(Week(close_first_day(plan)), 3)
  expect rows.map(row => (row.sources, row.raw_age)) == [("Silo 2 stock", 15 * 60 + 59)]
}

test "a closed day's milk is judged by the present limits" {
  plan = close_first_day(in_bare_plant(spoiling_jobs))
  expect troubles(plan) == [(0, :spoiled(5)), (120, :bottled_too_old(3))]
  expect troubles(plan.with_plant(Plant { ..plan.plant, raw_limit: 48 })).is_empty()
}

test "a new job isn't taken for a closed day's delivery" {
  plan = closed_example()
  job = new_job(Day(plan), plan.plant.machines[0], 60) else panic("no job")
  rows = source_rows(Week(plan.with_job(job)), 2).map(row => (row.name, row.received))
  expect rows.has(("Delivery 1", 24_000)) and rows.has(("Glen Farm (day 1)", 21_000))
}

test "closing a day makes room for another" {
  expect close_first_day(in_bare_plant([], days: 7)).with_empty_day().days()
    == [2, 3, 4, 5, 6, 7, 8]
}

test "a file is refused if its carried milk couldn't be there" {
  text = json.encode(closed_night())
  (from, to) = each(
    (`"has_raw":false`, `"has_raw":true`),
    (`"capacity":30000`, `"capacity":2799`),
    (`"first_day":2`, `"first_day":1`),
    (`"tank":1,`, `"tank":5,`),
    (`"tank":4,`, `"tank":2,`),
    (`"liters":5000}`, `"liters":5001}`),
    (`"milked_at":1230`, `"milked_at":1441`),
    (`"milked_at":1230`, `"milked_at":1231`),
    (`"source":{"delivery":1}`, `"source":{"delivery":7}`),
    (`"job":2,"liters":200`, `"job":2,"liters":201`),
    (`"wash_minutes_left":0`, `"wash_minutes_left":5`),
  )
  expect text.contains(from) and read_plan(text.replace(from, to)) is none
}

test "no number in a file makes the page panic" {
  set_time_limit(120s)
  text = json.encode(closed_night())
  number = each("0", "-1", "9223372036854775807", "-9223372036854775808")
  for at in (text.find_bytes(`"first_day"`) else panic("no days"))..text.size {
    if not text[at].is_digit() or text[at - 1].is_digit() { continue }
    end = text.bytes.skip(at, ascii_set("0123456789"))
    plan = read_plan("{text[..at]}{number}{text[end..]}") else continue
    week = Week(plan)
    for problem in problems_on(week, plan.first_day) { _ = explain(week, plan.first_day, problem) }
    expect not trace_csv(week).is_empty() and not source_rows(week, plan.first_day).is_empty()
  }
}
