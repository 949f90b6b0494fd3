// Random days, checked against the plain model from midnight to midnight.
import json
import ./closing { close_first_day }
import ./day { Day }
import ./fixtures {
  bottling, buffer, busy_week, delivery, north, pasteurizing, plan_of, south, wash,
}
import ./job { Job }
import ./milk { Milk }
import ./model { Blend, Model, ModelExit, played }
import ./plan { Plan }
import ./plan_file { read_plan }
import ./plant { Grade, Kind }
import ./problems { Problem, problems_on }
import ./random_plans { quiet_plan, random_plan, random_week, with_random_readings }
import ./runs { Run }
import ./trials { whole_runs }
import ./week { Week }

const float_error = 0.000001

fn expect_same_milk(milk: Milk, exact: Blend) {
  expect milk.liters == exact.liters and milk.portions.size == exact.shares.size
  for source, share in exact.shares {
    expect milk.portions.first_where(it => it.origin.source == source) is some(portion)
      and (F64(portion.liters) - share).abs() <= exact.rounding + float_error
  }
}

fn expect_same_exits(day: Day, model: Model, missing: Map<Int, Blend>) {
  expect day.opening.shortages.map(shortage => shortage.tank) == missing.keys()
  var bottled = 0, lost = 0
  for i, expected in missing.values() {
    expect_same_milk(day.opening.shortages[i].milk, expected)
    lost += expected.liters
  }

  expect day.closing.exits.map(exit => exit.outlet) == model.exits.keys()
  for outlet, expected in model.exits {
    exit = day.closing.exit(outlet) else panic("an exit is missing")
    expect_same_milk(exit.milk, expected.milk)
    expect exit.first_minute == expected.first_minute
    expect exit.longest_hold == expected.longest_hold
    expect exit.milk.age_when_pasteurized == (expected.milk.raw_age else 0)
    if outlet.fate == :bottled {
      bottled += expected.milk.liters
    } else {
      lost += expected.milk.liters
    }
  }

  expect day.balance().bottled == bottled and day.balance().lost == lost
}

fn minutes_of(problem: Problem) -> List<Int> {
  problem.spans.flat_map(span => List.filled_by(span.to - span.from, i => span.from + i))
}

fn expect_same_problems(problems: [Problem], model: Model) {
  expected = model.problems()
  expect Set.of(problems.map(problem => problem.identity())).size == problems.size
  expect Map.of(problems, problem => (problem.trouble, minutes_of(problem))) == expected
  expect problems.map(problem => problem.minute())
    == expected.map((_, minutes) => minutes[0]).sorted()
}

fn expect_same_runs(runs: [Run], expected: Map<Int, ModelExit>) {
  expect runs.map(run => run.job).sorted() == expected.keys().sorted()
  for run in runs {
    exact = expected.get(run.job) else panic("a run is missing")
    expect_same_milk(run.milk, exact.milk)
    expect run.longest_hold == exact.longest_hold
    expect run.milk.age_when_pasteurized == (exact.milk.raw_age else 0)
  }
}

fn expect_same_as_model(plan: Plan) { _ = expect_same_from(Model(plan), plan) }

// `start` has played the plan's closed days. Returns it as it is after the first that's open.
fn expect_same_from(start: Model, plan: Plan) -> Model {
  week = Week(plan)
  var model = start, ends = List<Model>()
  for index, day in week.days {
    missing = if index == 0 { model.dip(plan) } else { Map<Int, Blend>() }
    opening = model.tanks.sum(held => held.milk.liters) + missing.values().sum(it => it.liters)
    asked = delivered(model)
    for minute in 0..1440 {
      now = 1440 * (plan.first_day - 1 + index) + minute
      model.play(now)
      for position, expected in model.tanks {
        vessel = day.tanks_at[minute + 1][position]
        expect_same_milk(vessel.milk, expected.milk)
        expect vessel.age(now) == expected.age(now)
        expect vessel.is_washing() == (now + 1 < expected.shut_until)
      }
    }

    expect day.balance().opening == opening and day.balance().delivered == delivered(model) - asked
    expect_same_exits(day, model, missing)
    ends.push(model)
  }

  expect_same_runs(week.runs, model.runs.filter((job, _) => plan.job(job) is not none))
  for index, day in week.days {
    today = ends[index].tasks.filter(task => not task.minutes.is_empty()).map(task => task.job.id)
    expect_same_runs(whole_runs(day), model.runs.filter((job, _) => today.has(job)))
    expect_same_problems(problems_on(week, day.number), Model { ..ends[index], runs: model.runs })
  }

  ends[0]
}

fn delivered(model: Model) -> Int {
  model.tasks.sum(task => if task.machine.kind == :delivery { task.asked } else { 0 })
}

test "a day in any plant matches the model" (seed: u32) {
  set_time_limit(120s)
  expect_same_as_model(random_plan(seed))
  expect_same_as_model(quiet_plan(seed))
}

test "several days in any plant match the model" (seed: u32) {
  set_time_limit(120s)
  expect_same_as_model(random_week(seed))
}

// Closes each day in turn, and measures the tanks. Returns each plan that this gives.
fn expect_dips_match_model(whole: Plan, seed: Int) -> List<Plan> {
  var plan = whole, model = expect_same_from(Model(whole), whole), plans = List<Plan>()
  while plan.first_day < plan.last_day {
    closed = close_first_day(plan)
    expect Day(closed).tanks_at == Week(plan).days[1].tanks_at
    plan = with_random_readings(closed, seed + closed.first_day)
    expect read_plan(json.encode(plan)) == plan
    expect plan.with_plant(plan.plant.without_readings()) == closed
    model = expect_same_from(model, plan)
    plans.push(plan)
  }

  plans
}

test "days that are closed and measured match the model" (seed: u32) {
  set_time_limit(120s)
  _ = expect_dips_match_model(random_week(seed), seed)
}

test "the random readings are short and over, in full, filmed and clean tanks" {
  set_time_limit(120s)
  var seen = Map<(Grade, Text), Int>()
  for seed in 0..40 {
    for plan in expect_dips_match_model(random_week(seed), seed) {
      for tank in plan.plant.tanks {
        reading = tank.reading else continue
        left = plan.carry.in_tank(tank.id)?.milk.liters
        if reading == (left else 0) { continue }
        kind = match left {
          none => "clean"
          some(0) => "film"
          some(liters) => if reading < liters { "short" } else { "over" }
        }

        seen.get_or_insert((tank.grade, kind), 0) += 1
      }
    }
  }

  expect seen.size == 8 and seen.all((_, count) => count >= 3)
}

test "seven days of 80 jobs match the model" {
  set_time_limit(120s)
  expect_same_as_model(busy_week())
}

test "the random weeks have every kind of job at midnight, and flushes that it splits" {
  set_time_limit(120s)
  var seen = Map<Text, Int>()
  for seed in 0..60 {
    plan = random_week(seed)
    expect_same_as_model(plan)
    for day in Week(plan).days {
      for night in day.bookings.filter(booking => booking.runs_into(day.number)) {
        seen.get_or_insert(night.job.kind().name, 0) += 1
        if day.opening.flushes.any(
          it => it.job == night.job.id and 0 < it.liters < night.machine.flush
        ) {
          seen.get_or_insert("flush", 0) += 1
        }
      }
    }
  }

  expect seen.size == 5 and seen.all((_, count) => count >= 3)
}

test "the random days have every kind of problem, and some busy ones have none" {
  set_time_limit(120s)
  var seen = Map<Text, Int>()
  for seed in 0..300 {
    plan = if seed % 3 == 0 { quiet_plan(seed) } else { random_plan(seed) }
    expect_same_as_model(plan)
    troubles = played(plan).problems().keys()
    if troubles.is_empty() and plan.jobs.size >= 3 { seen.get_or_insert("none", 0) += 1 }
    for trouble in troubles {
      kind = match trouble {
        :hitch(hitch, _, _, _) => hitch.name
        :too_old(_) => "too_old"
        :spoiled(_) => "spoiled"
        :unexplained(_, _) => panic("these plans have no readings")
        :bottled_too_old(_) => "bottled_too_old"
        :clash(_, _) => "clash"
      }

      seen.get_or_insert(kind, 0) += 1
    }
  }

  expect seen.size == 11 and seen.all((_, count) => count >= 10)
}

// Returns how far the worst share in any run or loss is from its exact proportion, in liters.
fn drift(seed: Int) -> F64 {
  plan = random_plan(seed)
  model = played(plan)
  var worst = 0.0
  for exit in Day(plan).closing.exits {
    exact = model.exits.get(exit.outlet) else panic("an exit is missing")
    for source, share in exact.milk.shares {
      worst = max(worst, (F64(exit.milk.liters_from(source)) - share).abs())
    }
  }

  worst
}

test "on nine days in ten, rounding leaves every share within five liters" {
  set_time_limit(120s)
  expect List.filled_by(200, seed => drift(seed)).count(liters => liters <= 5.0) >= 180
}

// Its pasteurizers move 97 liters an hour, which keeps step with the rounding's golden ratio.
test "the worst of 3,000 days drifts as far as README.md says" {
  expect drift(2612).floor() == 131.0
  expect_same_as_model(random_plan(2612))
}

// Jobs start within three hours of each other, so that most of them overlap.
type Step = Int where 0 <= it <= 18
data Sketch { kind: Kind, start: Step, size: Step, choice: Step }

fn Sketch.job(self) -> Job {
  (start, liters) = (@start * 10, 70 + @size * 450)
  silo = if @choice % 2 == 0 { north } else { south }
  match @kind {
    :delivery => delivery(start, liters, silo: silo, age: @choice * 2)
    :pasteurizing => pasteurizing(start, liters, silo: silo)
    :bottling => bottling(start, liters)
    :wash => wash(start, [north, south, buffer][@choice % 3], drains: @size % 2 == 1)
  }
}

test "a crowded, careless morning matches the model" (sketches: [Sketch; 10]) {
  set_time_limit(120s)
  expect_same_as_model(plan_of(sketches.map(sketch => sketch.job())))
}
