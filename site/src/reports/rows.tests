// The reports' rows on random days, checked against the plain model.
import ../rules/fixtures { bottling, delivery, pasteurizing, plan_of, small_plant, south }
import ../rules/job { Job }
import ../rules/model { Blend, Model, played_days }
import ../rules/plant { Stock }
import ../rules/random_plans { random_plan, random_week }

// A random plan names each thing by its id.
fn job_name(plan: Plan, job: Int, shown: Int) -> Text {
  day = day_of(plan, job)
  if day == shown { "Job {job}" } else { "Job {job} (day {day})" }
}

fn day_of(plan: Plan, job: Int) -> Int { 1 + (plan.job(job)?.start else panic("no job")) / 1440 }

fn name_of(plan: Plan, source: Source, shown: Int) -> Text {
  match source {
    :stock(tank) => "Tank {tank} stock"
    :delivery(job) => job_name(plan, job, shown)
    :surplus(_, _) => panic("these plans have no readings")
  }
}

fn expect_same_runs(week: Week, day: Day, model: Model) {
  rows = run_rows(week, day.number)
  runs = model.tasks.filter(it => it.machine.kind == :bottling and not it.minutes.is_empty())
  expect rows.map(row => row.name) == runs.map(it => job_name(day.plan, it.job.id, day.number))
  for row in rows {
    run = model.runs.get(row.id)
    milk = run?.milk else Blend {}
    expect (row.bottled, row.raw_age, row.hold) == (milk.liters, milk.raw_age, run?.longest_hold)
    expect row.sources == milk.shares.keys().map(it => name_of(day.plan, it, day.number)).join(", ")
  }
}

fn expect_same_csv(week: Week, model: Model) {
  var traced = List<Text>()
  for task in model.tasks {
    run = model.runs.get(task.job.id) else continue
    for source in run.milk.shares.keys() {
      from = match source {
        :stock(tank) => "Tank {tank} stock, day "
        :delivery(job) => "Job {job}, day {day_of(week.plan, job)}"
        :surplus(_, _) => panic("these plans have no readings")
      }

      traced.push("Job {task.job.id}, day {day_of(week.plan, task.job.id)}, has {from}")
    }
  }

  lines = trace_csv(week).lines()[1..].map(line => {
    cells = line.split(',').list()
    "{cells[0]}, day {cells[4]}, has {cells[2]}, day {cells[5]}"
  })

  expect lines == traced
}

fn liters_by_source(plan: Plan) -> Map<Source, Int> {
  var liters = Map<Source, Int>()
  for tank in plan.plant.tanks {
    if tank.stock is some(stock) { liters[:stock(tank.id)] = stock.liters }
  }

  for job in plan.jobs {
    if job.work is :delivery(brought, _, _) { liters[:delivery(job.id)] = brought }
  }

  liters
}

fn expect_same_sources(week: Week, shown: DayNumber, model: Model) {
  (plan, rows) = (week.plan, source_rows(week, shown))
  expect rows.size == liters_by_source(plan).size
  for source, liters in liters_by_source(plan) {
    name = name_of(plan, source, shown)
    row = rows.first_where(it => it.name == name) else panic("a source has no row")
    expect week.sources()[row.id] == source
    expect row.received == liters and row.in_tanks + row.bottled + row.lost == liters
    reached = model.runs.filter((_, run) => run.milk.shares.has(source))
    expect row.runs == reached.keys().map(job => job_name(plan, job, shown)).join(", ")
  }
}

test "the reports match the model" (seed: u32) {
  set_time_limit(120s)
  for plan in [random_plan(seed), random_week(seed)] {
    week = Week(plan)
    for index, model in played_days(plan) {
      day = week.days[index]
      expect_same_runs(week, day, model)
      expect_same_csv(week, model)
      expect_same_sources(week, day.number, model)
      losses = model.exits.filter((outlet, _) => outlet.fate != :bottled)
      expect loss_rows(day).map(row => (row.job, row.liters))
        == losses.map((outlet, exit) => (job_name(plan, outlet.job, day.number), exit.milk.liters))
    }
  }
}

test "a run has no raw age only if all of it was pasteurized yesterday" {
  var plant = small_plant
  plant.tanks[2].stock = Stock { liters: 500, age: 3 }
  expect run_rows(Week(plan_of([bottling(60, 500)], plant: plant)), 1)[0].raw_age is none
  fresh = [
    delivery(0, 100, silo: south, age: 0),
    pasteurizing(0, 100, silo: south),
    bottling(60, 600),
  ]
  expect run_rows(Week(plan_of(fresh, plant: plant)), 1)[0].raw_age == 0
}

test "two tankers from one farm can be told apart" {
  jobs = [delivery(0, 1000), delivery(30, 3000), pasteurizing(60, 1000), bottling(100, 1000)]
  week = Week(plan_of(jobs))
  names: List<Text> = ["North stock", "Hill Farm (Bay at 00:00)", "Hill Farm (Bay at 00:30)"]
  expect source_rows(week, 1).map(row => row.name) == names
  expect trace_csv(week).lines()[1..].map(line => "{line.split(',').list()[2]}") == names
}

test "only jobs that start on one day share a name" {
  week = Week(plan_of([delivery(0, 100), delivery(30, 100), delivery(1440, 100)], days: 2))
  expect source_rows(week, 2).map(row => row.name)[1..]
    == ["Hill Farm (day 1, Bay at 00:00)", "Hill Farm (day 1, Bay at 00:30)", "Hill Farm"]
}

// Leaves out a job that starts with another on its machine, which is listed as a clash.
fn with_one_name(plan: Plan) -> Plan {
  by_slot = Map.of(plan.jobs, job => ((job.machine, job.start), Job { ..job, name: "Same" }))
  Plan(plan.plant, by_slot.values())
}

test "each name in a report means one job, whatever the jobs are called" (seed: u32) {
  set_time_limit(120s)
  week = Week(with_one_name(random_plan(seed)))
  sources = source_rows(week, 1)
  expect Set.of(sources.map(row => row.name)).size == sources.size

  pairs = trace_csv(week).lines()[1..].map(line => {
    cells = line.split(',').list()
    ("{cells[0]}", "{cells[2]}")
  })

  expect Set.of(pairs).size == pairs.size
  for row in sources {
    runs = pairs.filter(pair => pair.1 == row.name).map(pair => pair.0)
    expect runs_with(week, week.sources()[row.id], 1).map(run => run.name).sorted() == runs.sorted()
  }

  spills = loss_rows(week.day(1)).filter(row => row.reason == "Silo overflowed")
  expect spills.all(spill => sources.count(row => row.name == spill.job) == 1)
}
