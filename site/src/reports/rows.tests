// The reports' rows on random days, checked against the plain model.
import ../rules/fixtures { bottling, delivery, pasteurizing, plan_of, small_plant, south }
import ../rules/floor { Outlet }
import ../rules/job { Job }
import ../rules/model { Blend, Model, played }
import ../rules/plan { Plan }
import ../rules/plant { Stock }
import ../rules/random_plans { random_plan }

// A random plan names each thing by its id.
fn name_of(source: Source) -> Text {
  match source {
    :stock(tank) => "Tank {tank} stock"
    :delivery(job) => "Job {job}"
  }
}

fn expect_same_runs(day: Day, model: Model) {
  rows = run_rows(day)
  runs = day.plan.jobs.filter(job => job.work is :bottling(_, _)).sorted_by(job => job.start)
  expect rows.map(row => row.id) == runs.map(job => job.id)
  var traced = List<Text>()
  for row in rows {
    run = model.exits.get(Outlet { job: row.id, fate: :bottled })
    milk = run?.milk else Blend {}
    expect (row.bottled, row.raw_age, row.hold) == (milk.liters, milk.raw_age, run?.longest_hold)
    names = milk.shares.keys().map(name_of)
    expect row.sources == names.join(", ")
    traced += names.map(name => "Job {row.id} has {name}")
  }

  lines = trace_csv(day).lines()[1..].map(line => {
    cells = line.split(',').list()
    "{cells[0]} has {cells[2]}"
  })

  expect lines == traced
}

fn liters_by_source(plan: Plan) -> Map<Source, Int> {
  var liters = Map<Source, Int>()
  for tank in plan.plant.tanks {
    if tank.stock is some(stock) { liters[:stock(tank.id)] = stock.liters }
  }

  for job in plan.jobs {
    if job.work is :delivery(brought, _, _) { liters[:delivery(job.id)] = brought }
  }

  liters
}

fn expect_same_sources(day: Day, model: Model) {
  rows = source_rows(day)
  expect rows.size == liters_by_source(day.plan).size
  for source, liters in liters_by_source(day.plan) {
    row = rows.first_where(it => it.name == name_of(source)) else panic("a source has no row")
    expect source_at(day, row.id) == source
    expect row.received == liters and row.in_tanks + row.bottled + row.lost == liters
    reached =
      model.exits.filter((outlet, exit) => outlet.fate == :bottled and exit.milk.shares.has(source))
    expect row.runs == reached.keys().map(outlet => "Job {outlet.job}").join(", ")
  }
}

test "the reports match the model" (seed: u32) {
  set_time_limit(120s)
  day = Day(random_plan(seed))
  model = played(day.plan)
  expect_same_runs(day, model)
  expect_same_sources(day, model)
  losses = model.exits.filter((outlet, _) => outlet.fate != :bottled)
  expect loss_rows(day).map(row => (row.job, row.liters))
    == losses.map((outlet, exit) => ("Job {outlet.job}", exit.milk.liters))
}

test "a run has no raw age only if all of it was pasteurized yesterday" {
  var plant = small_plant
  plant.tanks[2].stock = Stock { liters: 500, age: 3 }
  expect run_rows(Day(plan_of([bottling(60, 500)], plant: plant)))[0].raw_age is none
  fresh = [
    delivery(0, 100, silo: south, age: 0),
    pasteurizing(0, 100, silo: south),
    bottling(60, 600),
  ]
  expect run_rows(Day(plan_of(fresh, plant: plant)))[0].raw_age == 0
}

test "two tankers from one farm can be told apart" {
  jobs = [delivery(0, 1000), delivery(30, 3000), pasteurizing(60, 1000), bottling(100, 1000)]
  day = Day(plan_of(jobs))
  names: List<Text> = ["North stock", "Hill Farm (Bay at 00:00)", "Hill Farm (Bay at 00:30)"]
  expect source_rows(day).map(row => row.name) == names
  expect trace_csv(day).lines()[1..].map(line => "{line.split(',').list()[2]}") == names
}

// Leaves out a job that starts with another on its machine, which is listed as a clash.
fn with_one_name(plan: Plan) -> Plan {
  by_slot = Map.of(plan.jobs, job => ((job.machine, job.start), Job { ..job, name: "Same" }))
  Plan(plan.plant, by_slot.values())
}

test "each name in a report means one job, whatever the jobs are called" (seed: u32) {
  set_time_limit(120s)
  day = Day(with_one_name(random_plan(seed)))
  sources = source_rows(day)
  expect Set.of(sources.map(row => row.name)).size == sources.size

  pairs = trace_csv(day).lines()[1..].map(line => {
    cells = line.split(',').list()
    ("{cells[0]}", "{cells[2]}")
  })

  expect Set.of(pairs).size == pairs.size
  for row in sources {
    runs = pairs.filter(pair => pair.1 == row.name).map(pair => pair.0)
    source = source_at(day, row.id) else panic("a row has no source")
    expect runs_with(day, source).map(run => run.name).sorted() == runs.sorted()
  }

  spills = loss_rows(day).filter(row => row.reason == "Silo overflowed")
  expect spills.all(spill => sources.count(row => row.name == spill.job) == 1)
}
