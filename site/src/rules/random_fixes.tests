// What README.md promises of Fix, on random days. The plain model judges each day before and after.
import ./fixes { Change, Fix, find_fix, first_day_harmed }
import ./floor { Outlet }
import ./job { Job }
import ./model { Model, played_days }
import ./plan { Plan }
import ./plant { Plant, Stock }
import ./problems { Trouble, problems_on }
import ./random_plans { quiet_plan, random_plan, random_week }
import ./week { Week }

// A job's hitch is the same problem whichever tank it's at, and a clash whichever job is first.
fn name_of(trouble: Trouble) -> Text {
  match trouble {
    :hitch(hitch, job, _, _) => "job {job} {hitch.name}"
    :too_old(tank) => "tank {tank} too old"
    :spoiled(tank) => "tank {tank} spoiled"
    :unexplained(tank, _) => "tank {tank} unexplained"
    :bottled_too_old(job) => "job {job} too old"
    :clash(first, second) => "jobs {min(first, second)} and {max(first, second)} clash"
  }
}

// Returns the figures that say how bad each problem is.
fn harms(model: Model) -> Map<Text, List<Int>> {
  var found = Map<Text, List<Int>>()
  for trouble, minutes in model.problems() {
    found[name_of(trouble)] = match trouble {
      :hitch(_, _, _, liters) | :unexplained(_, liters) => [liters]
      :clash(_, _) => [minutes.size]
      :too_old(tank) | :spoiled(tank) => {
        held = model.tanks[model.at(tank)]
        toll = if trouble is :spoiled(_) { held.spoiled } else { held.too_old }
        [minutes.size, toll.liters, toll.worst_age]
      }
      :bottled_too_old(job) => {
        run = model.runs.get(job) else panic("nothing was bottled")
        [
          run.milk.liters,
          max((run.milk.raw_age else 0) + 1 - 60 * model.plant.raw_limit, 0),
          max(run.longest_hold + 1 - 60 * model.plant.pasteurized_limit, 0),
        ]
      }
    }
  }

  found
}

// Returns each problem that's new or worse.
fn worsened(before: Model, after: Model) -> List<Text> {
  known = harms(before)
  var worse = List<Text>()
  for name, figures in harms(after) {
    if not known.has(name) { worse.push("{name} is new") }
    for i, was in known.get(name) else [] {
      if figures[i] > was {
        worse.push("{name}: figure {i} rose from {was} to {figures[i]}")
      }
    }
  }

  worse
}

// The job runs on this day, and on no other.
fn expect_only_on(index: Size, job: Int, days: [Model]) {
  for at, day in days {
    for task in day.tasks {
      if task.job.id == job { expect task.minutes.is_empty() == (at != index) }
    }
  }
}

fn drained(model: Model, job: Int) -> Int {
  model.exits.get(Outlet { job, fate: :lost(:drained) })?.milk.liters else 0
}

// A wash that Fix sets to drain loses 2% of its tank at most, and no other loses more than it did.
fn expect_little_drained(plan: Plan, fixed: Plan, before: Model, after: Model) {
  for job in fixed.jobs {
    :wash(_, tank, _) = job.work else continue
    if plan.job(job.id)?.work is some(:wash(_, _, false)) {
      expect 50 * drained(after, job.id) <= (plan.plant.tank(tank)?.capacity else 0)
    } else {
      expect drained(after, job.id) <= drained(before, job.id)
    }
  }
}

// The pasteurized milk that has anything in it that was past the raw limit, wherever it ends up.
fn spoiled(model: Model) -> Int {
  blends = model.tanks.map(held => held.milk) + model.exits.map((_, exit) => exit.milk)
  blends.sum(blend => {
    if blend.raw_age is some(age) and age / 60 >= model.plant.raw_limit { blend.liters } else { 0 }
  })
}

// A run that Fix has changed pasteurizes or bottles something, or is still listed as falling short.
fn expect_run_has_a_use(job: Job, after: Model) {
  if job.kind() is :delivery | :wash { return }
  expect after.tasks.any(task => task.job.id == job.id and task.last_pumped is not none)
    or after.hitches.keys().any(((_, id, _)) => id == job.id)
}

// The page tells the scheduler of one change, so nothing else about the job may differ.
fn expect_one_change(plan: Plan, fix: Fix) {
  now = fix.job
  was = plan.job(now.id) else {
    expect fix.change == :added and now.work is :wash(_, _, false)
    return
  }

  expect now.name == was.name
  expect (now.start != was.start) == (fix.change == :moved) and (now.start - was.start).abs() <= 180
  expect (now.machine != was.machine or now.tanks() != was.tanks()) == (fix.change == :rerouted)
  expect if fix.change == :shortened {
    now.liters() < was.liters()
  } else {
    now.liters() == was.liters()
  }

  match was.work {
    :delivery(liters, _, milked_at) =>
      expect now.start == was.start and now.work == :delivery(liters, now.tanks()[0], milked_at)
    :wash(minutes, tank, drains) =>
      expect now.work == :wash(minutes, tank, drains or fix.change == :drained)
    else => expect now.kind() == was.kind()
  }
}

// Tries Fix on a day's problem with this number, counting round, and returns the change it made.
fn try_fix(plan: Plan, number: Int, index: Size = 0) -> Change? {
  week = Week(plan)
  day = week.days[index]
  problems = problems_on(week, day.number)
  if problems.is_empty() { return none }
  problem = problems[number % problems.size]
  fix = try find_fix(week, day.number, problem)
  fixed = plan.with_job(fix.job)
  (days_before, days_after) = (played_days(plan), played_days(fixed))
  for days in [days_before, days_after] { expect_only_on(index, fix.job.id, days) }
  for at in 0..=index {
    expect worsened(days_before[at], days_after[at]) == []
    expect_little_drained(plan, fixed, days_before[at], days_after[at])
    expect spoiled(days_after[at]) <= spoiled(days_before[at])
  }

  harmed = plan.days().first_where(it => worsened(days_before[it - 1], days_after[it - 1]) != [])
  expect first_day_harmed(week, Week(fixed), day.number) == harmed
  after = days_after[index]
  expect not harms(after).has(name_of(problem.trouble))
  expect_run_has_a_use(fix.job, after)
  expect_one_change(plan, fix)
  expect fixed.jobs.filter(job => job != fix.job) == plan.jobs.filter(job => job.id != fix.job.id)
  fix.change
}

test "a fix keeps its promises on any day" (seed: u32, number: u8) {
  set_time_limit(120s)
  _ = try_fix(random_plan(seed), number)
  _ = try_fix(quiet_plan(seed), number)
}

test "a fix keeps its promises on any of several days" (seed: u32, number: u8, day: u8) {
  set_time_limit(120s)
  plan = random_week(seed)
  _ = try_fix(plan, number, index: day % plan.last_day)
}

// Spoiled milk shows up as a problem when it's bottled, so these days leave it in the tanks.
test "a fix keeps its promises on a day with a stale silo and no bottling" (seed: u32, number: u8) {
  set_time_limit(120s)
  plan = random_plan(seed)
  var plant = Plant { ..plan.plant, raw_limit: 72, pasteurized_limit: 72 }
  at = plant.tanks.find_where(tank => tank.grade == :raw) else panic("every plant has a silo")
  plant.tanks[at].stock = Stock { liters: plant.tanks[at].capacity, age: 70 }
  _ = try_fix(Plan(plant, plan.jobs.filter(job => job.kind() != :bottling)), number)
}

test "the random days call for every kind of fix" {
  set_time_limit(120s)
  var made = List<Change?>()
  for seed in 0..200 {
    made.push(try_fix(if seed % 2 == 0 { quiet_plan(seed) } else { random_plan(seed) }, seed))
  }

  expect Change.all.filter(change => not made.has(change)) == []
}
