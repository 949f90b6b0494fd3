// What README.md promises of Fix, on random days. The plain model judges each day before and after.
import ./day { Day }
import ./fixes { Change, Fix, find_fix }
import ./floor { Outlet }
import ./job { Job }
import ./model { Model, played }
import ./plan { Plan }
import ./plant { Plant, Stock }
import ./problems { Trouble, problems_in }
import ./random_plans { quiet_plan, random_plan }

// A job's hitch is the same problem whichever tank it's at, and a clash whichever job is first.
fn name_of(trouble: Trouble) -> Text {
  match trouble {
    :hitch(hitch, job, _, _) => "job {job} {hitch.name}"
    :too_old(tank) => "tank {tank} too old"
    :spoiled(tank) => "tank {tank} spoiled"
    :bottled_too_old(job) => "job {job} too old"
    :clash(first, second) => "jobs {min(first, second)} and {max(first, second)} clash"
  }
}

// Returns the figures that say how bad each problem is.
fn harms(model: Model) -> Map<Text, List<Int>> {
  var found = Map<Text, List<Int>>()
  for trouble, minutes in model.problems() {
    found[name_of(trouble)] = match trouble {
      :hitch(_, _, _, liters) => [liters]
      :clash(_, _) => [minutes.size]
      :too_old(tank) | :spoiled(tank) => {
        held = model.tanks[model.at(tank)]
        toll = if trouble is :spoiled(_) { held.spoiled } else { held.too_old }
        [minutes.size, toll.liters, toll.worst_age]
      }
      :bottled_too_old(job) => {
        run = model.exits.get(Outlet { job, fate: :bottled }) else panic("nothing was bottled")
        [
          run.milk.liters,
          max((run.milk.raw_age else 0) + 1 - 60 * model.plant.raw_limit, 0),
          max(run.longest_hold + 1 - 60 * model.plant.pasteurized_limit, 0),
        ]
      }
    }
  }

  found
}

fn expect_cured(trouble: Trouble, before: Model, after: Model) {
  known = harms(before)
  var worse = List<Text>()
  for name, figures in harms(after) {
    expect name != name_of(trouble) and known.has(name)
    for i, was in known.get(name) else [] {
      if figures[i] > was {
        worse.push("{name}: figure {i} rose from {was} to {figures[i]}")
      }
    }
  }

  expect worse == []
}

fn drained(model: Model, job: Int) -> Int {
  model.exits.get(Outlet { job, fate: :lost(:drained) })?.milk.liters else 0
}

// A wash that Fix sets to drain loses 2% of its tank at most, and no other loses more than it did.
fn expect_little_drained(plan: Plan, fixed: Plan, before: Model, after: Model) {
  for job in fixed.jobs {
    :wash(_, tank, _) = job.work else continue
    if plan.job(job.id)?.work is some(:wash(_, _, false)) {
      expect 50 * drained(after, job.id) <= (plan.plant.tank(tank)?.capacity else 0)
    } else {
      expect drained(after, job.id) <= drained(before, job.id)
    }
  }
}

// The pasteurized milk that has anything in it that was past the raw limit, wherever it ends up.
fn spoiled(model: Model) -> Int {
  blends = model.tanks.map(held => held.milk) + model.exits.map((_, exit) => exit.milk)
  blends.sum(blend => {
    if blend.raw_age is some(age) and age / 60 >= model.plant.raw_limit { blend.liters } else { 0 }
  })
}

// A run that Fix has changed pasteurizes or bottles something, or is still listed as falling short.
fn expect_run_has_a_use(job: Job, after: Model) {
  if job.kind() is :delivery | :wash { return }
  expect after.tasks.any(task => task.job.id == job.id and task.last_pumped is not none)
    or after.hitches.keys().any(((_, id, _)) => id == job.id)
}

// The page tells the scheduler of one change, so nothing else about the job may differ.
fn expect_one_change(plan: Plan, fix: Fix) {
  now = fix.job
  was = plan.job(now.id) else {
    expect fix.change == :added and now.work is :wash(_, _, false)
    return
  }

  expect now.name == was.name
  expect (now.start != was.start) == (fix.change == :moved)
  expect (now.machine != was.machine or now.tanks() != was.tanks()) == (fix.change == :rerouted)
  expect if fix.change == :shortened {
    now.liters() < was.liters()
  } else {
    now.liters() == was.liters()
  }

  match was.work {
    :delivery(liters, _, milked_at) =>
      expect now.start == was.start and now.work == :delivery(liters, now.tanks()[0], milked_at)
    :wash(minutes, tank, drains) =>
      expect now.work == :wash(minutes, tank, drains or fix.change == :drained)
    else => expect now.kind() == was.kind()
  }
}

// Tries Fix on a day's problem with this number, counting round, and returns the change it made.
fn try_fix(plan: Plan, number: Int) -> Change? {
  day = Day(plan)
  problems = problems_in(day)
  if problems.is_empty() { return none }
  problem = problems[number % problems.size]
  fix = try find_fix(day, problem)
  fixed = plan.with_job(fix.job)
  (before, after) = (played(plan), played(fixed))
  expect_cured(problem.trouble, before, after)
  expect_little_drained(plan, fixed, before, after)
  expect spoiled(after) <= spoiled(before)
  expect_run_has_a_use(fix.job, after)
  expect_one_change(plan, fix)
  expect fixed.jobs.filter(job => job != fix.job) == plan.jobs.filter(job => job.id != fix.job.id)
  fix.change
}

test "a fix keeps its promises on any day" (seed: u32, number: u8) {
  set_time_limit(120s)
  _ = try_fix(random_plan(seed), number)
  _ = try_fix(quiet_plan(seed), number)
}

// Spoiled milk shows up as a problem when it's bottled, so these days leave it in the tanks.
test "a fix keeps its promises on a day with a stale silo and no bottling" (seed: u32, number: u8) {
  set_time_limit(120s)
  plan = random_plan(seed)
  var plant = Plant { ..plan.plant, raw_limit: 72, pasteurized_limit: 72 }
  at = plant.tanks.find_where(tank => tank.grade == :raw) else panic("every plant has a silo")
  plant.tanks[at].stock = Stock { liters: plant.tanks[at].capacity, age: 70 }
  _ = try_fix(Plan(plant, plan.jobs.filter(job => job.kind() != :bottling)), number)
}

test "the random days call for every kind of fix" {
  set_time_limit(120s)
  var made = List<Change?>()
  for seed in 0..200 {
    made.push(try_fix(if seed % 2 == 0 { quiet_plan(seed) } else { random_plan(seed) }, seed))
  }

  expect Change.all.filter(change => not made.has(change)) == []
}
