// Looks for one small change that ends a problem, by playing out the day with each in turn.
import ./day { Day, play_day }
import ./calendar { DayNumber, Time }
import ./ids { unused_id }
import ./job { Job, Volume }
import ./new_jobs { free_start, wash_minutes }
import ./old_milk { was_too_old_raw }
import ./plan { Plan }
import ./plant { is_dregs }
import ./problems { Extent, Problem, old_bottles, problems_in, problems_on }
import ./runs { Run }
import ./spans { spans_of }
import ./tank_minutes { has_milk }
import ./trials { trial_openings, whole_runs }
import ./week { Week }

pub type Change = rerouted | moved | drained | added | shortened

// `job` is the job as it would be after the change.
pub data Fix { change: Change, job: Job }

const shifts = [15, -15, 30, -30, 45, -45, 60, -60, 90, -90, 120, -120, 180, -180]

// Each try plays a whole day, so only the jobs nearest to the problem are tried.
const most_suspects = 6

// If `was` is a delivery, `now` brings the same milk at the same time, and otherwise it brings
// none.
spec fn keeps_arrival(was: Job, now: Job) -> Bool {
  if was.work is :delivery(liters, _, milked_at) {
    now.start == was.start
      and now.work is :delivery(brought, _, milking)
      and brought == liters
      and milking == milked_at
  } else {
    now.kind() != :delivery
  }
}

spec fn keeps_tankers(plan: Plan, fix: Fix) -> Bool {
  opaque
  is_new = every job in plan.jobs { job.id != fix.job.id }
  (if is_new { fix.job.kind() == :wash }) and every job in plan.jobs {
    if job.id == fix.job.id { keeps_arrival(job, fix.job) }
  }
}

spec fn stays_within(plan: Plan, day: DayNumber, fix: Fix) -> Bool {
  plan.booking(fix.job).lies_within(day)
    and if plan.job(fix.job.id) is some(was) { plan.booking(was).lies_within(day) }
}

pub fn find_fix(week: Week, number: DayNumber, problem: Problem) -> Fix? {
  claim if result is some(fix) {
    keeps_tankers(week.plan, fix) and stays_within(week.plan, number, fix)
  }

  day = week.day(number)
  known = harms_on(week, number)
  openings = trial_openings(day)
  for fix in candidates(day, problem, known.map(harm => harm.problem)) {
    if day.plan.job(fix.job.id) is some(was) and not is_changeable(day, was) { continue }
    plan = day.plan.with_job(fix.job) catch _ { continue }
    if not is_changeable(day, fix.job) or plan.booking(fix.job).is_all_flush() { continue }
    is_good = openings.all(opening => {
      keeps_promises(fix, problem, known, day, play_day(plan, number, opening))
    })

    if is_good { return fix }
  }

  none
}

fn is_changeable(day: Day, job: Job) -> Bool { day.plan.booking(job).lies_within(day.number) }

// A run that's too old by midnight only gets worse after it. So whole runs, which may take another
// day to play, are judged last.
fn keeps_promises(fix: Fix, problem: Problem, known: [Harm], before: Day, after: Day) -> Bool {
  wastes_nothing(fix, before, after)
    and liters_too_old_raw(after) <= liters_too_old_raw(before)
    and is_cured(problem, known, harms_by_midnight(after))
    and is_cured(problem, known, harms_to_whole_runs(after))
}

data Harm { problem: Problem, extent: Extent }

fn harms_of(problems: [Problem], day: Day, runs: [Run]) -> List<Harm> {
  problems.map(problem => Harm { problem, extent: problem.extent(day, runs) })
}

fn harms_on(week: Week, number: DayNumber) -> List<Harm> {
  harms_of(problems_on(week, number), week.day(number), week.runs)
}

fn harms_by_midnight(day: Day) -> List<Harm> {
  runs = day.runs_by_midnight()
  harms_of(problems_in(day, runs), day, runs)
}

fn harms_to_whole_runs(day: Day) -> List<Harm> {
  runs = whole_runs(day)
  harms_of(old_bottles(day, runs), day, runs)
}

fn Harm.is_no_worse_than(self, known: [Harm]) -> Bool {
  known.any(was => was.problem.is_same_as(@problem) and @extent.is_within(was.extent))
}

// The problem has to be gone, and no other may be new or worse.
fn is_cured(problem: Problem, known: [Harm], left: [Harm]) -> Bool {
  left.all(harm => not harm.problem.is_same_as(problem) and harm.is_no_worse_than(known))
}

// Returns the first day after a fix's own on which it has added a problem, or made one worse.
pub fn first_day_harmed(before: Week, after: Week, fixed: DayNumber) -> DayNumber? {
  for number in after.plan.days() {
    if number <= fixed { continue }
    known = harms_on(before, number)
    if not harms_on(after, number).all(harm => harm.is_no_worse_than(known)) { return number }
  }

  none
}

// Moving a job could otherwise leave a whole tanker's milk in front of a wash that drains.
fn wastes_nothing(fix: Fix, before: Day, after: Day) -> Bool {
  after.closing.exits.all(exit => {
    is_intended = fix.change == :drained and exit.outlet.job == fix.job.id
    exit.outlet.fate != :lost(:drained)
      or is_intended
      or exit.milk.liters <= before.closing.liters_through(exit.outlet)
  })
}

// Counts the pasteurized milk that has anything in it that was past the raw limit, wherever it
// ends up.
fn liters_too_old_raw(day: Day) -> Int {
  plant = day.plan.plant
  day.closing.vessels.sum(it => if was_too_old_raw(it.milk, plant) { it.milk.liters } else { 0 })
    + day.closing.exits.sum(it => if was_too_old_raw(it.milk, plant) { it.milk.liters } else { 0 })
}

// The gentlest changes come first.
fn candidates(day: Day, problem: Problem, all: [Problem]) -> List<Fix> {
  claim every fix in result { keeps_tankers(day.plan, fix) }

  jobs = suspects(day, problem)
  all.filter(other => other.tank() == problem.tank()).flat_map(other => draining(day.plan, other))
    + washes(day, problem)
    + jobs.flat_map(job => changes_to(day.plan, job))
    + shortening(day.plan, problem)
}

fn changes_to(plan: Plan, job: Job) -> List<Fix> {
  claim if plan.jobs.has(job) {
    every fix in result { keeps_tankers(plan, fix) }
  }

  moves(job) + reroutes(plan, job)
}

fn suspects(day: Day, problem: Problem) -> List<Job> {
  claim every job in result { day.plan.jobs.has(job) }

  plan = day.plan
  own = problem.jobs().filter_map(id => plan.job(id).map(job => copy job))
  tanks: List<Int> = if problem.tank() is some(tank) {
    [tank]
  } else {
    own.flat_map(job => job.tanks())
  }

  var near = plan.jobs.filter(job => not own.has(job) and job.tanks().any(tank => tanks.has(tank)))
  near.retain(job => is_changeable(day, job))
  near.sort_by(job => (job.start - day.time(problem.minute())).abs())
  near.truncate(most_suspects)
  own + near
}

// A tanker comes when it comes, so no fix moves one.
fn moves(job: Job) -> List<Fix> {
  claim every fix in result { fix.job.id == job.id and keeps_arrival(job, fix.job) }

  if job.kind() == :delivery { return [] }
  starts = shifts.filter_map(shift => Time.of(job.start + shift))
  starts.map(start => Fix { change: :moved, job: Job { ..job, start } })
}

fn reroutes(plan: Plan, job: Job) -> List<Fix> {
  claim every fix in result { fix.job.id == job.id and keeps_arrival(job, fix.job) }

  on_tanks = plan.plant.tanks.map(tank => job.with_tank(tank))
  on_machines = plan.plant.machines.map(machine => Job { ..job, machine: machine.id })

  // Washing some other tank wouldn't do what the scheduler asked for.
  choices = if job.kind() == :wash { on_machines } else { on_tanks + on_machines }
  choices.filter(other => other != job).map(other => Fix { change: :rerouted, job: other })
}

fn draining(plan: Plan, problem: Problem) -> List<Fix> {
  claim every fix in result { keeps_tankers(plan, fix) }

  :hitch(:wash_refused, id, _, liters) = problem.trouble else return []
  job = plan.job(id) else return []
  :wash(minutes, tank, _) = job.work else return []
  capacity = plan.plant.tank(tank)?.capacity else return []
  if not is_dregs(liters, capacity) { return [] }
  [Fix { change: :drained, job: Job { ..job, work: :wash(minutes, tank, true) } }]
}

// Tries a wash at each time that the tank stands empty.
fn washes(day: Day, problem: Problem) -> List<Fix> {
  claim every fix in result { keeps_tankers(day.plan, fix) }

  :too_old(tank) = problem.trouble else return []
  line = day.plan.plant.machines.first_where(machine => machine.kind == :wash) else return []
  position = day.closing.position(tank)
  earlier = List.filled_by(problem.minute(), minute => Int(minute))
  id = unused_id(day.plan.job_ids())
  spans_of(earlier.filter(minute => not has_milk(day, position, minute)))
    .reversed()
    .filter_map(span => {
      start = day.time(try free_start(day, line.id, wash_minutes, span.from))
      job = Job {
        id,
        name: "Wash",
        machine: line.id,
        start,
        work: :wash(wash_minutes, tank, false),
      }

      some(Fix { change: :added, job })
    })
}

fn shortening(plan: Plan, problem: Problem) -> List<Fix> {
  claim every fix in result { keeps_tankers(plan, fix) }

  :hitch(:dry | :held_back, id, _, liters) = problem.trouble else return []
  job = plan.job(id) else return []
  if job.kind() == :delivery { return [] }
  possible = Volume.of(job.liters() - liters) else return []
  [Fix { change: :shortened, job: job.with_size(possible) }]
}
