// Problems, in the scheduler's words.
import ./rules/calendar { DayNumber }
import ./rules/day { Day }
import ./rules/fixes { Fix }
import ./rules/floor { Outlet }
import ./rules/minute { Hitch }
import ./rules/old_milk { OldRun, is_spoiled, old_run }
import ./rules/problems { Problem, Trouble }
import ./rules/runs { Run }
import ./rules/week { Week }
import ./words { tank_name }

pub data Explanation { headline: Text, detail: Text }

pub fn explain(week: Week, number: DayNumber, problem: Problem) -> Explanation {
  day = week.day(number)
  plan = day.plan
  (headline, detail) = match problem.trouble {
    :hitch(hitch, job, tank, liters) =>
      of_hitch(hitch, job_name(day, job), tank_name(plan, tank), words.liters(liters))
    :too_old(tank) => of_old_tank(day, tank, problem.minute())
    :spoiled(tank) => of_spoiled_tank(day, tank, problem.minute())
    :unexplained(tank, liters) => of_surplus(tank_name(plan, tank), words.liters(liters))
    :bottled_too_old(job) => of_old_bottles(day, week.runs, job)
    :clash(first, second) => of_clash(day, first, second)
  }

  Explanation { headline, detail }
}

fn job_name(day: Day, job: Int) -> Text { words.job_name(day.plan, job, day.number) }

fn of_hitch(hitch: Hitch, job: Str, tank: Str, liters: Str) -> (Text, Text) {
  match hitch {
    :overflow => ("{tank} overflows", "{liters} from {job} is lost.")
    :shut_out => ("{tank} is shut for a wash", "{liters} from {job} is lost.")
    :dry => ("{job} runs dry", "{tank} is empty, which leaves the run {liters} short.")
    :held_back =>
      ("{job} is held back", "{tank} is full or being washed, which leaves the run {liters} short.")
    :wash_refused => ("{tank} can't be washed", "It still holds {liters}.")
    :poured_away => ("{tank} is poured away", "Its wash sends {liters} down the drain.")
  }
}

fn of_old_tank(day: Day, tank: Int, minute: Int) -> (Text, Text) {
  position = day.closing.position(tank)
  vessel = day.tanks_at[minute + 1][position]
  limit = day.plan.plant.age_limit(vessel.grade)
  headline = "{tank_name(day.plan, tank)} passes its {limit} h limit"
  if vessel.grade == :pasteurized {
    return (headline, "That counts from the first batch since it was last washed.")
  }

  source = vessel.milk.oldest()?.source else panic("a clean silo can't be too old")
  name = words.source_name(day.plan, source, day.number)
  if day.bookings.any(it => source == :delivery(it.job.id) and it.is_running(day.time(minute))) {
    return (headline, "Its oldest milk is arriving from {name}.")
  }

  held = day.tanks_at[minute][position].milk.liters_from(source)
  amount = if held == 0 { "an unwashed trace" } else { words.liters(held) }
  (headline, "Its oldest milk is {amount} from {name}.")
}

fn of_spoiled_tank(day: Day, tank: Int, minute: Int) -> (Text, Text) {
  position = day.closing.position(tank)
  age = words.age(day.tanks_at[minute + 1][position].milk.age_when_pasteurized)
  cause = if is_spoiled(day.tanks_at[minute][position], day.plan.plant) {
    "An earlier day's batch gave it milk that was {age} old"
  } else {
    "A batch gives it milk that's {age} old"
  }

  headline = "{tank_name(day.plan, tank)} holds milk that was too old when raw"
  (headline, "{cause}, which spoils it until it's washed.")
}

fn of_surplus(tank: Str, liters: Str) -> (Text, Text) {
  found = "Its dip found {liters} more than was carried over."
  ("{tank} holds unexplained milk", "{found} Their true age and deliveries aren't known.")
}

fn of_old_bottles(day: Day, runs: [Run], job: Int) -> (Text, Text) {
  detail = match old_run(runs, job, day.plan.plant) {
    some(OldRun { raw_age: some(age), .. }) =>
      "Some of it was {words.age(age)} old when it was pasteurized."
    some(OldRun { hold: some(hold), .. }) =>
      "Some of it waited {words.age(hold)} after pasteurizing."
    else => panic("this run isn't too old")
  }

  ("{job_name(day, job)} gets milk that's too old", detail)
}

fn of_clash(day: Day, first: Int, second: Int) -> (Text, Text) {
  job = day.plan.job(second) else panic("a clash is between jobs of the plan")
  machine = day.plan.booking(job).machine.name
  (earlier, later) = (job_name(day, first), job_name(day, second))
  ("{machine} is double-booked", "{later} starts before {earlier} ends.")
}

// The word on a problem's flag. One that's on no tank has no flag.
pub table flag_word(trouble: Trouble) -> Str? {
  :hitch(:overflow, _, _, _)          => "Overflow"
  :hitch(:shut_out, _, _, _)          => "Shut"
  :hitch(:dry, _, _, _)               => "Dry"
  :hitch(:held_back, _, _, _)         => "No room"
  :hitch(:wash_refused, _, _, _)      => "Not empty"
  :hitch(:poured_away, _, _, _)       => "Drained"
  :too_old(_)                         => "Too old"
  :spoiled(_)                         => "Spoiled"
  :unexplained(_, _)                  => "Unexplained"
  :bottled_too_old(_) or :clash(_, _) => none
}

// `day` is the day with the fix made.
pub fn describe_fix(day: Day, fix: Fix) -> Text {
  job = fix.job
  route = words.route(day.plan, job)
  match fix.change {
    :rerouted => "{job.name} now uses {route}, on {day.plan.booking(job).machine.name}."
    :moved => "{job.name} now starts at {words.time_of_day(job.start)}."
    :added => "{route} is now washed at {words.time_of_day(job.start)}."
    :shortened => "{job.name} is cut to {words.liters(job.liters())}."
    :drained => {
      liters = day.closing.liters_through(Outlet { job: job.id, fate: :lost(:drained) })
      "The wash of {route} now drains {words.liters(liters)} first."
    }
  }
}
