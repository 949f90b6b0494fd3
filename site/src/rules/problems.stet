// What goes wrong in a day.
import ./day { Day }
import ./calendar { DayNumber, day_minutes, minute_of, part_on }
import ./dips { before_dip, excess }
import ./minute { Hitch, Shortfall }
import ./old_milk { has_spoiled_milk, is_too_old, old_run }
import ./plant { Tank }
import ./runs { Run }
import ./spans { Span, spans_of }
import ./week { Week }

// A surplus of up to this much of its tank's capacity is taken on trust.
const trusted_percent = 2

pub type Trouble =
  | hitch(Hitch, job: Int, tank: Int, liters: Int)
  | too_old(tank: Int)
  | spoiled(tank: Int)
  | unexplained(tank: Int, liters: Int)
  | bottled_too_old(job: Int)
  | clash(first: Int, second: Int)

// Its spans are in minutes since its day began.
pub data Problem { trouble: Trouble, spans: List<Span> } where not spans.is_empty()

pub fn Problem.minute(self) -> Int { @spans[0].from }

pub fn Problem.tank(self) -> Int? {
  match @trouble {
    :hitch(_, _, tank, _) | :too_old(tank) | :spoiled(tank) | :unexplained(tank, _) => tank
    :bottled_too_old(_) | :clash(_, _) => none
  }
}

pub fn Problem.jobs(self) -> List<Int> {
  match @trouble {
    :hitch(_, job, _, _) | :bottled_too_old(job) => [job]
    :clash(first, second) => [second, first]
    :too_old(_) | :spoiled(_) | :unexplained(_, _) => []
  }
}

// What tells a problem from the rest of its day's. A job's hitch keeps it at any tank and any size.
pub fn Problem.identity(self) -> Trouble {
  if @trouble is :hitch(hitch, job, _, _) { :hitch(hitch, job, 0, 0) } else { @trouble }
}

// Whether these are one problem in two versions of a plan, though its size may differ.
pub fn Problem.is_same_as(self, other: Problem) -> Bool { @identity() == other.identity() }

// How bad a problem is. The ages are of milk that's past its limit.
pub data Extent { liters: Int = 0, minutes: Int = 0, age: Int = 0, hold: Int = 0 }

pub fn Extent.is_within(self, other: Extent) -> Bool {
  @liters <= other.liters
    and @minutes <= other.minutes
    and @age <= other.age
    and @hold <= other.hold
}

// `day` and `runs` are those that this problem was found in.
pub fn Problem.extent(self, day: Day, runs: [Run]) -> Extent {
  minutes = @spans.sum(span => span.minutes())
  match @trouble {
    :hitch(_, _, _, liters) | :unexplained(_, liters) => Extent { liters }
    :too_old(tank) => Extent { ..old_milk_in(day, day.closing.position(tank), @spans), minutes }
    :spoiled(tank) => Extent { ..spoiled_milk_in(day, day.closing.position(tank), @spans), minutes }
    :bottled_too_old(job) => Extent { ..old_milk_bottled(day, runs, job), minutes }
    :clash(_, _) => Extent { minutes }
  }
}

// Counts all the milk that's in a tank, or passes through it, during these spans.
fn old_milk_in(day: Day, position: Size, spans: [Span]) -> Extent {
  var extent = Extent {}
  for span in spans {
    first = day.tanks_at[span.from][position]
    last = day.tanks_at[span.to][position]
    extent.liters += first.milk.liters + last.liters_taken_in - first.liters_taken_in
    extent.age =
      max(extent.age, last.age(day.time(span.to)) else panic("a clean tank can't be too old"))
  }

  extent
}

fn spoiled_milk_in(day: Day, position: Size, spans: [Span]) -> Extent {
  ages = spans.map(span => day.tanks_at[span.to][position].milk.age_when_pasteurized)
  Extent { ..old_milk_in(day, position, spans), age: ages.max() else panic("a problem has a span") }
}

fn old_milk_bottled(day: Day, runs: [Run], job: Int) -> Extent {
  run = old_run(runs, job, day.plan.plant) else panic("this run isn't too old")
  Extent { liters: run.liters, age: run.raw_age else 0, hold: run.hold else 0 }
}

// Returns them in the order that they begin.
pub fn problems_on(week: Week, number: DayNumber) -> List<Problem> {
  problems_in(week.day(number), week.runs)
}

// The day's bottling jobs are judged by the milk that they have in `runs`.
pub fn problems_in(day: Day, runs: [Run]) -> List<Problem> {
  // "No problems" is never said of a day on which a job fell short, or a tank was too old or
  // spoiled.
  claim if result.is_empty() { day.shortfalls.is_empty() and stays_fresh(day) }

  // A day that opens with a surplus of more than 2% of a tank has a problem on that tank at 00:00,
  // which gives the liters.
  claim every tank in day.plan.plant.tanks { reports_surplus(day, tank, result) }

  found = surpluses(day)
    + hitches(day)
    + old_or_spoiled_tanks(day)
    + old_bottles(day, runs)
    + clashes(day)
  found.sorted_by(problem => problem.minute())
}

spec fn stays_fresh(day: Day) -> Bool {
  every position in 0..day.plan.plant.tanks.size {
    every minute in 0..day_minutes {
      (if is_too_old(day, position, minute) returns is_old { not is_old })
        and if has_spoiled_milk(day, position, minute) returns is_spoiled { not is_spoiled }
    }
  }
}

spec fn reports_surplus(day: Day, tank: Tank, problems: [Problem]) -> Bool {
  if day.number == day.plan.first_day and 50 * excess(day.plan, tank) > tank.capacity {
    any problem in problems { is_surplus_of(tank, excess(day.plan, tank), problem) }
  }
}

spec fn is_surplus_of(tank: Tank, liters: Int, problem: Problem) -> Bool {
  problem.trouble is :unexplained(id, found)
    and id == tank.id
    and found == liters
    and problem.minute() == 0
}

// This goes by the readings, since a sketch of the day forgets whose milk a tank opens with.
fn surpluses(day: Day) -> List<Problem> {
  claim every tank in day.plan.plant.tanks { reports_surplus(day, tank, result) }

  if day.number != day.plan.first_day { return [] }
  var found = List<Problem>()
  for done, tank in day.plan.plant.tanks {
    invariant every earlier in day.plan.plant.tanks[..done] { reports_surplus(day, earlier, found) }

    reading = tank.reading else continue
    liters = reading - before_dip(day.plan, tank).milk.liters
    if 100 * liters > trusted_percent * tank.capacity {
      found.push(Problem {
        trouble: :unexplained(tank.id, liters),
        spans: [Span { from: 0, to: 1 }],
      })
    }
  }

  found
}

fn hitches(day: Day) -> List<Problem> {
  claim result.is_empty() == day.shortfalls.is_empty()

  var groups = Map<(Hitch, Int, Int), List<Shortfall>>()
  for short in day.shortfalls {
    groups.get_or_insert((short.hitch, short.job, short.tank), []).push(short)
  }

  groups.map(((hitch, job, tank), group) => Problem {
    trouble: :hitch(hitch, job, tank, group.sum(short => short.liters)),
    spans: spans_of(group.map(short => minute_of(short.minute))),
  })
}

// These are found tank by tank, so that those which begin together are listed in the plant's order.
fn old_or_spoiled_tanks(day: Day) -> List<Problem> {
  claim if result.is_empty() { stays_fresh(day) }

  var found = List<Problem>()
  for position, tank in day.plan.plant.tanks {
    minutes = List.filled_by(day_minutes, minute => Int(minute))
    spans = spans_of(minutes.filter(minute => is_too_old(day, position, minute)))
    if not spans.is_empty() { found.push(Problem { trouble: :too_old(tank.id), spans }) }
    spoiled = spans_of(minutes.filter(minute => has_spoiled_milk(day, position, minute)))
    if not spoiled.is_empty() {
      found.push(Problem { trouble: :spoiled(tank.id), spans: spoiled })
    }
  }

  found
}

// A run is judged whole, so one that passes midnight is listed on both days or on neither.
pub fn old_bottles(day: Day, runs: [Run]) -> List<Problem> {
  day.bookings.filter_map(booking => {
    if old_run(runs, booking.job.id, day.plan.plant) is none { return none }
    span = part_on(day.number, booking.span()) else panic("a day's jobs run during it")
    some(Problem { trouble: :bottled_too_old(booking.job.id), spans: [span] })
  })
}

fn clashes(day: Day) -> List<Problem> {
  var found = List<Problem>()
  for at, second in day.bookings {
    for first in day.bookings[..at] {
      if first.machine.id == second.machine.id
          and first.span().overlap(second.span()) is some(shared)
          and part_on(day.number, shared) is some(span) {
        found.push(Problem { trouble: :clash(first.job.id, second.job.id), spans: [span] })
      }
    }
  }

  found
}
