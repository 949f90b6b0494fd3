// What the closed days have left to the rest of a plan.
import ./calendar { Minute, Time, start_of }
import ./floor { Flush }
import ./ids { are_distinct }
import ./job { Job, Label }
import ./milk { Milk, Origin }
import ./plant { Grade, Plant, Tank, max_hours }
import ./runs { Run }

// What was in a tank that wasn't clean, or was being washed.
pub data Leftover { tank: Int, milk: Milk, wash_minutes_left: Minute = 0 }

pub data Carry {
  tanks: List<Leftover> = [],
  // How far the jobs that were running had got.
  flushes: List<Flush> = [],
  runs: List<Run> = [],
  // The names of those jobs, and of the deliveries in all this milk.
  labels: List<Label> = [],
  // The tanks whose opening stock or surplus is in it, though they may have been removed since.
  stocks: List<Tank> = [],
}

pub fn Carry.in_tank(self, id: Int) -> read Leftover? {
  @tanks.first_where(left => left.tank == id)
}

pub fn Carry.milks(self) -> List<Milk> {
  @tanks.map(left => left.milk) + @runs.map(run => run.milk)
}

pub fn Carry.origins(self) -> List<Origin> {
  Set.of(@milks().flat_map(milk => milk.portions.map(portion => portion.origin))).keys()
}

pub fn Leftover.suits(self, grade: Grade) -> Bool {
  if @wash_minutes_left > 0 { return @milk.portions.is_empty() }
  match grade {
    :raw => @milk.pasteurized_at is none and @milk.age_when_pasteurized == 0
    :pasteurized => not @milk.has_raw
  }
}

// Closing a day always passes this, but a file may have been edited. `now` is the midnight at which
// it was carried over.
pub fn Carry.is_possible(self, plant: Plant, jobs: [Job], now: Time) -> Bool {
  running = jobs.filter(job => job.start < now)
  are_distinct(@tanks.map(left => left.tank))
    and are_distinct(@runs.map(run => run.job))
    and @milks().all(milk => is_possible_milk(milk, now))
    and @runs.all(run => is_possible_run(run, running, now))
    and @flushes.all(flush => is_possible_flush(flush, plant, running))
    and @names_its_milk(jobs, now)
}

fn is_past(time: Int, now: Time) -> Bool { -60 * max_hours <= time <= now }

fn is_age(minutes: Int, now: Time) -> Bool { 0 <= minutes <= now + 60 * max_hours }

fn is_possible_milk(milk: Milk, now: Time) -> Bool {
  are_distinct(milk.portions.map(portion => portion.origin.source))
    and milk.portions.all(portion => is_past(portion.origin.milked_at, now))
    and is_past(milk.pasteurized_at else now, now)
    and is_age(milk.age_when_pasteurized, now)
}

fn is_possible_run(run: Run, running: [Job], now: Time) -> Bool {
  running.any(
    job => job.id == run.job and job.kind() == :bottling and run.milk.liters <= job.liters()
  )
    and not run.milk.has_raw
    and is_age(run.longest_hold, now)
}

fn is_possible_flush(flush: Flush, plant: Plant, running: [Job]) -> Bool {
  job = running.first_where(job => job.id == flush.job) else return false
  plant.machine(job.machine) is some(machine) and flush.liters <= machine.flush
}

// Each source has a name and one milking time, and isn't mistaken for a job that's yet to start or
// for this midnight's surplus.
fn Carry.names_its_milk(self, jobs: [Job], now: Time) -> Bool {
  origins = @origins()
  labeled = Set.of(@labels.map(label => label.job))
  are_distinct(origins.map(origin => origin.source))
    and @labels.all(label => label.start < now)
    and jobs.all(job => labeled.has(job.id) == (job.start < now))
    and origins.all(origin => match origin.source {
      :stock(id) => @stocks.any(tank => tank.id == id)
      :surplus(id, day) => @stocks.any(tank => tank.id == id) and start_of(day) < now
      :delivery(id) =>
        labeled.has(id) and jobs.all(job => job.id != id or job.milked_at() == origin.milked_at)
    })
}
