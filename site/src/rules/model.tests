// A slow, plain model of a plan, written from README.md. It reads a plan's fields, and calls none
// of the code that it checks. Its tanks and jobs run straight through midnight, which only starts
// new tallies.
import ./floor { Fate, Outlet }
import ./job { Job }
import ./milk { Source }
import ./minute { Hitch }
import ./plan { Plan }
import ./plant { Kind, Machine, Plant, Tank }
import ./problems { Trouble }

// Milk, with each source's exact share of it. A share of nothing is a trace. `raw_age` is the
// greatest age at which any of it was pasteurized in the plan.
pub data Blend {
  liters: Int = 0,
  shares: Map<Source, F64> = Map(),
  milked_at: Int? = none,
  pasteurized_at: Int? = none,
  raw_age: Int? = none,
  // How far whole liters could have moved a share, if each draw rounds it by less than a liter.
  rounding: F64 = 0.0,
}

fn least(a: Int?, b: Int?) -> Int? {
  if a is some(x) { min(x, b else x) } else { b }
}

fn greatest(a: Int?, b: Int?) -> Int? {
  if a is some(x) { max(x, b else x) } else { b }
}

fn Blend.add(edit self, other: Blend) {
  if other.liters == 0 { return }
  @liters += other.liters
  @rounding += other.rounding
  for source, share in other.shares { @shares.get_or_insert(source, 0.0) += share }
  @touch(other)
}

fn Blend.touch(edit self, other: Blend) {
  for source, _ in other.shares { _ = @shares.get_or_insert(source, 0.0) }
  @milked_at = least(@milked_at, other.milked_at)
  @pasteurized_at = least(@pasteurized_at, other.pasteurized_at)
  @raw_age = greatest(@raw_age, other.raw_age)
}

fn Blend.remove(edit self, liters: Int) -> Blend {
  if liters == 0 { return Blend {} }
  fraction = F64(liters) / F64(@liters)
  rounded = if liters < @liters and @shares.size > 1 { 1.0 } else { 0.0 }
  var part = Blend { ..self, liters, rounding: @rounding * fraction + rounded }
  for source, edit share in part.shares {
    share *= fraction
    @shares.get_or_insert(source, 0.0) -= share
  }

  @liters -= liters
  @rounding = @rounding * (1.0 - fraction) + rounded
  part
}

fn Blend.pasteurized(self, now: Int) -> Blend {
  Blend { ..self, pasteurized_at: now, raw_age: @milked_at.map(minute => now - minute) }
}

fn milk_from(source: Source, liters: Int) -> Blend {
  Blend { liters, shares: Map.of([source], only => (only, F64(liters))) }
}

// The liters that have been in a tank while it had some problem, those that haven't yet, and the
// worst age.
pub data Toll { minutes: List<Int> = [], liters: Int = 0, uncounted: Int = 0, worst_age: Int = 0 }

// `bad_age` is none unless the tank has the problem in this minute.
fn Toll.note(edit self, now: Int, bad_age: Int?, liters_left: Int) {
  if bad_age is some(age) {
    @minutes.push(now % 1440)
    @liters += replace(edit @uncounted, 0)
    @worst_age = max(@worst_age, age)
  }

  @uncounted = min(@uncounted, liters_left)
}

pub data ModelTank {
  tank: Tank,
  milk: Blend = Blend {},
  shut_until: Int = 0,
  // Whether it has held any milk during this minute.
  is_wet: Bool = false,
  too_old: Toll = Toll {},
  spoiled: Toll = Toll {},
  // What a dip found beyond the carried milk, and at which midnight.
  surplus: Int = 0,
  dipped_at: Int = 0,
}

fn opening(tank: Tank) -> ModelTank {
  stock = tank.stock else return ModelTank { tank }
  var milk = milk_from(:stock(tank.id), stock.liters)
  match tank.grade {
    :raw => milk.milked_at = -60 * stock.age
    :pasteurized => milk.pasteurized_at = -60 * stock.age
  }

  ModelTank { tank, milk }
}

fn ModelTank.room(self, now: Int) -> Int {
  if now < @shut_until { 0 } else { @tank.capacity - @milk.liters }
}

fn ModelTank.pour(edit self, milk: Blend) {
  @milk.add(milk)
  @too_old.uncounted += milk.liters
  @spoiled.uncounted += milk.liters
  if @milk.liters > 0 { @is_wet = true }
}

pub fn ModelTank.age(self, now: Int) -> Int? {
  since = if @tank.grade == :raw { @milk.milked_at } else { @milk.pasteurized_at }
  since.map(minute => now - minute)
}

pub data ModelExit { first_minute: Int, milk: Blend = Blend {}, longest_hold: Int = 0 }

fn ModelExit.add(edit self, milk: Blend, now: Int) {
  @milk.add(milk)
  if milk.pasteurized_at is some(minute) { @longest_hold = max(@longest_hold, now - minute) }
}

// `owed` is what's left of this minute's liters, and `minutes` has those of the present day.
pub data Task {
  job: Job,
  machine: Machine,
  asked: Int = 0,
  owed: Int = 0,
  flushed: Int = 0,
  last_pumped: Int? = none,
  minutes: List<Int> = [],
}

data Tally { liters: Int = 0, minutes: List<Int> = [] }

pub data Model {
  plant: Plant,
  tanks: List<ModelTank>,
  tasks: List<Task>,
  exits: Map<Outlet, ModelExit> = Map(),
  // Each job's bottled milk, on all days.
  runs: Map<Int, ModelExit> = Map(),
  // By job and tank.
  hitches: Map<(Hitch, Int, Int), Tally> = Map(),
}

pub fn Model.new(plan: Plan) -> Model {
  var tasks = List<Task>()
  for job in plan.jobs.sorted_by(job => job.start) {
    for machine in plan.plant.machines {
      if machine.id == job.machine { tasks.push(Task { job, machine }) }
    }
  }

  Model { plant: plan.plant, tanks: plan.plant.tanks.map(opening), tasks }
}

pub fn Model.at(self, tank: Int) -> Size {
  @tanks.find_where(held => held.tank.id == tank) else panic("no such tank")
}

// Corrects the tanks to this plan's readings, as its first day begins, and returns the milk that
// each was missing.
pub fn Model.dip(edit self, plan: Plan) -> Map<Int, Blend> {
  var missing = Map<Int, Blend>()
  for tank in plan.plant.tanks {
    reading = tank.reading else continue
    edit held = @tanks[@at(tank.id)]
    if reading < held.milk.liters {
      missing[tank.id] = held.milk.remove(held.milk.liters - reading)
    }

    var surplus = milk_from(:surplus(tank.id, plan.first_day), reading - held.milk.liters)
    if held.milk.shares.is_empty() {
      long_ago = 1440 * (plan.first_day - 1) - 240 * 60
      match tank.grade {
        :raw => surplus.milked_at = long_ago
        :pasteurized => surplus.pasteurized_at = long_ago
      }
    }

    held.milk.add(surplus)
    (held.surplus, held.dipped_at) = (surplus.liters, 1440 * (plan.first_day - 1))
  }

  missing
}

fn Model.start_tallies(edit self, now: Int) {
  @exits = Map()
  @hitches = Map()
  for edit task in @tasks { task.minutes = [] }
  for edit held in @tanks {
    held.too_old = Toll { uncounted: held.milk.liters }
    held.spoiled = Toll { uncounted: held.milk.liters }
    if held.dipped_at != now { held.surplus = 0 }
  }
}

pub fn Model.play(edit self, now: Int) {
  if now % 1440 == 0 { @start_tallies(now) }
  for edit held in @tanks { held.is_wet = held.milk.liters > 0 }
  var tasks = replace(edit @tasks, [])
  for edit task in tasks {
    if now >= task.job.start { task.ask(now) }
  }

  for kind in [Kind.wash, :bottling, :pasteurizing, :delivery, :pasteurizing, :bottling] {
    for edit task in tasks {
      if task.machine.kind == kind and (task.owed > 0 or now == task.job.start) {
        @work(edit task, now)
      }
    }
  }

  for kind in [Kind.pasteurizing, :bottling] {
    for task in tasks {
      if task.machine.kind == kind and task.last_pumped == now { @touch_downstream(task.job, now) }
    }
  }

  for task in tasks { @note_short_run(task, now) }
  @tasks = tasks
  @note_old_tanks(now)
}

// A job asks for the whole liters that its machine could have moved by the end of this minute.
fn Task.ask(edit self, now: Int) {
  liters = match @job.work {
    :delivery(all, _, _) | :pasteurizing(all, _, _) | :bottling(all, _) => all
    :wash(minutes, _, _) => {
      if now < @job.start + minutes { @minutes.push(now % 1440) }
      return
    }
  }

  if @asked < liters { @minutes.push(now % 1440) }
  @owed = min((now + 1 - @job.start) * @machine.rate / 60, liters) - @asked
  @asked += @owed
}

fn Model.work(edit self, edit task: Task, now: Int) {
  id = task.job.id
  match task.job.work {
    :delivery(_, silo, milked_at) => {
      var load = milk_from(:delivery(id), replace(edit task.owed, 0))
      load.milked_at = milked_at
      into = @at(silo)
      @tanks[into].pour(load.remove(min(load.liters, @tanks[into].room(now))))
      is_shut = now < @tanks[into].shut_until
      @note(if is_shut { :shut_out } else { :overflow }, id, silo, load.liters, now)
      @leave(id, :lost(if is_shut { :shut } else { :overflow }), load, now)
    }
    :pasteurizing(_, silo, tank) => {
      into = @at(tank)
      batch = @pump(edit task, @at(silo), @tanks[into].room(now), now)
      @tanks[into].pour(batch.pasteurized(now))
    }
    :bottling(liters, tank) => @leave(id, :bottled, @pump(edit task, @at(tank), liters, now), now)
    :wash(minutes, tank, drains) => {
      at = @at(tank)
      if @tanks[at].milk.liters > 0 and not drains {
        @note(:wash_refused, id, tank, @tanks[at].milk.liters, now)
        return
      }

      if @tanks[at].milk.liters > @tanks[at].tank.capacity / 50 {
        @note(:poured_away, id, tank, @tanks[at].milk.liters, now)
      }

      @tanks[at].is_wet = false
      @leave(id, :lost(:drained), replace(edit @tanks[at].milk, Blend {}), now)
      @tanks[at].shut_until = max(@tanks[at].shut_until, now + minutes)
    }
  }
}

// Finishes a run's flush, and returns the milk that comes after it.
fn Model.pump(edit self, edit task: Task, from: Size, room: Int, now: Int) -> Blend {
  flush = min(min(task.owed, task.machine.flush - task.flushed), @tanks[from].milk.liters)
  @leave(task.job.id, :lost(:flush), @tanks[from].milk.remove(flush), now)
  task.flushed += flush
  good = min(min(task.owed - flush, room), @tanks[from].milk.liters)
  task.owed -= flush + good
  if good > 0 { task.last_pumped = now }
  @tanks[from].milk.remove(good)
}

// Whatever is in a tank during a minute touches all that's pumped from it then.
fn Model.touch_downstream(edit self, job: Job, now: Int) {
  match job.work {
    :pasteurizing(_, silo, tank) => {
      batch = @tanks[@at(silo)].milk.pasteurized(now)
      @tanks[@at(tank)].milk.touch(batch)
    }
    :bottling(_, tank) => {
      from = @at(tank)
      edit run =
        @exits.get(Outlet { job: job.id, fate: :bottled }) else panic("nothing was bottled")
      run.milk.touch(@tanks[from].milk)
      edit whole = @runs.get(job.id) else panic("nothing was bottled")
      whole.milk.touch(@tanks[from].milk)
    }
    else => panic("only a run pumps")
  }
}

fn Model.leave(edit self, job: Int, fate: Fate, milk: Blend, now: Int) {
  if milk.liters == 0 { return }
  @exits.get_or_insert(Outlet { job, fate }, ModelExit { first_minute: now }).add(milk, now)
  if fate == :bottled {
    @runs.get_or_insert(job, ModelExit { first_minute: now }).add(milk, now)
  }
}

fn Model.note(edit self, hitch: Hitch, job: Int, tank: Int, liters: Int, now: Int) {
  if liters == 0 { return }
  edit tally = @hitches.get_or_insert((hitch, job, tank), Tally {})
  tally.liters += liters
  tally.minutes.push(now % 1440)
}

fn Model.note_short_run(edit self, task: Task, now: Int) {
  match task.job.work {
    :pasteurizing(_, silo, tank) if @tanks[@at(silo)].milk.liters > 0 =>
      @note(:held_back, task.job.id, tank, task.owed, now)
    :pasteurizing(_, from, _) | :bottling(_, from) => @note(:dry, task.job.id, from, task.owed, now)
    else => {}
  }
}

fn Model.note_old_tanks(edit self, now: Int) {
  for edit held in @tanks {
    hours = if held.tank.grade == :raw { @plant.raw_limit } else { @plant.pasteurized_limit }
    is_old = held.is_wet and (held.age(now) else panic("milk has an age")) / 60 >= hours
    held.too_old.note(now, if is_old { held.age(now) } else { none }, held.milk.liters)
    is_spoiled = held.is_wet and held.milk.raw_age is some(age) and age / 60 >= @plant.raw_limit
    held.spoiled.note(now, if is_spoiled { held.milk.raw_age } else { none }, held.milk.liters)
  }
}

// Returns the model at the end of each day, but with every run whole.
pub fn played_days(plan: Plan) -> List<Model> {
  var model = Model(plan), days = List<Model>()
  for now in 0..1440 * plan.last_day {
    model.play(now)
    if now % 1440 == 1439 { days.push(model) }
  }

  days.map(day => Model { ..day, runs: model.runs })
}

pub fn played(plan: Plan) -> Model { played_days(plan)[0] }

// Returns each problem of a day that has been played, with all of its minutes.
pub fn Model.problems(self) -> Map<Trouble, List<Int>> {
  var found = Map<Trouble, List<Int>>()
  for (hitch, job, tank), tally in @hitches {
    found[:hitch(hitch, job, tank, tally.liters)] = tally.minutes
  }

  for held in @tanks {
    if not held.too_old.minutes.is_empty() { found[:too_old(held.tank.id)] = held.too_old.minutes }
    if not held.spoiled.minutes.is_empty() { found[:spoiled(held.tank.id)] = held.spoiled.minutes }
    if held.surplus > held.tank.capacity / 50 {
      found[:unexplained(held.tank.id, held.surplus)] = [0]
    }
  }

  for at, task in @tasks {
    if not task.minutes.is_empty() and @runs.get(task.job.id) is some(run) {
      was_old = (run.milk.raw_age else 0) / 60 >= @plant.raw_limit
      if was_old or run.longest_hold / 60 >= @plant.pasteurized_limit {
        found[:bottled_too_old(task.job.id)] = task.minutes
      }
    }

    for earlier in @tasks[..at] {
      if earlier.job.machine != task.job.machine { continue }
      shared = earlier.minutes.filter(minute => task.minutes.has(minute))
      if not shared.is_empty() { found[:clash(earlier.job.id, task.job.id)] = shared }
    }
  }

  found
}
