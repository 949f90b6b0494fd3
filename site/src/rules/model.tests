// A slow, plain model of a day, written from README.md. It reads a plan's fields, and calls none of
// the code that it checks.
import ./floor { Fate, Outlet }
import ./job { Job }
import ./milk { Source }
import ./plan { Plan }
import ./plant { Kind, Machine, Tank }

// Milk, with each source's exact share of it. A share of nothing is a trace. `raw_age` is the
// greatest age at which any of it was pasteurized today.
pub data Blend {
  liters: Int = 0,
  shares: Map<Source, F64> = Map(),
  milked_at: Int? = none,
  pasteurized_at: Int? = none,
  raw_age: Int? = none,
  // How far whole liters could have moved a share, if each draw rounds it by less than a liter.
  rounding: F64 = 0.0,
}

fn least(a: Int?, b: Int?) -> Int? { if a is some(x) { min(x, b else x) } else { b } }

fn greatest(a: Int?, b: Int?) -> Int? { if a is some(x) { max(x, b else x) } else { b } }

fn Blend.add(edit self, other: Blend) {
  if other.liters == 0 { return }
  @liters += other.liters
  @rounding += other.rounding
  for source, share in other.shares { @shares.get_or_insert(source, 0.0) += share }
  @milked_at = least(@milked_at, other.milked_at)
  @pasteurized_at = least(@pasteurized_at, other.pasteurized_at)
  @raw_age = greatest(@raw_age, other.raw_age)
}

fn Blend.remove(edit self, liters: Int) -> Blend {
  if liters == 0 { return Blend {} }
  fraction = F64(liters) / F64(@liters)
  rounded = if liters < @liters and @shares.size > 1 { 1.0 } else { 0.0 }
  var part = Blend { ..self, liters, rounding: @rounding * fraction + rounded }
  for source, edit share in part.shares {
    share *= fraction
    @shares.get_or_insert(source, 0.0) -= share
  }

  @liters -= liters
  @rounding = @rounding * (1.0 - fraction) + rounded
  part
}

fn milk_from(source: Source, liters: Int) -> Blend {
  Blend { liters, shares: Map.of([source], only => (only, F64(liters))) }
}

pub data ModelTank { tank: Tank, milk: Blend = Blend {}, shut_until: Int = 0 }

fn opening(tank: Tank) -> ModelTank {
  stock = tank.stock else return ModelTank { tank }
  var milk = milk_from(:stock(tank.id), stock.liters)
  match tank.grade {
    :raw => milk.milked_at = -60 * stock.age
    :pasteurized => milk.pasteurized_at = -60 * stock.age
  }

  ModelTank { tank, milk }
}

fn ModelTank.room(self, now: Int) -> Int {
  if now < @shut_until { 0 } else { @tank.capacity - @milk.liters }
}

pub fn ModelTank.age(self, now: Int) -> Int? {
  since = if @tank.grade == :raw { @milk.milked_at } else { @milk.pasteurized_at }
  since.map(minute => now - minute)
}

pub data ModelExit { first_minute: Int, milk: Blend = Blend {}, longest_hold: Int = 0 }

// `owed` is what's left of this minute's liters.
data Task { job: Job, machine: Machine, asked: Int = 0, owed: Int = 0, flushed: Int = 0 }

pub data Model {
  tanks: List<ModelTank>,
  tasks: List<Task>,
  exits: Map<Outlet, ModelExit> = Map(),
}

pub fn Model.new(plan: Plan) -> Model {
  var tasks = List<Task>()
  for job in plan.jobs.sorted_by(job => job.start) {
    for machine in plan.plant.machines {
      if machine.id == job.machine { tasks.push(Task { job, machine }) }
    }
  }

  Model { tanks: plan.plant.tanks.map(opening), tasks }
}

fn Model.at(self, tank: Int) -> Size {
  @tanks.find_where(held => held.tank.id == tank) else panic("no such tank")
}

pub fn Model.play(edit self, now: Int) {
  var tasks = replace(edit @tasks, [])
  for edit task in tasks {
    if now >= task.job.start { task.ask(now) }
  }

  for kind in [Kind.wash, :bottling, :pasteurizing, :delivery, :pasteurizing, :bottling] {
    for edit task in tasks {
      if task.machine.kind == kind and (task.owed > 0 or now == task.job.start) { @work(edit task, now) }
    }
  }

  @tasks = tasks
}

// A job asks for the whole liters that its machine could have moved by the end of this minute.
fn Task.ask(edit self, now: Int) {
  liters = match @job.work {
    :delivery(all, _, _) | :pasteurizing(all, _, _) | :bottling(all, _) => all
    :wash(_, _, _) => return
  }

  @owed = min((now + 1 - @job.start) * @machine.rate / 60, liters) - @asked
  @asked += @owed
}

fn Model.work(edit self, edit task: Task, now: Int) {
  id = task.job.id
  match task.job.work {
    :delivery(_, silo, age) => {
      var load = milk_from(:delivery(id), replace(edit task.owed, 0))
      load.milked_at = task.job.start - 60 * age
      into = @at(silo)
      @tanks[into].milk.add(load.remove(min(load.liters, @tanks[into].room(now))))
      @leave(id, :lost(if now < @tanks[into].shut_until { :shut } else { :overflow }), load, now)
    }
    :pasteurizing(_, silo, tank) => {
      into = @at(tank)
      var batch = @pump(edit task, @at(silo), @tanks[into].room(now), now)
      (batch.pasteurized_at, batch.raw_age) = (now, batch.milked_at.map(minute => now - minute))
      @tanks[into].milk.add(batch)
    }
    :bottling(liters, tank) => @leave(id, :bottled, @pump(edit task, @at(tank), liters, now), now)
    :wash(minutes, tank, drains) => {
      at = @at(tank)
      if @tanks[at].milk.liters > 0 and not drains { return }
      @leave(id, :lost(:drained), replace(edit @tanks[at].milk, Blend {}), now)
      @tanks[at].shut_until = max(@tanks[at].shut_until, now + minutes)
    }
  }
}

// Finishes a run's flush, and returns the milk that comes after it.
fn Model.pump(edit self, edit task: Task, from: Size, room: Int, now: Int) -> Blend {
  flush = min(min(task.owed, task.machine.flush - task.flushed), @tanks[from].milk.liters)
  @leave(task.job.id, :lost(:flush), @tanks[from].milk.remove(flush), now)
  task.flushed += flush
  good = min(min(task.owed - flush, room), @tanks[from].milk.liters)
  task.owed -= flush + good
  @tanks[from].milk.remove(good)
}

fn Model.leave(edit self, job: Int, fate: Fate, milk: Blend, now: Int) {
  if milk.liters == 0 { return }
  edit exit = @exits.get_or_insert(Outlet { job, fate }, ModelExit { first_minute: now })
  exit.milk.add(milk)
  if milk.pasteurized_at is some(minute) { exit.longest_hold = max(exit.longest_hold, now - minute) }
}
