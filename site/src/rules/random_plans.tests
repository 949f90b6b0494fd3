// Random plants, each with a random day. A seed always gives the same plan.
import random { Rng }
import ./job { Job, Work }
import ./plan { Plan }
import ./plant { Grade, Kind, Machine, Plant, Stock, Tank }

pub fn random_plan(seed: Int) -> Plan {
  var rng = random.new(seed)
  plant = random_plant(edit rng)
  var draft = Draft { rng, plant }
  for _ in 0..draft.rng.below(4) { draft.add_round() }
  for _ in 0..one_of(edit draft.rng, [0, 1, 4, 10]) { draft.add_stray() }

  // Neither a job's id nor its place in the list says when it starts.
  draft.rng.shuffle(edit draft.jobs)
  Plan(plant, draft.jobs)
}

// A day with few problems or none, in a plant that opens clean and has usual limits.
pub fn quiet_plan(seed: Int) -> Plan {
  var rng = random.new(seed)
  var plant = Plant { ..random_plant(edit rng), raw_limit: 24, pasteurized_limit: 12 }
  for edit tank in plant.tanks { tank.stock = none }
  var draft = Draft { rng, plant }
  for _ in 0..=draft.rng.below(3) { draft.add_round() }
  Plan(plant, draft.jobs)
}

// Two to four days, whose jobs crowd around their midnights. Half of the plants have usual limits.
pub fn random_week(seed: Int) -> Plan {
  var rng = random.new(seed)
  var plant = random_plant(edit rng)
  if rng.chance(0.5) { (plant.raw_limit, plant.pasteurized_limit) = (48, 24) }
  days = 2 + rng.below(3)
  var draft = Draft { rng, plant, days }
  for _ in 0..days + draft.rng.below(days) { draft.add_round() }
  for _ in 0..one_of(edit draft.rng, [0, 1, 4, 10]) { draft.add_stray() }
  draft.rng.shuffle(edit draft.jobs)
  Plan(plant, draft.jobs, last_day: days)
}

// Measures most of the tanks of a plan that has a closed day.
pub fn with_random_readings(plan: Plan, seed: Int) -> Plan {
  var rng = random.new(seed), plant = copy plan.plant
  for edit tank in plant.tanks {
    if rng.chance(0.3) { continue }
    left = plan.carry.in_tank(tank.id)
    most = if (left?.wash_minutes_left else 0) > 0 { 0 } else { tank.capacity }
    trusted = tank.capacity / 50
    near =
      (left?.milk.liters else 0) + one_of(edit rng, [-300, -1, 0, 1, 300, trusted, trusted + 1])
    tank.reading = one_of(edit rng, [0, near, near, rng.below(most + 1), most]).clamp(0, most)
  }

  plan.with_plant(plant)
}

fn one_of(edit rng: Rng, choices: [Int]) -> Int { choices[rng.below(choices.size)] }

// Half are round numbers, so that a tank is often exactly full or exactly empty.
fn amount(edit rng: Rng, thousands: Int) -> Int {
  1000 * (1 + rng.below(thousands)) + if rng.chance(0.5) { rng.below(1000) } else { 0 }
}

fn random_plant(edit rng: Rng) -> Plant {
  var tanks = List<Tank>(), machines = List<Machine>()
  for grade in Grade.all {
    for _ in 0..=rng.below(3) { tanks.push(random_tank(edit rng, tanks.size + 1, grade)) }
  }

  for kind in Kind.all {
    for _ in 0..=rng.below(2) {
      machines.push(random_machine(edit rng, machines.size + 1, kind))
    }
  }

  rng.shuffle(edit tanks)
  rng.shuffle(edit machines)
  raw_limit = one_of(edit rng, [0, 12, 24, 30, 36, 48, 72, 240])
  Plant {
    tanks,
    machines,
    raw_limit,
    pasteurized_limit: one_of(edit rng, [0, 2, 6, 12, 24, 48, 72, 240]),
  }
}

fn random_tank(edit rng: Rng, id: Int, grade: Grade) -> Tank {
  capacity = if rng.chance(0.1) { 1000 } else { amount(edit rng, 50) }

  // The dregs lie on either side of the 2% that Fix may drain.
  liters = one_of(edit rng, [0, capacity / 50, capacity / 50 + 1, capacity / 3, capacity])
  stock: Stock? = if rng.chance(0.6) { Stock { liters, age: rng.below(30) } } else { none }
  Tank { id, name: "Tank {id}", grade, capacity, stock }
}

fn random_machine(edit rng: Rng, id: Int, kind: Kind) -> Machine {
  rate = if rng.chance(0.15) { one_of(edit rng, [60, 97, 60_000]) } else { amount(edit rng, 24) }
  Machine {
    id,
    name: "Machine {id}",
    kind,
    rate,
    flush: one_of(edit rng, [0, 0, 1, 100, 333, 900]),
  }
}

type Draft { rng: Rng, plant: Plant, jobs: List<Job> = [], days: Int = 1 }

fn Draft.tank(edit self, grade: Grade) -> Int {
  one_of(edit @rng, @plant.tanks.filter(tank => tank.grade == grade).map(tank => tank.id))
}

fn Draft.machine(edit self, kind: Kind) -> Machine {
  @rng.choice(@plant.machines.filter(machine => machine.kind == kind)) else panic("no machine")
}

// Returns when the job ends. One that would run past the last midnight is moved to end just then.
// In `work`, a delivery's milking time counts from its arrival.
fn Draft.add(edit self, machine: Machine, wanted_start: Int, work: Work) -> Int {
  id = @jobs.size + 1
  var job = Job { id, name: "Job {id}", machine: machine.id, start: 0, work }
  minutes = job.minutes_on(machine)
  start = wanted_start.clamp(0, 1440 * @days - minutes)
  if work is :delivery(liters, silo, milked_at) {
    job.work = :delivery(liters, silo, start + milked_at)
  }

  @jobs.push(Job { ..job, start })
  start + minutes
}

// Follows one tanker's milk to the bottle, much as a scheduler would, and may wash up after it.
fn Draft.add_round(edit self) {
  (silo, tank) = (@tank(:raw), @tank(:pasteurized))
  (bay, pasteurizer, filler) = (@machine(:delivery), @machine(:pasteurizing), @machine(:bottling))
  liters = min(amount(edit @rng, 15), 5 * min(bay.rate, min(pasteurizer.rate, filler.rate)))
  drawn = liters - one_of(edit @rng, [0, 0, 1, 150])
  var free = @add(bay, @round_start(), :delivery(liters, silo, -60 * @rng.below(14)))
  free = @add(pasteurizer, free + @gap(), :pasteurizing(drawn, silo, tank))
  if @rng.chance(0.4) { @add_wash(free + @gap(), silo) }
  free = @add(filler, free + @gap(), :bottling(max(drawn - pasteurizer.flush, 1), tank))
  if @rng.chance(0.4) { @add_wash(free + @gap(), tank) }
}

fn Draft.round_start(edit self) -> Int {
  if @days > 1 and @rng.chance(0.6) { return 1440 * (1 + @rng.below(@days - 1)) - @rng.below(240) }
  @rng.below(1440 * @days - 140) - 100
}

fn Draft.gap(edit self) -> Int { one_of(edit @rng, [-40, -1, 0, 0, 1, 25, 130]) }

fn Draft.add_wash(edit self, start: Int, tank: Int) {
  work: Work = :wash(one_of(edit @rng, [1, 20, 45, 200]), tank, @rng.chance(0.4))
  _ = @add(@machine(:wash), start, work)
}

// Adds a job with no thought for the others, and most often on top of one.
fn Draft.add_stray(edit self) {
  near = @rng.choice(@jobs)?.start else 0
  start = if @rng.chance(0.3) { @rng.below(1440 * @days + 60) } else { near + @gap() }
  (silo, tank) = (@tank(:raw), @tank(:pasteurized))
  machine = @machine(Kind.all[@rng.below(4)])
  liters = if @rng.chance(0.15) {
    1 + @rng.below(200)
  } else {
    min(amount(edit @rng, 30), 24 * machine.rate)
  }

  match machine.kind {
    :delivery =>
      _ = @add(machine, start, :delivery(liters, silo, -60 * one_of(edit @rng, [0, 3, 23, 40])))
    :pasteurizing => _ = @add(machine, start, :pasteurizing(liters, silo, tank))
    :bottling => _ = @add(machine, start, :bottling(liters, tank))
    :wash => @add_wash(start, one_of(edit @rng, [silo, tank]))
  }
}
