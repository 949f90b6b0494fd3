// The whole plant at one moment: what it has received, what's in its tanks, and what has left.
import ./milk { Milk, Origin, Source }
import ./plant { Liters, Tank }
import ./vessel { Vessel, opening_share }

pub table Loss | label: Str {
  overflow     | "Silo overflowed"
  shut         | "Silo was being washed"
  flush        | "Start-up flush"
  drained      | "Drained before a wash"
}

pub type Fate = bottled | lost(Loss)

// A way for milk to leave the plant.
pub data Outlet { job: Int, fate: Fate }

// All the milk that has left by one outlet. `longest_hold` is the most minutes that any of it had
// waited since it was pasteurized.
pub data Exit { outlet: Outlet, milk: Milk, first_minute: Int, longest_hold: Int }

// The liters of its flush that a job had lost by midnight.
pub data Flush { job: Int, liters: Liters }

// It covers one day, and counts what the tanks open with as received.
pub type Floor {
  pub readonly received: Milk,
  pub readonly vessels: List<Vessel>,
  pub readonly exits: List<Exit>,
  earlier_flushes: List<Flush>,
}
  // Every liter received is in a tank, bottled or recorded as lost.
  claim @received.liters == liters_in(@vessels) + liters_out(@exits)
  // That also holds for each delivery by itself.
  claim every source: Source {
    @received.share(source) == share_in(@vessels, source) + share_out(@exits, source)
  }
  // A run has one record, so that none of its milk is listed anywhere else.
  claim @exits.all_distinct(exit => exit.outlet)
  claim every vessel in @vessels { @received.lists_all_of(vessel.milk) }
  claim every pub method {
    are_same_tanks(@vessels, old @vessels) and keeps_exits(@exits, old @exits)
  }
  // Only a wash drops a delivery from a tank's list, or makes its milk count as younger.
  claim every pub method except [start_wash] { keeps_milk(@vessels, old @vessels) }
  claim every pub method except [start_wash, pass_minute] { keeps_washes(@vessels, old @vessels) }
  claim every pub method except [send_out] { bottles_nothing(@exits, old @exits) }

pub spec fn are_same_tanks(after: [Vessel], before: [Vessel]) -> Bool {
  after.size == before.size and every i, vessel in before { after[i].is_same_tank(vessel) }
}

pub spec fn keeps_milk(after: [Vessel], before: [Vessel]) -> Bool {
  after.size == before.size and every i, vessel in before { after[i].milk.carries(vessel.milk) }
}

pub spec fn keeps_washes(after: [Vessel], before: [Vessel]) -> Bool {
  after.size == before.size
    and every i, vessel in before { after[i].is_washing() == vessel.is_washing() }
}

// Nothing is ever dropped from a run's list, and its ages never fall.
pub spec fn keeps_exits(after: [Exit], before: [Exit]) -> Bool {
  after.size >= before.size and every i, exit in before {
    after[i].outlet == exit.outlet
      and after[i].milk.carries(exit.milk)
      and after[i].longest_hold >= exit.longest_hold
  }
}

// Whether this outlet's record carries all of `milk`'s deliveries and ages.
pub spec fn records(exits: [Exit], outlet: Outlet, milk: Milk) -> Bool {
  any exit in exits { exit.outlet == outlet and exit.milk.carries(milk) }
}

spec fn liters_by(exits: [Exit], outlet: Outlet) -> Int {
  exits.sum(exit => if exit.outlet == outlet { exit.milk.liters } else { 0 })
}

pub spec fn has_bottled(job: Int, after: [Exit], before: [Exit]) -> Bool {
  run = Outlet { job, fate: :bottled }
  liters_by(after, run) != liters_by(before, run)
}

pub spec fn bottles_nothing(after: [Exit], before: [Exit]) -> Bool {
  every job: Int { not has_bottled(job, after, before) }
}

pub spec fn liters_in(vessels: [Vessel]) -> Int { vessels.sum(vessel => vessel.milk.liters) }

pub spec fn liters_out(exits: [Exit]) -> Int { exits.sum(exit => exit.milk.liters) }

pub spec fn share_in(vessels: [Vessel], source: Source) -> Int {
  vessels.sum(vessel => vessel.milk.share(source))
}

spec fn share_out(exits: [Exit], source: Source) -> Int {
  exits.sum(exit => exit.milk.share(source))
}

pub spec fn share_bottled(exits: [Exit], source: Source) -> Int {
  exits.sum(exit => if exit.outlet.fate == :bottled { exit.milk.share(source) } else { 0 })
}

pub spec fn stocked_from(tanks: [Tank], source: Source) -> Int {
  tanks.sum(tank => opening_share(tank, source))
}

pub spec fn are_built_from(vessels: [Vessel], tanks: [Tank]) -> Bool {
  vessels.size == tanks.size and every i, tank in tanks {
    vessels[i].id == tank.id
      and vessels[i].grade == tank.grade
      and vessels[i].capacity == tank.capacity
  }
}

// The methods below name a tank by its position in `vessels`.
pub fn Floor.new(vessels: [Vessel], flushes: [Flush] = []) -> Floor {
  claim identical(result.vessels, vessels) and result.exits.is_empty()
  claim every origin: Origin {
    if result.received.has(origin) {
      any vessel in vessels { vessel.milk.has(origin) }
    }
  }

  var floor = Floor { received: Milk.empty(), vessels: [], exits: [], earlier_flushes: flushes }
  for vessel in vessels { floor.install(vessel) }
  floor
}

fn Floor.install(edit self, vessel: Vessel) {
  claim identical(@vessels, old @vessels + [vessel])
  claim every origin: Origin {
    @received.has(origin) == (old @received.has(origin) or vessel.milk.has(origin))
  }

  claim @received.liters == old @received.liters + vessel.milk.liters
  claim every source: Source {
    @received.share(source) == old @received.share(source) + vessel.milk.share(source)
  }

  @received.mix(vessel.milk)
  @vessels.push(vessel)
}

fn record(edit exits: List<Exit>, outlet: Outlet, milk: Milk, minute: Int) {
  claim liters_out(exits) == liters_out(old exits) + milk.liters
  claim every source: Source {
    share_out(exits, source) == share_out(old exits, source) + milk.share(source)
  }

  claim if (old exits).all_distinct(exit => exit.outlet) { exits.all_distinct(exit => exit.outlet) }
  claim keeps_exits(exits, old exits) and if milk.liters > 0 { records(exits, outlet, milk) }
  claim every way: Outlet {
    liters_by(exits, way) == liters_by(old exits, way) + if way == outlet { milk.liters } else { 0 }
  }

  if milk.liters == 0 { return }
  hold = minute - (milk.pasteurized_at else minute)
  match exits.find_where(exit => exit.outlet == outlet) {
    some(at) => {
      exits[at].milk.mix(milk)
      exits[at].longest_hold = max(exits[at].longest_hold, hold)
    }
    none => exits.push(Exit { outlet, milk, first_minute: minute, longest_hold: hold })
  }
}

// A tanker unloads whether or not there's room. Returns the liters that fit, and records the rest
// as lost.
pub fn Floor.unload(
  edit self,
  job: Int,
  milked_at: Int,
  silo: Size,
  liters: Size,
  minute: Int,
) -> Int {
  spec tanker = Origin { source: :delivery(job), milked_at }
  claim @received.liters == old @received.liters + liters
  claim every origin: Origin {
    @received.has(origin) == (old @received.has(origin) or origin == tanker)
  }

  claim every source: Source {
    @received.share(source)
      == old @received.share(source) + if source == :delivery(job) { liters } else { 0 }
  }

  claim result == min(liters, old @vessels[silo].room(true))
  claim @vessels[silo].milk.liters == old @vessels[silo].milk.liters + result
  claim if old @vessels[silo].grade == :pasteurized { result == 0 }
  claim every origin: Origin {
    @vessels[silo].milk.has(origin)
      == (old @vessels[silo].milk.has(origin) or (result > 0 and origin == tanker))
  }

  claim every i, vessel in old @vessels { i == silo or identical(@vessels[i], vessel) }

  var load = Milk.raw(Origin { source: :delivery(job), milked_at }, liters)
  @received.mix(load)
  fits = min(liters, @vessels[silo].room(true))
  loss = if @vessels[silo].is_washing() { Loss.shut } else { Loss.overflow }
  @vessels[silo].fill(load.draw(fits, minute))
  record(edit @exits, Outlet { job, fate: :lost(loss) }, load, minute)
  fits
}

// Moves as much of `wanted` as the silo has and the tank has room for, and returns that.
pub fn Floor.pasteurize(edit self, silo: Size, tank: Size, wanted: Size, minute: Int) -> Int {
  claim identical(@received, old @received) and identical(@exits, old @exits)
  claim result == min(wanted, min(old @vessels[silo].milk.liters, old @vessels[tank].room(false)))

  claim if silo != tank {
    @vessels[silo].milk.liters == old @vessels[silo].milk.liters - result
      and @vessels[tank].milk.liters == old @vessels[tank].milk.liters + result
  }

  // A single liter brings the silo's whole list with it, traces and all.
  claim every origin: Origin {
    @vessels[tank].milk.has(origin)
      == (old @vessels[tank].milk.has(origin)
        or (result > 0 and old @vessels[silo].milk.has(origin)))
  }

  claim every origin: Origin {
    if result > 0 and old @vessels[silo].milk.has(origin) {
      @vessels[tank].milk.age_when_pasteurized >= minute - origin.milked_at
        and @vessels[tank].milk.pasteurized_at is some(first)
        and first <= minute
    }
  }

  claim every i, vessel in old @vessels { i == silo or i == tank or identical(@vessels[i], vessel) }

  liters = min(wanted, min(@vessels[silo].milk.liters, @vessels[tank].room(false)))
  var batch = @vessels[silo].draw(liters, minute)
  batch.pasteurize(minute)
  @vessels[tank].fill(batch)
  liters
}

// Sends as much of `wanted` as the tank has out of the plant, and returns that.
pub fn Floor.send_out(edit self, tank: Size, outlet: Outlet, wanted: Size, minute: Int) -> Int {
  claim identical(@received, old @received)
  claim result == min(wanted, old @vessels[tank].milk.liters)
  claim every way: Outlet {
    liters_by(@exits, way) == liters_by(old @exits, way) + if way == outlet { result } else { 0 }
  }

  // A single liter brings the tank's whole list with it, traces and all.
  claim if result > 0 { records(@exits, outlet, old @vessels[tank].milk) }
  claim every i, vessel in old @vessels { i == tank or identical(@vessels[i], vessel) }

  liters = min(wanted, @vessels[tank].milk.liters)
  drawn = @vessels[tank].draw(liters, minute)
  record(edit @exits, outlet, drawn, minute)
  liters
}

// Gives a tank a trace of all that's in the silo that is feeding it.
pub fn Floor.pasteurize_traces(edit self, silo: Size, tank: Size, minute: Int) {
  claim identical(@received, old @received) and identical(@exits, old @exits)
  claim @vessels[tank].milk.lists_all_of(old @vessels[silo].milk)
  claim every origin: Origin {
    if old @vessels[silo].milk.has(origin) {
      @vessels[tank].milk.age_when_pasteurized >= minute - origin.milked_at
    }
  }

  claim every i, vessel in old @vessels { i == tank or identical(@vessels[i], vessel) }

  var traces = @vessels[silo].milk.traces()
  traces.pasteurize(minute)
  @vessels[tank].add_traces(traces)
}

// Gives a run a trace of all that's in the tank that it is bottling.
pub fn Floor.bottle_traces(edit self, tank: Size, job: Int) {
  require not @vessels[tank].is_washing()
  claim identical(@received, old @received) and identical(@vessels, old @vessels)
  claim records(@exits, Outlet { job, fate: :bottled }, @vessels[tank].milk)

  outlet = Outlet { job, fate: :bottled }
  at = @exits.find_where(exit => exit.outlet == outlet) else panic("this run has bottled nothing")
  @exits[at].milk.mix(@vessels[tank].milk.traces())
}

// Returns false if there's milk in the tank.
pub fn Floor.start_wash(edit self, tank: Size, minutes: Int) -> Bool {
  claim identical(@received, old @received) and identical(@exits, old @exits)
  claim result == (old @vessels[tank].milk.liters == 0)
  claim if result and minutes > 0 { @vessels[tank].is_washing() }
  claim every i, vessel in old @vessels {
    if result and i == tank { @vessels[i].is_clean() } else { identical(@vessels[i], vessel) }
  }

  @vessels[tank].start_wash(minutes)
}

pub fn Floor.pass_minute(edit self) {
  claim identical(@received, old @received) and identical(@exits, old @exits)
  claim every i, vessel in old @vessels {
    if not vessel.is_washing() { identical(@vessels[i], vessel) }
  }

  claim every i, vessel in old @vessels {
    if vessel.is_washing() {
      @vessels[i].wash_minutes_left == vessel.wash_minutes_left - 1
    }
  }

  for edit vessel in @vessels { vessel.pass_minute() }
}

pub fn Floor.position(self, id: Int) -> Size {
  claim result < @vessels.size and @vessels[result].id == id

  @vessels.find_where(vessel => vessel.id == id) else panic("no tank has this id")
}

pub fn Floor.exit(self, outlet: Outlet) -> read Exit? {
  claim every exit in @exits {
    if exit.outlet == outlet { result == exit }
  }

  @exits.first_where(exit => exit.outlet == outlet)
}

pub fn Floor.liters_through(self, outlet: Outlet) -> Int { @exit(outlet)?.milk.liters else 0 }

// A job that runs past midnight has one flush, which may fall on both days.
pub fn Floor.liters_flushed(self, job: Int) -> Int {
  earlier = @earlier_flushes.first_where(flush => flush.job == job)?.liters else 0
  earlier + @liters_through(Outlet { job, fate: :lost(:flush) })
}

// Where one source's liters have gone.
pub data Account { received: Int, in_tanks: Int, bottled: Int, lost: Int }

pub spec fn Account.adds_up_to(self, liters: Int) -> Bool {
  @received == liters and @in_tanks + @bottled + @lost == liters
}

pub fn liters_from(vessels: [Vessel], source: Source) -> Int {
  claim result == share_in(vessels, source)

  vessels.sum(vessel => vessel.milk.liters_from(source))
}

pub fn Floor.lost_from(self, source: Source) -> Int {
  claim @received.share(source)
    == share_in(@vessels, source) + share_bottled(@exits, source) + result

  @exits.sum(exit => if exit.outlet.fate is :lost(_) { exit.milk.liters_from(source) } else { 0 })
}
