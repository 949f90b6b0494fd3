// A tank at one moment. Only the functions here can change what it holds.
import ./calendar { DayNumber, Minute, Time, start_of }
import ./carry { Leftover }
import ./milk { Milk, Origin, Source }
import ./plant { Grade, Liters, Tank, max_hours }

pub type Vessel {
  pub readonly id: Int,
  pub readonly grade: Grade,
  pub readonly capacity: Int,
  pub readonly milk: Milk,
  pub readonly wash_minutes_left: Minute = 0,
  // This counts from the start of the day.
  pub readonly liters_taken_in: Int = 0,
}
  claim @milk.liters <= @capacity
  // Raw milk never enters a pasteurized tank, even as a trace.
  claim not (@grade == :pasteurized and @milk.has_raw)
  // A tank is empty from the start of a wash to its end.
  claim if @wash_minutes_left > 0 { @milk.liters == 0 and @milk.portions.is_empty() }
  claim every method { @is_same_tank(old self) }
  // Only a wash drops a delivery from a tank's list, or makes its milk count as younger.
  claim every method except [start_wash] { @milk.carries(old @milk) }

pub spec fn Vessel.is_same_tank(self, other: Vessel) -> Bool {
  @id == other.id and @grade == other.grade and @capacity == other.capacity
}

pub spec fn opening_share(tank: Tank, source: Source) -> Int {
  if source == :stock(tank.id) { tank.opening_liters() } else { 0 }
}

pub spec fn opens_with(tank: Tank, origin: Origin) -> Bool {
  origin.source == :stock(tank.id)
    and tank.stock is some(stock)
    and origin.milked_at + 60 * stock.age == 0
}

// Returns the tank as day 1 begins.
pub fn Vessel.new(tank: Tank) -> Vessel {
  require tank.opening_liters() <= tank.capacity
  claim result.milk.liters == tank.opening_liters()
  claim result.id == tank.id and result.grade == tank.grade and result.capacity == tank.capacity
  claim every source: Source { result.milk.share(source) == opening_share(tank, source) }
  claim every origin: Origin { result.milk.has(origin) == opens_with(tank, origin) }
  claim if tank.stock is some(stock) { result.age(0) is some(age) and age == 60 * stock.age }

  var held = Milk.empty()
  if tank.stock is some(stock) {
    since = -60 * stock.age
    held = Milk.raw(Origin { source: :stock(tank.id), milked_at: since }, stock.liters)
    if tank.grade == :pasteurized { held.pasteurize(since) }
  }

  Vessel { id: tank.id, grade: tank.grade, capacity: tank.capacity, milk: held }
}

pub fn Vessel.carried(tank: Tank, left: Leftover) -> Vessel {
  require left.milk.liters <= tank.capacity and left.suits(tank.grade)

  Vessel {
    id: tank.id,
    grade: tank.grade,
    capacity: tank.capacity,
    milk: left.milk,
    wash_minutes_left: left.wash_minutes_left,
  }
}

// Returns none if there's nothing to carry over.
pub fn Vessel.leftover(self) -> Leftover? {
  if @is_clean() and not @is_washing() { return none }
  Leftover { tank: @id, milk: @milk, wash_minutes_left: @wash_minutes_left }
}

pub fn Vessel.on_next_day(self) -> Vessel { Vessel { ..self, liters_taken_in: 0 } }

pub fn Vessel.is_washing(self) -> Bool { @wash_minutes_left > 0 }

pub fn Vessel.is_clean(self) -> Bool { @milk.portions.is_empty() }

pub fn Vessel.room(self, is_raw: Bool) -> Int {
  is_shut = @is_washing() or (is_raw and @grade == :pasteurized)
  if is_shut { 0 } else { @capacity - @milk.liters }
}

// In a silo, age runs from the earliest milking, and in a pasteurized tank from the earliest
// pasteurizing.
fn Vessel.aging_since(self) -> Int? {
  match @grade {
    :raw => @milk.oldest()?.milked_at
    :pasteurized => @milk.pasteurized_at
  }
}

// Returns the age of the oldest milk in minutes, or none if the tank is clean.
pub fn Vessel.age(self, minute: Int) -> Int? {
  claim (result is none) == @is_clean()
  claim if result is some(age) {
    match @grade {
      :raw => (every portion in @milk.portions { age >= minute - portion.origin.milked_at })
        and any portion in @milk.portions { age == minute - portion.origin.milked_at }
      :pasteurized => @milk.pasteurized_at is some(first) and age == minute - first
    }
  }

  minute - (try @aging_since())
}

// While a tank carries its earlier milk, the age that it shows grows at least as fast as the clock.
pub proof fn carried_milk_ages(before: Vessel, then: Time, after: Vessel, now: Time) {
  require after.is_same_tank(before), after.milk.carries(before.milk)
  claim if before.age(then) is some(was) { after.age(now) is some(age) and age >= was + now - then }
}

pub fn Vessel.fill(edit self, added: Milk) {
  proved require added.liters <= @room(added.has_raw)
  claim @milk.liters == old @milk.liters + added.liters
  claim @liters_taken_in == old @liters_taken_in + added.liters
  claim every source: Source {
    @milk.share(source) == old @milk.share(source) + added.share(source)
  }

  // Topping up never makes the oldest milk count as younger, whether that was here or is added.
  claim if old @aging_since() is some(before) { @aging_since() is some(now) and now <= before }

  claim if added.liters > 0 and added.oldest() is some(poured) {
    @milk.oldest() is some(oldest) and oldest.milked_at <= poured.milked_at
  }

  claim if added.liters > 0 { @milk.carries(added) }
  claim every origin: Origin {
    @milk.has(origin) == (old @milk.has(origin) or (added.liters > 0 and added.has(origin)))
  }

  claim @wash_minutes_left == old @wash_minutes_left

  if added.liters > 0 { @milk.mix(added) }
  @liters_taken_in += added.liters
}

pub fn Vessel.add_traces(edit self, traces: Milk) {
  require not @is_washing()
  proved require traces.liters == 0 and not traces.has_raw
  claim @milk.liters == old @milk.liters and @milk.carries(traces)
  claim every source: Source {
    @milk.share(source) == old @milk.share(source) + traces.share(source)
  }

  claim every origin: Origin {
    @milk.has(origin) == (old @milk.has(origin) or traces.has(origin))
  }

  claim @wash_minutes_left == old @wash_minutes_left

  @milk.mix(traces)
}

pub fn Vessel.draw(edit self, liters: Int, minute: Int) -> Milk {
  proved require 0 <= liters <= @milk.liters
  claim result.liters == liters and @milk.liters == old @milk.liters - liters
  claim every source: Source {
    @milk.share(source) + result.share(source) == old @milk.share(source)
  }

  // Even emptying a tank leaves a film of its oldest milk.
  claim @aging_since() == old @aging_since()
  claim if liters > 0 { result.carries(old @milk) }
  claim every origin: Origin {
    @milk.has(origin) == old @milk.has(origin)
      and result.has(origin) == (liters > 0 and old @milk.has(origin))
  }

  claim @wash_minutes_left == old @wash_minutes_left

  @milk.draw(liters, minute)
}

// Whether a surplus that's found with this milk, as this day begins, is as old as the oldest of it.
// In a clean tank nothing says how old it is, so it counts as the oldest that a plan takes.
pub spec fn is_dated_by(surplus: Origin, held: Milk, grade: Grade, day: DayNumber) -> Bool {
  if held.portions.is_empty() { return surplus.milked_at == start_of(day) - 60 * max_hours }
  match grade {
    :raw => held.oldest()?.milked_at == surplus.milked_at
    :pasteurized => held.pasteurized_at == surplus.milked_at
  }
}

// Leaves the tank with just the liters that it was measured at as this day began, and returns the
// milk that was missing.
pub fn Vessel.correct_to(edit self, liters: Liters, day: DayNumber) -> Milk {
  proved require liters <= @capacity and (liters == 0 or not @is_washing())
  spec extra = max(liters - old @milk.liters, 0)
  claim @milk.liters == liters and result.liters == max(old @milk.liters - liters, 0)
  claim every source: Source {
    @milk.share(source) + result.share(source)
      == old @milk.share(source) + if source == :surplus(@id, day) { extra } else { 0 }
  }

  claim every origin: Origin {
    is_surplus = origin.source == :surplus(@id, day) and is_dated_by(origin, old @milk, @grade, day)
    @milk.has(origin) == (old @milk.has(origin) or (extra > 0 and is_surplus))
  }

  claim if old @aging_since() is some(since) { @aging_since() == since }
  claim @wash_minutes_left == old @wash_minutes_left

  if liters <= @milk.liters { return @milk.draw(@milk.liters - liters, start_of(day)) }
  since = @aging_since() else (start_of(day) - 60 * max_hours)
  origin = Origin { source: :surplus(@id, day), milked_at: since }
  var surplus = Milk.raw(origin, liters - @milk.liters)
  if @grade == :pasteurized { surplus.pasteurize(since) }
  @milk.mix(surplus)
  Milk.empty()
}

// Returns false if there's milk in the tank.
pub fn Vessel.start_wash(edit self, minutes: Minute) -> Bool {
  claim result == (old @milk.liters == 0)
  claim if result { @is_clean() } else { identical(self, old self) }
  claim if result { @wash_minutes_left == max(old @wash_minutes_left, minutes) }
  claim @milk.liters == old @milk.liters
  claim every source: Source { @milk.share(source) == old @milk.share(source) }

  if @milk.liters > 0 { return false }
  @milk = Milk.empty()
  @wash_minutes_left = max(@wash_minutes_left, minutes)
  true
}

pub fn Vessel.pass_minute(edit self) {
  claim identical(@milk, old @milk)
  claim if old @is_washing() { @wash_minutes_left == old @wash_minutes_left - 1 }

  if @is_washing() { @wash_minutes_left -= 1 }
}
