// The plant's equipment, and its limits on the age of milk.
import json { Json }
import ./names { are_told_apart, max_name_bytes, numbered }

pub const max_liters = 1_000_000
pub const max_hours = 240
const dregs_percent = 2

pub type Name = Text where not it.is_blank() and it.size <= max_name_bytes, "Give it a short name."
pub type Liters = Int where 0 <= it <= max_liters, "Enter from 0 to 1,000,000 liters."
pub type Hours = Int where 0 <= it <= max_hours, "Enter from 0 to 240 hours."

// The day is worked out a minute at a time, so a tank has to hold a minute's flow.
pub type Capacity = Int where 1000 <= it <= max_liters, "Enter from 1,000 to 1,000,000 liters."
pub type Rate = Int where 60 <= it <= 60_000, "Enter from 60 to 60,000 liters an hour."

pub table Grade | noun: Str {
  raw           | "Silo"
  pasteurized   | "Tank"
}

// Each kind of job has its own kind of machine.
pub table Kind | label: Str         | machine: Str {
  delivery     | "Delivery"         | "Bay"
  pasteurizing | "Pasteurizing run" | "Pasteurizer"
  bottling     | "Bottling run"     | "Filler"
  wash         | "Wash"             | "Wash line"
}

// What a tank holds as day 1 begins. Raw milk's age runs from milking, and pasteurized milk's
// from pasteurizing. With no liters, it's the film in a tank that hasn't been washed.
pub data Stock { liters: Liters, age: Hours }

// A tank with no stock begins clean. Once a day has been closed, its `reading` is what it was
// measured at as the plan's first day began.
pub data Tank {
  key id: Int,
  name: Name,
  grade: Grade,
  capacity: Capacity,
  stock: Stock? = none,
  reading: Liters? = none,
}

// The first `flush` liters of each run push the water out of a machine, and go down the drain.
pub data Machine { key id: Int, name: Name, kind: Kind, rate: Rate = 12_000, flush: Liters = 0 }

pub data Plant {
  tanks: List<Tank>,
  machines: List<Machine>,
  raw_limit: Hours,
  pasteurized_limit: Hours,
}

pub Plant is Json

pub fn Tank.opening_liters(self) -> Liters { @stock?.liters else 0 }

pub fn Machine.minutes_for(self, liters: Liters) -> Int { (liters * 60).ceil_div(@rate) }

// Whether this is little enough of a tank to drain before a wash as a matter of course.
pub fn is_dregs(liters: Int, capacity: Int) -> Bool { 100 * liters <= dregs_percent * capacity }

pub spec fn Plant.has_distinct_names(self) -> Bool {
  are_told_apart(@tanks.map(tank => tank.name))
    and are_told_apart(@machines.map(machine => machine.name))
}

pub fn Plant.with_distinct_names(take self) -> Plant {
  for at, name in numbered(@tanks.map(tank => tank.name)) { @tanks[at].name = name }
  for at, name in numbered(@machines.map(machine => machine.name)) { @machines[at].name = name }
  self
}

pub fn Plant.without_stock(self) -> Plant {
  Plant { ..self, tanks: @tanks.map(tank => Tank { ..tank, stock: none }) }
}

pub fn Plant.without_readings(self) -> Plant {
  Plant { ..self, tanks: @tanks.map(tank => Tank { ..tank, reading: none }) }
}

pub fn Plant.tank(self, id: Int) -> read Tank? { @tanks.first_where(tank => tank.id == id) }

pub fn Plant.machine(self, id: Int) -> read Machine? {
  @machines.first_where(machine => machine.id == id)
}

pub fn Plant.age_limit(self, grade: Grade) -> Hours {
  match grade {
    :raw => @raw_limit
    :pasteurized => @pasteurized_limit
  }
}

// Milk is too old from the minute that it reaches the limit.
pub fn Plant.is_too_old(self, grade: Grade, minutes: Int) -> Bool {
  minutes >= 60 * @age_limit(grade)
}

pub fn Plant.tanks_of(self, grade: Grade) -> List<Tank> {
  @tanks.filter(tank => tank.grade == grade)
}

// Returns the choices for each tank that this kind of job uses, in the order that milk flows.
pub fn Plant.tanks_for(self, kind: Kind) -> List<List<Tank>> {
  (silos, pasteurized) = (@tanks_of(:raw), @tanks_of(:pasteurized))
  match kind {
    :delivery => [silos]
    :pasteurizing => [silos, pasteurized]
    :bottling => [pasteurized]
    :wash => [silos + pasteurized]
  }
}
