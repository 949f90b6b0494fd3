// A small plant with round numbers, so that a test's answers can be worked out by hand.
import ./calendar { DayNumber, Time }
import ./job { Job, Volume }
import ./plan { Plan }
import ./plant { Hours, Machine, Plant, Stock, Tank }

pub const north = 1
pub const south = 2
pub const buffer = 3

pub const bay = 1
pub const pasteurizer = 2
pub const filler = 3
pub const wash_line = 4
pub const side_bay = 5

// The bays move 200 liters a minute, the pasteurizer 100 and the filler 50.
pub const small_plant = Plant {
  tanks: [
    Tank {
      id: north,
      name: "North",
      grade: :raw,
      capacity: 10_000,
      stock: Stock { liters: 6000, age: 20 },
    },
    Tank { id: south, name: "South", grade: :raw, capacity: 20_000 },
    Tank { id: buffer, name: "Buffer", grade: :pasteurized, capacity: 5000 },
  ],
  machines: [
    Machine { id: bay, name: "Bay", kind: :delivery, rate: 12_000 },
    Machine { id: pasteurizer, name: "Pasteurizer", kind: :pasteurizing, rate: 6000 },
    Machine { id: filler, name: "Filler", kind: :bottling, rate: 3000, flush: 100 },
    Machine { id: wash_line, name: "Wash line", kind: :wash },
    Machine { id: side_bay, name: "Side bay", kind: :delivery, rate: 12_000 },
  ],
  raw_limit: 48,
  pasteurized_limit: 24,
}

pub fn plan_of(jobs: [Job], plant: Plant = small_plant, days: DayNumber = 1) -> Plan {
  Plan(plant, List.filled_by(jobs.size, i => Job { ..jobs[i], id: i + 1 }), last_day: days)
}

pub fn delivery(start: Time, liters: Volume, silo: Int = north, age: Hours = 5) -> Job {
  Job {
    id: 0,
    name: "Hill Farm",
    machine: bay,
    start,
    work: :delivery(liters, silo, start - 60 * age),
  }
}

pub fn pasteurizing(start: Time, liters: Volume, silo: Int = north) -> Job {
  Job {
    id: 0,
    name: "Batch",
    machine: pasteurizer,
    start,
    work: :pasteurizing(liters, silo, buffer),
  }
}

pub fn bottling(start: Time, liters: Volume, tank: Int = buffer) -> Job {
  Job { id: 0, name: "Pints", machine: filler, start, work: :bottling(liters, tank) }
}

pub fn wash(start: Time, tank: Int, drains: Bool = false) -> Job {
  Job { id: 0, name: "Wash", machine: wash_line, start, work: :wash(60, tank, drains) }
}

// A plan as it was saved or downloaded when a delivery had only its age on arrival, here 33 hours.
pub const earlier_plan = `{"plant":{"raw_limit":36,"pasteurized_limit":18,"tanks":[`
  + `{"id":1,"name":"North","grade":"raw","capacity":9000},`
  + `{"id":2,"name":"Buffer","grade":"pasteurized","capacity":9000}],"machines":[`
  + `{"id":1,"name":"Bay","kind":"delivery","rate":6000,"flush":0},`
  + `{"id":2,"name":"Pasteurizer","kind":"pasteurizing","rate":6000,"flush":0},`
  + `{"id":3,"name":"Filler","kind":"bottling","rate":6000,"flush":0},`
  + `{"id":4,"name":"Wash line","kind":"wash","rate":12000,"flush":0}]},"jobs":[`
  + `{"id":1,"name":"Glen Farm","machine":1,"start":1140,"work":{"delivery":[3000,1,33]}},`
  + `{"id":2,"name":"Batch","machine":2,"start":1170,"work":{"pasteurizing":[2000,1,2]}},`
  + `{"id":3,"name":"Pints","machine":3,"start":1200,"work":{"bottling":[1900,2]}},`
  + `{"id":4,"name":"Wash","machine":4,"start":1230,"work":{"wash":[45,2,true]}}]}`
