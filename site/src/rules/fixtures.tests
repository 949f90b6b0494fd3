// A small plant with round numbers, so that a test's answers can be worked out by hand.
import ./calendar { DayNumber, Time }
import ./closing { close_first_day }
import ./examples {
  bay_1, bay_2, example_plan, filler_1, filler_2, pasteurizer, silo_1, silo_2, silo_3, tank_a,
  tank_b, wash_line,
}
import ./job { Job, Volume, WashMinutes }
import ./plan { Plan }
import ./plant { Hours, Liters, Machine, Plant, Stock, Tank }

pub const north = 1
pub const south = 2
pub const buffer = 3

// The bays move 200 liters a minute, the pasteurizer 100 and the filler 50. They have the ids of
// the example's machines, so that the jobs below suit either plant.
pub const small_plant = Plant {
  tanks: [
    Tank {
      id: north,
      name: "North",
      grade: :raw,
      capacity: 10_000,
      stock: Stock { liters: 6000, age: 20 },
    },
    Tank { id: south, name: "South", grade: :raw, capacity: 20_000 },
    Tank { id: buffer, name: "Buffer", grade: :pasteurized, capacity: 5000 },
  ],
  machines: [
    Machine { id: bay_1, name: "Bay", kind: :delivery, rate: 12_000 },
    Machine { id: pasteurizer, name: "Pasteurizer", kind: :pasteurizing, rate: 6000 },
    Machine { id: filler_1, name: "Filler", kind: :bottling, rate: 3000, flush: 100 },
    Machine { id: wash_line, name: "Wash line", kind: :wash },
    Machine { id: bay_2, name: "Side bay", kind: :delivery, rate: 12_000 },
  ],
  raw_limit: 48,
  pasteurized_limit: 24,
}

pub fn plan_of(jobs: [Job], plant: Plant = small_plant, days: DayNumber = 1) -> Plan {
  Plan(plant, List.filled_by(jobs.size, i => Job { ..jobs[i], id: i + 1 }), last_day: days)
}

pub fn delivery(
  start: Time,
  liters: Volume,
  silo: Int = north,
  age: Hours = 5,
  name: Str = "Hill Farm",
) -> Job {
  Job { id: 0, name, machine: bay_1, start, work: :delivery(liters, silo, start - 60 * age) }
}

pub fn pasteurizing(
  start: Time,
  liters: Volume,
  silo: Int = north,
  tank: Int = buffer,
  name: Str = "Batch",
) -> Job {
  Job { id: 0, name, machine: pasteurizer, start, work: :pasteurizing(liters, silo, tank) }
}

pub fn bottling(start: Time, liters: Volume, tank: Int = buffer, name: Str = "Pints") -> Job {
  Job { id: 0, name, machine: filler_1, start, work: :bottling(liters, tank) }
}

pub fn wash(start: Time, tank: Int, drains: Bool = false, minutes: WashMinutes = 60) -> Job {
  Job { id: 0, name: "Wash", machine: wash_line, start, work: :wash(minutes, tank, drains) }
}

// A plan as it was saved or downloaded when a delivery had only its age on arrival, here 33 hours.
pub const earlier_plan = `{"plant":{"raw_limit":36,"pasteurized_limit":18,"tanks":[`
  + `{"id":1,"name":"North","grade":"raw","capacity":9000},`
  + `{"id":2,"name":"Buffer","grade":"pasteurized","capacity":9000}],"machines":[`
  + `{"id":1,"name":"Bay","kind":"delivery","rate":6000,"flush":0},`
  + `{"id":2,"name":"Pasteurizer","kind":"pasteurizing","rate":6000,"flush":0},`
  + `{"id":3,"name":"Filler","kind":"bottling","rate":6000,"flush":0},`
  + `{"id":4,"name":"Wash line","kind":"wash","rate":12000,"flush":0}]},"jobs":[`
  + `{"id":1,"name":"Glen Farm","machine":1,"start":1140,"work":{"delivery":[3000,1,33]}},`
  + `{"id":2,"name":"Batch","machine":2,"start":1170,"work":{"pasteurizing":[2000,1,2]}},`
  + `{"id":3,"name":"Pints","machine":3,"start":1200,"work":{"bottling":[1900,2]}},`
  + `{"id":4,"name":"Wash","machine":4,"start":1230,"work":{"wash":[45,2,true]}}]}`

// The example's plant with clean, empty tanks, and two days.
pub fn in_bare_plant(jobs: [Job], days: DayNumber = 2) -> Plan {
  var plant = example_plan().plant
  for edit tank in plant.tanks { tank.stock = none }
  plan_of(jobs, plant: plant, days: days)
}

// In the bare plant, these are all running at the first midnight.
pub const night_jobs: List<Job> = [
  delivery(1410, 18_000, silo: silo_1, age: 3, name: "Night"),
  pasteurizing(1420, 12_000, silo: silo_1, tank: tank_a),
  Job { ..bottling(1430, 11_800, tank: tank_a), machine: filler_2 },
]

pub fn closed_night() -> Plan { close_first_day(in_bare_plant(night_jobs)) }

// That plan as it was saved or downloaded before tanks had readings.
pub const earlier_closed_plan =
  `{"plant":{"tanks":[{"id":1,"name":"Silo 1","grade":"raw","capacity":60000},{"id":2,`
    + `"name":"Silo 2","grade":"raw","capacity":60000},{"id":3,"name":"Silo 3","grade":"raw",`
    + `"capacity":50000},{"id":4,"name":"Tank A","grade":"pasteurized","capacity":30000},{"id":5,`
    + `"name":"Tank B","grade":"pasteurized","capacity":25000}],"machines":[{"id":1,"name":"Bay 1",`
    + `"kind":"delivery","rate":18000,"flush":0},{"id":2,"name":"Bay 2","kind":"delivery",`
    + `"rate":18000,"flush":0},{"id":3,"name":"Pasteurizer","kind":"pasteurizing","rate":12000,`
    + `"flush":200},{"id":4,"name":"Filler 1","kind":"bottling","rate":9000,"flush":100},{"id":5,`
    + `"name":"Filler 2","kind":"bottling","rate":6000,"flush":100},{"id":6,"name":"Wash line",`
    + `"kind":"wash","rate":12000,"flush":0}],"raw_limit":36,"pasteurized_limit":18},`
    + `"jobs":[{"stet_version":2,"id":1,"name":"Night","machine":1,"start":1410,`
    + `"work":{"delivery":[18000,1,1230]}},{"stet_version":2,"id":2,"name":"Batch","machine":3,`
    + `"start":1420,"work":{"pasteurizing":[12000,1,4]}},{"stet_version":2,"id":3,"name":"Pints",`
    + `"machine":5,"start":1430,"work":{"bottling":[11800,4]}}],"first_day":2,"last_day":2,`
    + `"carry":{"tanks":[{"tank":1,"milk":{"portions":[{"origin":{"source":{"delivery":1},`
    + `"milked_at":1230},"liters":5000}],"liters":5000,"has_raw":true,"age_when_pasteurized":0},`
    + `"wash_minutes_left":0},{"tank":4,"milk":{"portions":[{"origin":{"source":{"delivery":1},`
    + `"milked_at":1230},"liters":2800}],"liters":2800,"has_raw":false,"pasteurized_at":1421,`
    + `"age_when_pasteurized":209},"wash_minutes_left":0}],"flushes":[{"job":1,"liters":0},`
    + `{"job":2,"liters":200},{"job":3,"liters":100}],"runs":[{"job":3,`
    + `"milk":{"portions":[{"origin":{"source":{"delivery":1},"milked_at":1230},"liters":900}],`
    + `"liters":900,"has_raw":false,"pasteurized_at":1421,"age_when_pasteurized":209},`
    + `"longest_hold":18}],"labels":[{"job":1,"name":"Night","start":1410},{"job":2,"name":"Batch",`
    + `"start":1420},{"job":3,"name":"Pints","start":1430}],"stocks":[]}}`

// In the bare plant, this spoils Tank B on day 1, and bottles it on day 2.
pub const spoiling_jobs: List<Job> = [
  delivery(720, 12_000, silo: silo_1, age: 35, name: "Stale"),
  pasteurizing(1200, 12_000, silo: silo_1, tank: tank_b),
  bottling(1560, 11_800, tank: tank_b, name: "Jugs"),
]

// The example, with a second day that bottles Glen Farm's milk as job 24.
pub fn example_with_pints() -> Plan {
  batch = pasteurizing(1500, 12_000, silo: silo_3, tank: tank_a, name: "Batch 6")
  example_plan()
    .with_empty_day()
    .with_job(Job { ..batch, id: 23 })
    .with_job(Job { ..bottling(1560, 11_800, tank: tank_a), id: 24 })
}

// It carries over 12,000 liters in Silo 1, 21,000 in Silo 3 and a film in Tank A.
pub fn closed_example() -> Plan { close_first_day(example_plan().with_empty_day()) }

pub fn measured(plan: Plan, tank: Int, reading: Liters?) -> Plan {
  var plant = copy plan.plant
  for edit it in plant.tanks {
    if it.id == tank { it.reading = reading }
  }

  plan.with_plant(plant)
}

// Seven days of 80 jobs in the example's plant. Nothing is washed, so the traces pile up.
pub fn busy_week() -> Plan {
  (silos, tanks) = ([silo_1, silo_2, silo_3], [tank_a, tank_b])
  (bays, fillers) = ([bay_1, bay_2], [filler_1, filler_2])
  var jobs = List<Job>()
  for i in 0..40 {
    tanker = delivery(34 * i, 7000, silo: silos[i % 3], name: "Route {i}")
    jobs.push(Job { ..tanker, machine: bays[i % 2] })
  }

  for i in 0..20 {
    (start, tank) = (69 * i, tanks[i % 2])
    jobs.push(pasteurizing(start, 13_250, silo: silos[i % 3], tank: tank, name: "Batch {i}"))
    run = bottling(start, 12_500, tank: tank, name: "Run {i}")
    jobs.push(Job { ..run, machine: fillers[i % 2] })
  }

  var plan = plan_of(jobs, plant: example_plan().plant)
  for _ in 0..6 { plan = plan.with_copied_day() }
  plan
}
