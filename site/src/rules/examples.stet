// The day that a first visit opens with. It has three mistakes in it, for the visitor to mend.
import ./calendar { Minute, day_minutes }
import ./job { Job, MilkingTime, Work }
import ./plan { Plan }
import ./plant { Machine, Name, Plant, Stock, Tank }

pub const silo_1 = 1
pub const silo_2 = 2
pub const silo_3 = 3
pub const tank_a = 4
pub const tank_b = 5

pub const bay_1 = 1
pub const bay_2 = 2
pub const pasteurizer = 3
pub const filler_1 = 4
pub const filler_2 = 5
pub const wash_line = 6

const example_plant = Plant {
  tanks: [
    Tank {
      id: silo_1,
      name: "Silo 1",
      grade: :raw,
      capacity: 60_000,
      stock: Stock { liters: 34_000, age: 26 },
    },
    Tank {
      id: silo_2,
      name: "Silo 2",
      grade: :raw,
      capacity: 60_000,
      stock: Stock { liters: 12_000, age: 15 },
    },
    Tank { id: silo_3, name: "Silo 3", grade: :raw, capacity: 50_000 },
    Tank {
      id: tank_a,
      name: "Tank A",
      grade: :pasteurized,
      capacity: 30_000,
      stock: Stock { liters: 15_000, age: 4 },
    },
    Tank { id: tank_b, name: "Tank B", grade: :pasteurized, capacity: 25_000 },
  ],
  machines: [
    Machine { id: bay_1, name: "Bay 1", kind: :delivery, rate: 18_000 },
    Machine { id: bay_2, name: "Bay 2", kind: :delivery, rate: 18_000 },
    Machine { id: pasteurizer, name: "Pasteurizer", kind: :pasteurizing, rate: 12_000, flush: 200 },
    Machine { id: filler_1, name: "Filler 1", kind: :bottling, rate: 9000, flush: 100 },
    Machine { id: filler_2, name: "Filler 2", kind: :bottling, rate: 6000, flush: 100 },
    Machine { id: wash_line, name: "Wash line", kind: :wash },
  ],
  raw_limit: 36,
  pasteurized_limit: 18,
}

fn at(hour: Int, minute: Int) -> Minute { 60 * hour + minute }

fn yesterday(hour: Int, minute: Int) -> MilkingTime { at(hour, minute) - day_minutes }

const schedule: List<(Name, Int, Minute, Work)> = [
  ("Alder Farm", bay_1, at(2, 0), :delivery(24_000, silo_2, yesterday(17, 0))),
  ("Brook Dairy", bay_2, at(4, 30), :delivery(18_000, silo_2, yesterday(17, 30))),
  ("Clover Hill", bay_1, at(7, 0), :delivery(27_000, silo_1, at(4, 0))),
  ("Dunmore", bay_2, at(9, 30), :delivery(21_000, silo_1, at(4, 30))),
  ("Elm Co-op", bay_1, at(11, 30), :delivery(24_000, silo_1, at(5, 30))),
  ("Foxglove", bay_2, at(16, 30), :delivery(22_000, silo_2, at(14, 30))),
  ("Glen Farm", bay_1, at(19, 0), :delivery(21_000, silo_3, at(16, 0))),
  ("Batch 1", pasteurizer, at(1, 0), :pasteurizing(34_000, silo_1, tank_b)),
  ("Batch 2", pasteurizer, at(6, 0), :pasteurizing(30_000, silo_2, tank_a)),
  ("Batch 3", pasteurizer, at(9, 30), :pasteurizing(23_600, silo_2, tank_b)),
  ("Batch 4", pasteurizer, at(14, 0), :pasteurizing(24_000, silo_1, tank_b)),
  ("Batch 5", pasteurizer, at(18, 0), :pasteurizing(24_000, silo_1, tank_a)),
  ("School milk", filler_2, at(0, 30), :bottling(15_000, tank_a)),
  ("2 L jugs", filler_1, at(2, 0), :bottling(33_800, tank_b)),
  ("1 L cartons", filler_2, at(7, 0), :bottling(29_800, tank_a)),
  ("4 L jugs", filler_1, at(10, 30), :bottling(47_200, tank_b)),
  ("Glass bottles", filler_2, at(18, 45), :bottling(23_800, tank_a)),
  ("Wash", wash_line, at(3, 15), :wash(45, tank_a, false)),
  ("Wash", wash_line, at(5, 30), :wash(60, silo_1, false)),
  ("Wash", wash_line, at(8, 15), :wash(45, tank_b, false)),
  ("Wash", wash_line, at(12, 30), :wash(45, tank_a, false)),
  ("Wash", wash_line, at(15, 0), :wash(60, silo_2, false)),
]

pub fn example_plan() -> Plan {
  var jobs = List<Job>()
  for (name, machine, start, work) in schedule {
    jobs.push(Job { id: jobs.size + 1, name, machine, start, work })
  }

  Plan(example_plant, jobs) catch _ { panic("the example isn't a valid plan") }
}
