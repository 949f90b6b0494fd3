// Where things go on the board. Milk runs down it, from the bays to the fillers.
import ../rules/job { day_minutes }
import ../rules/plant { Grade, Kind, Machine, Plant, Tank }

// A tank comes with its position in the plant's list.
pub type Equipment = machine(Machine) | tank(Tank, Size)

// These are in pixels.
pub data Row { equipment: Equipment, top: Int, height: Int }

const machine_height = 38
const tank_height = 78

pub fn rows_of(plant: Plant) -> List<Row> {
  order = machines(plant, :delivery)
    + tanks(plant, :raw)
    + machines(plant, :pasteurizing)
    + tanks(plant, :pasteurized)
    + machines(plant, :bottling)
    + machines(plant, :wash)
  var rows = List<Row>(), top = 0
  for equipment in order {
    height = if equipment is :machine(_) { machine_height } else { tank_height }
    rows.push(Row { equipment, top, height })
    top += height
  }

  rows
}

fn machines(plant: Plant, kind: Kind) -> List<Equipment> {
  plant.machines.filter(machine => machine.kind == kind).map(machine => Equipment.machine(machine))
}

fn tanks(plant: Plant, grade: Grade) -> List<Equipment> {
  var found = List<Equipment>()
  for position, tank in plant.tanks {
    if tank.grade == grade { found.push(:tank(tank, position)) }
  }

  found
}

// Returns how much of the board's width these minutes take.
pub fn percent(minutes: Int) -> F64 { F64(minutes) * 100.0 / F64(day_minutes) }
