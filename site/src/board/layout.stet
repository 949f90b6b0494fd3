// Where things go on the board. Milk runs down it, from the bays to the fillers.
import ../rules/calendar { DayNumber, day_minutes, end_of, part_on }
import ../rules/job { Booking }
import ../rules/plant { Grade, Kind, Machine, Plant, Tank }
import ../rules/spans { Span }

// A tank comes with its position in the plant's list.
pub type Equipment = machine(Machine) | tank(Tank, Size)

// These are in pixels.
pub data Row { equipment: Equipment, top: Int, height: Int }

const machine_height = 38
const tank_height = 78

// A batch's caption may need a line for each of its tanks.
const pasteurizer_height = 46

pub fn rows_of(plant: Plant) -> List<Row> {
  order = machines(plant, :delivery)
    + tanks(plant, :raw)
    + machines(plant, :pasteurizing)
    + tanks(plant, :pasteurized)
    + machines(plant, :bottling)
    + machines(plant, :wash)
  var rows = List<Row>(), top = 0
  for equipment in order {
    height = match equipment {
      :machine(machine) if machine.kind == :pasteurizing => pasteurizer_height
      :machine(_) => machine_height
      :tank(_, _) => tank_height
    }

    rows.push(Row { equipment, top, height })
    top += height
  }

  rows
}

fn machines(plant: Plant, kind: Kind) -> List<Equipment> {
  plant.machines.filter(machine => machine.kind == kind).map(machine => Equipment.machine(machine))
}

fn tanks(plant: Plant, grade: Grade) -> List<Equipment> {
  var found = List<Equipment>()
  for position, tank in plant.tanks {
    if tank.grade == grade { found.push(:tank(tank, position)) }
  }

  found
}

// Returns how much of the board's width these minutes take.
pub fn percent(minutes: Int) -> F64 { F64(minutes) * 100.0 / F64(day_minutes) }

pub fn Row.is_machine(self, id: Int) -> Bool {
  @equipment is :machine(machine) and machine.id == id
}

pub fn Row.is_tank(self, id: Int) -> Bool { @equipment is :tank(tank, _) and tank.id == id }

// A job's box, which covers the part of it that falls on one day. `gap` is the free minutes after
// it, where a short job's name can go.
pub data Block {
  key id: Int,
  booking: Booking,
  span: Span,
  top: Int,
  height: Int,
  gap: Int,
  is_piled: Bool,
}

const block_margin = 4

// Returns them in the order of their ids, so that a drag never moves an element in the page.
pub fn blocks_of(bookings: [Booking], day: DayNumber, rows: [Row]) -> List<Block> {
  var blocks = List<Block>()
  for row in rows {
    lane = bookings.filter(booking => row.is_machine(booking.machine.id))
    for pile in piles_of(lane) {
      height = max((row.height - 2 * block_margin) / pile.size, 1)
      for level, booking in pile {
        span = part_on(day, booking.span()) else panic("a day's jobs run during it")
        next = lane.first_where(other => other.end() > booking.end())?.job.start else end_of(day)
        top = row.top + block_margin + level * height
        blocks.push(Block {
          id: booking.job.id,
          booking,
          span,
          top,
          height,
          is_piled: pile.size > 1,
          gap: max(next - booking.end(), 0),
        })
      }
    }
  }

  blocks.sorted_by(block => block.id)
}

// Groups the jobs that overlap, which share their row's height so that none hides another.
fn piles_of(lane: [Booking]) -> List<List<Booking>> {
  var piles = List<List<Booking>>(), busy_until = 0
  for booking in lane {
    if booking.job.start >= busy_until { piles.push([]) }
    piles[piles.size - 1].push(booking)
    busy_until = max(busy_until, booking.end())
  }

  piles
}
