// A sensible first guess at a job that the scheduler adds.
import ./day { Day }
import ./calendar { Minute, end_of, start_of }
import ./ids { unused_id }
import ./job { Job, Work }
import ./names { unused_name }
import ./plant { Machine }
import ./spans { Span }
import ./vessel { Vessel }

const tanker_liters = 24_000
const tanker_hours = 4
pub const wash_minutes = 45

// Picks the tanks that suit the job best at `start`. Returns none if the plant has none that it
// could use.
pub fn new_job(day: Day, machine: Machine, start: Minute) -> Job? {
  work = try usual_work(day, machine, start)
  name = if machine.kind == :wash {
    "Wash"
  } else {
    unused_name(machine.kind.label, day.plan.jobs.map(job => job.name))
  }

  Job { id: unused_id(day.plan.job_ids()), name, machine: machine.id, start: day.time(start), work }
}

fn usual_work(day: Day, machine: Machine, start: Minute) -> Work? {
  vessels = day.tanks_at[start]
  silos = vessels.filter(vessel => vessel.grade == :raw)
  tanks = vessels.filter(vessel => vessel.grade == :pasteurized)
  two_hours = 2 * machine.rate
  match machine.kind {
    :delivery => {
      liters = min(tanker_liters, two_hours)

      // One that would run past the last midnight is put earlier, and mustn't be any fresher for
      // that.
      arrival = min(day.time(start), day.plan.latest_start(machine.minutes_for(liters), day.number))
      :delivery(liters, try roomiest(silos), arrival - 60 * tanker_hours)
    }
    :pasteurizing => :pasteurizing(two_hours, try fullest(silos), try roomiest(tanks))
    :bottling => :bottling(two_hours, try fullest(tanks))
    :wash => {
      emptiest = try vessels.min_by(vessel => (vessel.milk.liters, vessel.is_clean()))
      :wash(wash_minutes, emptiest.id, false)
    }
  }
}

fn roomiest(vessels: [Vessel]) -> Int? { vessels.max_by(vessel => vessel.room(false))?.id }

fn fullest(vessels: [Vessel]) -> Int? { vessels.max_by(vessel => vessel.milk.liters)?.id }

// Returns the first minute from `from` on when a machine is free for this long, before midnight.
pub fn free_start(day: Day, machine: Int, minutes: Int, from: Minute) -> Minute? {
  var start: Int = day.time(from)
  for booking in day.bookings {
    wanted = Span { from: start, to: start + minutes }
    if booking.machine.id == machine and booking.span().overlap(wanted) is not none {
      start = booking.end()
    }
  }

  if start + minutes <= end_of(day.number) { start - start_of(day.number) } else { none }
}
