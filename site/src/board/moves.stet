// What a drag or an arrow key does to a plan. Each of these fails with a Refusal if the plan can't
// take it.
import ../rules/calendar { DayNumber, day_minutes, end_of, start_of }
import ../rules/job { Booking, Job }
import ../rules/plan { Plan }
import ../rules/plant { max_liters }
import ./layout { Equipment }

pub const snap_minutes = 5
const snap_liters = 100

// A hand wanders on its way down to a tank, and this much of that leaves the time alone.
const wander_minutes = 20

pub fn snap(value: Int, step: Int) -> Int { (value + step / 2).floor_div(step) * step }

// Dropping a job on a machine moves it there, and dropping it on a tank has it use that tank.
pub fn dropped(plan: Plan, job: Job, minutes: Int, onto: Equipment?, day: DayNumber) -> Plan {
  claim if succeeds {
    result.job(job.id) is some(moved) and moved.keeps_milking_of(job)
  }

  rerouted = match onto {
    some(:machine(machine)) => Job { ..job, machine: machine.id }
    some(:tank(tank, _)) => job.with_tank(tank)
    none => job
  }

  slack = if onto is some(:tank(_, _)) { wander_minutes } else { snap_minutes }
  start = if minutes.abs() < slack {
    Int(job.start)
  } else {
    snap(job.start + minutes, snap_minutes)
  }

  plan.with_job_at(rerouted, start, day)
}

// Moves a job's end. A machine keeps its rate, so a longer job has more liters. A job that runs in
// from the night before still ends on this day.
pub fn stretched(plan: Plan, booking: Booking, minutes: Int, day: DayNumber) -> Plan {
  job = booking.job
  change = snap(minutes, snap_minutes)
  if change == 0 { return plan }
  room = min(end_of(plan.last_day) - job.start, day_minutes)
  lead = max(start_of(day) - job.start, 0)
  wanted = max(booking.minutes() + change, min(booking.minutes(), lead + snap_minutes))
  if job.kind() == :wash { return plan.with_job(job.with_size(min(wanted, room))) }
  rate = booking.machine.rate
  liters = min(snap(wanted * rate / 60, snap_liters), room * rate / 60)

  // On a slow machine, snapping the liters can outweigh the drag.
  if (liters > job.liters()) != (change > 0) { return plan }
  plan.with_job(job.with_size(min(max(liters, lead * rate / 60 + 1), max_liters)))
}

// Returns the plan with a job on the next tank that it can use, going by `step` and wrapping round.
// For a pasteurizing run, that's the next silo.
pub fn on_next_tank(plan: Plan, job: Job, step: Int) -> Plan {
  tanks = plan.plant.tanks_for(job.kind()).first() else return plan
  at = tanks.find_where(tank => job.tanks().has(tank.id)) else return plan
  plan.with_job(job.with_tank(tanks[(at + step).floor_mod(tanks.size)]))
}
