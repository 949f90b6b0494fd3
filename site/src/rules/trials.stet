// The shortcuts that let Fix try many changes on one day, without playing the whole plan for each.
import ./calendar { end_of }
import ./carry { Leftover }
import ./day { Day }
import ./midnight { day_after }
import ./opening { Opening }
import ./plant { Tank }
import ./runs { Run, with_bottled }
import ./vessel { Vessel }

// Returns the openings to play a change from, in turn. Most changes fail, and a sketch is enough to
// show that. It's left out if it forgets nothing, as on day 1.
pub fn trial_openings(day: Day) -> List<Opening> {
  sketch = sketched_opening(day)
  if sketch.vessels == day.opening.vessels { [day.opening] } else { [sketch, day.opening] }
}

// A sketch forgets whose milk the tanks open with, so it plays as quickly on the seventh day as on
// the first. Its levels and ages come out the same, and it has no problem that the real day lacks.
pub fn sketched_opening(day: Day) -> Opening {
  tanks = day.plan.plant.tanks
  vessels = List.filled_by(tanks.size, at => sketched_tank(tanks[at], day.opening.vessels[at]))
  Opening { ..day.opening, vessels }
}

fn sketched_tank(tank: Tank, vessel: Vessel) -> Vessel {
  left = vessel.leftover() else return vessel
  Vessel.carried(tank, Leftover { ..left, milk: left.milk.sketched() })
}

// Returns the day's runs as a Week has them. The next day is played only if one runs into it.
pub fn whole_runs(day: Day) -> List<Run> {
  so_far = day.runs_by_midnight()
  night = day.bookings.filter(it => it.job.kind() == :bottling and it.end() > end_of(day.number))
  if night.is_empty() { return so_far }
  later = day_after(day).closing.exits.filter(exit => night.any(it => it.job.id == exit.outlet.job))
  with_bottled(so_far, later)
}
