// Each tank as the plan's first day begins, corrected to its midnight dip.
import ./milk { Milk }
import ./plan { Plan }
import ./plant { Tank }
import ./vessel { Vessel }

// The milk that was carried over in the tank with this id, and that its dip didn't find.
pub data Shortage { tank: Int, milk: Milk }

// Returns the tank with its opening stock or its carried milk, whatever it was measured at.
pub fn before_dip(plan: Plan, tank: Tank) -> Vessel {
  match plan.carry.in_tank(tank.id) {
    some(left) => Vessel.carried(tank, left)
    none => Vessel(tank)
  }
}

// Returns the tank as the day opens, and what was missing from it, which may be nothing.
pub fn after_dip(plan: Plan, tank: Tank) -> (Vessel, Shortage) {
  var vessel = before_dip(plan, tank), missing = Milk.empty()
  if tank.reading is some(liters) { missing = vessel.correct_to(liters, plan.first_day) }
  (vessel, Shortage { tank: tank.id, milk: missing })
}
