// Each tank as the plan's first day begins, corrected to its midnight dip.
import ./milk { Milk, Origin, Source }
import ./plan { Plan }
import ./plant { Plant, Tank }
import ./vessel { Vessel, is_dated_by, opening_share, opens_with }

// The milk that was carried over in the tank with this id, and that its dip didn't find.
pub data Shortage { tank: Int, milk: Milk }

pub spec fn share_missing(shortages: [Shortage], source: Source) -> Int {
  shortages.sum(shortage => shortage.milk.share(source))
}

spec fn carried_milk(plan: Plan, tank: Tank) -> Milk {
  plan.carry.in_tank(tank.id)?.milk else Milk.empty()
}

// How far a tank's reading is above what was carried over. It's negative if the tank is short.
pub spec fn excess(plan: Plan, tank: Tank) -> Int {
  if tank.reading is some(liters) { liters - carried_milk(plan, tank).liters } else { 0 }
}

// Each tank that's measured short has one shortage, of just the difference, and no other has any.
pub spec fn are_shortages_of(plan: Plan, tanks: [Tank], shortages: [Shortage]) -> Bool {
  short = tanks.filter(tank => excess(plan, tank) < 0)
  shortages.size == short.size and every i, tank in short {
    shortages[i].tank == tank.id and shortages[i].milk.liters == -excess(plan, tank)
  }
}

// The liters of one source in a tank's stock, carried milk and surplus, before any shortage.
pub spec fn tank_opened_with(plan: Plan, tank: Tank, source: Source) -> Int {
  held = match plan.carry.in_tank(tank.id) {
    some(left) => left.milk.share(source)
    none => opening_share(tank, source)
  }

  held + if source == :surplus(tank.id, plan.first_day) { max(excess(plan, tank), 0) } else { 0 }
}

pub spec fn is_surplus(plan: Plan, tank: Tank, origin: Origin) -> Bool {
  excess(plan, tank) > 0
    and origin.source == :surplus(tank.id, plan.first_day)
    and is_dated_by(origin, carried_milk(plan, tank), tank.grade, plan.first_day)
}

// A tank that has a reading opens at just that level, and any other just as it was carried over.
// No reading makes a tank's milk count as younger, or drops a delivery from its list.
pub spec fn opens_as_measured(plan: Plan, tank: Tank, vessel: Vessel) -> Bool {
  carried = carried_milk(plan, tank)
  vessel.wash_minutes_left == (plan.carry.in_tank(tank.id)?.wash_minutes_left else 0)
    and match tank.reading {
      some(liters) => vessel.milk.liters == liters and vessel.milk.carries(carried)
      none => tank.stock is not none or identical(vessel.milk, carried)
    }
}

// Returns the tank with its opening stock or its carried milk, whatever it was measured at.
pub fn before_dip(plan: Plan, tank: Tank) -> Vessel {
  match plan.carry.in_tank(tank.id) {
    some(left) => Vessel.carried(tank, left)
    none => Vessel(tank)
  }
}

// Returns the tank as the day opens, and what was missing from it, which may be nothing.
pub fn after_dip(plan: Plan, tank: Tank) -> (Vessel, Shortage) {
  proved require plan.plant.tanks.has(tank)
  spec opened = result.0
  spec shortage = result.1
  claim opened.id == tank.id and opened.grade == tank.grade and opened.capacity == tank.capacity
  claim opens_as_measured(plan, tank, opened)
  claim if plan.first_day == 1 { opened.milk.liters == tank.opening_liters() }
  claim shortage.tank == tank.id and shortage.milk.liters == max(-excess(plan, tank), 0)
  claim every source: Source {
    opened.milk.share(source) + shortage.milk.share(source) == tank_opened_with(plan, tank, source)
  }

  claim every origin: Origin {
    if opened.milk.has(origin) {
      opens_with(tank, origin)
        or carried_milk(plan, tank).has(origin)
        or is_surplus(plan, tank, origin)
    }
  }

  var vessel = before_dip(plan, tank), missing = Milk.empty()
  if tank.reading is some(liters) { missing = vessel.correct_to(liters, plan.first_day) }
  (vessel, Shortage { tank: tank.id, milk: missing })
}

// Clearing every reading gives back the very plan that had none, from which all its figures follow.
pub proof fn clearing_readings_restores(plan: Plan, measured: Plant) {
  require identical(measured.without_readings(), plan.plant)
  claim if plan.with_plant(measured) returns dipped
      and dipped.with_plant(dipped.plant.without_readings()) returns cleared {
    identical(cleared, plan)
  }
}
