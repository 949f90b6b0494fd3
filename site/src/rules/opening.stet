// What a day opens with. The first day's comes from the plan, and the others' from midnight.stet.
import ./dips {
  Shortage, after_dip, are_shortages_of, is_surplus, tank_opened_with, opens_as_measured,
  share_missing,
}
import ./floor { Flush, are_built_from, liters_in, share_in }
import ./milk { Origin, Source }
import ./plan { Plan }
import ./runs { Run }
import ./vessel { Vessel, opens_with }

// The tanks at a midnight, and how far the jobs that are running have got.
pub data Opening {
  vessels: List<Vessel>,
  flushes: List<Flush>,
  runs: List<Run>,
  // Only the plan's first day has any. They're no longer in `vessels`.
  shortages: List<Shortage> = [],
}

// Whether the plan has this delivery, opening stock, carried milk or surplus, and gives it
// this age.
pub spec fn is_planned(plan: Plan, origin: Origin) -> Bool {
  (any job in plan.jobs { job.brings(origin) })
    or (any tank in plan.plant.tanks { opens_with(tank, origin) or is_surplus(plan, tank, origin) })
    or any left in plan.carry.tanks { left.milk.has(origin) }
}

pub spec fn ages_are_true(plan: Plan, tanks: [Vessel]) -> Bool {
  every vessel in tanks {
    every origin: Origin {
      if vessel.milk.has(origin) { is_planned(plan, origin) }
    }
  }
}

pub spec fn are_true_to(plan: Plan, tanks: [Vessel]) -> Bool {
  are_built_from(tanks, plan.plant.tanks) and ages_are_true(plan, tanks)
}

// The liters of one source in the plan's opening stock, or in the milk that has replaced it, with
// any surplus.
pub spec fn opened_with(plan: Plan, source: Source) -> Int {
  plan.plant.tanks.sum(tank => tank_opened_with(plan, tank, source))
}

// Each liter of that is in a tank or is missing. Each tank opens at its reading, if it has one, and
// the shortages are just what the readings leave out.
pub spec fn Opening.begins(self, plan: Plan) -> Bool {
  @vessels.size == plan.plant.tanks.size
    and (every i, tank in plan.plant.tanks { opens_as_measured(plan, tank, @vessels[i]) })
    and (every source: Source {
      share_in(@vessels, source) + share_missing(@shortages, source) == opened_with(plan, source)
    })
    and are_shortages_of(plan, plan.plant.tanks, @shortages)
}

pub fn opening_of(plan: Plan) -> Opening {
  claim are_true_to(plan, result.vessels) and result.begins(plan)
  claim identical(result.flushes, plan.carry.flushes) and identical(result.runs, plan.carry.runs)
  claim if plan.first_day == 1 {
    liters_in(result.vessels) == plan.plant.tanks.sum(tank => tank.opening_liters())
  }

  tanks = plan.plant.tanks
  var vessels = List<Vessel>(), shortages = List<Shortage>()
  for done, tank in tanks {
    invariant vessels.size == done
    invariant every i in 0..done { opens_as_measured(plan, tanks[i], vessels[i]) }
    invariant are_built_from(vessels, tanks[..done]) and ages_are_true(plan, vessels)
    invariant every source: Source {
      share_in(vessels, source) + share_missing(shortages, source)
        == tanks[..done].sum(it => tank_opened_with(plan, it, source))
    }

    invariant are_shortages_of(plan, tanks[..done], shortages)
    invariant if plan.first_day == 1 {
      liters_in(vessels) == tanks[..done].sum(it => it.opening_liters())
    }

    (vessel, shortage) = after_dip(plan, tank)
    vessels.push(vessel)
    if shortage.milk.liters > 0 { shortages.push(shortage) }
  }

  Opening { vessels, flushes: plan.carry.flushes, runs: plan.carry.runs, shortages }
}
