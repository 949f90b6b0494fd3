// Whether milk is too old, and why. A tank is too old once its milk reaches the limit for its
// grade, and a pasteurized tank is spoiled by milk that had reached the raw limit.
import ./calendar { Minute }
import ./day { Day }
import ./milk { Milk }
import ./plant { Plant }
import ./runs { Run, find_run }
import ./tank_minutes { has_milk }
import ./vessel { Vessel }

// The film in an empty tank is only a problem once fresh milk touches it.
pub fn is_too_old(day: Day, position: Size, now: Minute) -> Bool {
  // Milk that stands in a tank, or has just come in, never reaches its limit unflagged.
  claim if now < day.tanks_at.size - 1
      and day.tanks_at[now].get(position) is some(before)
      and day.tanks_at[now + 1].get(position) is some(after) {
    is_wet = before.milk.liters > 0 or after.liters_taken_in > before.liters_taken_in
    plant = day.plan.plant
    hours = if after.grade == :raw { plant.raw_limit } else { plant.pasteurized_limit }
    result == (is_wet and after.age(day.time(now)) is some(minutes) and minutes >= 60 * hours)
  }

  vessel = day.tanks_at[now + 1][position]
  has_milk(day, position, now)
    and vessel.age(day.time(now)) is some(age)
    and day.plan.plant.is_too_old(vessel.grade, age)
}

// Whether a batch has given the tank milk that had reached the raw limit, since it was last washed.
// Its own opening stock or surplus has no raw age, so that doesn't count, even at a limit of 0.
pub fn is_spoiled(vessel: Vessel, plant: Plant) -> Bool {
  vessel.grade == :pasteurized
    and plant.is_too_old(:raw, vessel.milk.age_when_pasteurized)
    and vessel.milk.portions.any(portion => portion.origin.source.tank() != vessel.id)
}

pub fn has_spoiled_milk(day: Day, position: Size, now: Int) -> Bool {
  claim if 0 <= now < day.tanks_at.size - 1
      and day.tanks_at[now].get(position) is some(before)
      and day.tanks_at[now + 1].get(position) is some(after) {
    is_wet = before.milk.liters > 0 or after.liters_taken_in > before.liters_taken_in
    result == (is_wet and is_spoiled(after, day.plan.plant))
  }

  is_spoiled(day.tanks_at[now + 1][position], day.plan.plant) and has_milk(day, position, now)
}

// Whether any of this milk was pasteurized at or past the raw limit. Unlike `is_spoiled` it goes by
// that age alone, since it also judges milk that has left its tank. The two are meant to differ at
// a raw limit of 0 and at no other: there this counts all pasteurized milk, even opening stock.
pub fn was_too_old_raw(milk: Milk, plant: Plant) -> Bool {
  not milk.has_raw and plant.is_too_old(:raw, milk.age_when_pasteurized)
}

// Why a run is too old. It has each of its ages that has reached the limit, in minutes.
pub data OldRun { liters: Int, raw_age: Int?, hold: Int? }

// Returns none unless this job bottled milk that's too old.
pub fn old_run(runs: [Run], job: Int, plant: Plant) -> OldRun? {
  run = try find_run(runs, job)
  (age, hold) = (run.milk.age_when_pasteurized, run.longest_hold)
  found = OldRun {
    liters: run.milk.liters,
    raw_age: if was_too_old_raw(run.milk, plant) { age } else { none },
    hold: if plant.is_too_old(:pasteurized, hold) { hold } else { none },
  }

  if found.raw_age is none and found.hold is none { none } else { found }
}
