// What goes on in one tank during one minute of a day. A tank goes by its position in the plant.
import ./calendar { Minute }
import ./day { Day }

// Whether any milk is in a tank during a minute, even if it only passes through.
pub fn has_milk(day: Day, position: Size, now: Int) -> Bool {
  before = day.tanks_at[now][position]
  after = day.tanks_at[now + 1][position]
  (before.milk.liters > 0 and not after.is_clean())
    or after.liters_taken_in > before.liters_taken_in
}

// A wash of one minute is over as that minute ends, so only the plan shows it.
pub fn is_washing(day: Day, position: Size, now: Int) -> Bool {
  if day.tanks_at[now][position].is_washing() { return true }
  after = day.tanks_at[now + 1][position]
  after.is_clean()
    and day.bookings.any(
      it => it.job.start == day.time(now) and it.job.work is :wash(_, tank, _) and tank == after.id
    )
}

// The film in an empty tank is only a problem once fresh milk touches it.
pub fn is_too_old(day: Day, position: Size, now: Minute) -> Bool {
  // Milk that stands in a tank, or has just come in, never reaches its limit unflagged.
  claim if now < day.tanks_at.size - 1
      and day.tanks_at[now].get(position) is some(before)
      and day.tanks_at[now + 1].get(position) is some(after) {
    is_wet = before.milk.liters > 0 or after.liters_taken_in > before.liters_taken_in
    hours = if after.grade == :raw {
      day.plan.plant.raw_limit
    } else {
      day.plan.plant.pasteurized_limit
    }

    result == (is_wet and after.age(day.time(now)) is some(minutes) and minutes >= 60 * hours)
  }

  vessel = day.tanks_at[now + 1][position]
  has_milk(day, position, now)
    and vessel.age(day.time(now)) is some(age)
    and day.plan.plant.is_too_old(vessel.grade, age)
}

pub fn has_spoiled_milk(day: Day, position: Size, now: Int) -> Bool {
  claim if 0 <= now < day.tanks_at.size - 1
      and day.tanks_at[now].get(position) is some(before)
      and day.tanks_at[now + 1].get(position) is some(after) {
    is_wet = before.milk.liters > 0 or after.liters_taken_in > before.liters_taken_in
    result == (is_wet and after.is_spoiled(day.plan.plant))
  }

  day.tanks_at[now + 1][position].is_spoiled(day.plan.plant) and has_milk(day, position, now)
}
