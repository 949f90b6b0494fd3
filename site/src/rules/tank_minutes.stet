// What goes on in one tank during one minute of a day. A tank goes by its position in the plant.
import ./day { Day }

// Whether any milk is in a tank during a minute, even if it only passes through.
pub fn has_milk(day: Day, position: Size, now: Int) -> Bool {
  before = day.tanks_at[now][position]
  after = day.tanks_at[now + 1][position]
  (before.milk.liters > 0 and not after.is_clean())
    or after.liters_taken_in > before.liters_taken_in
}

// A wash of one minute is over as that minute ends, so only the plan shows it.
pub fn is_washing(day: Day, position: Size, now: Int) -> Bool {
  if day.tanks_at[now][position].is_washing() { return true }
  after = day.tanks_at[now + 1][position]
  after.is_clean()
    and day.bookings.any(
      it => it.job.start == day.time(now) and it.job.work is :wash(_, tank, _) and tank == after.id
    )
}
