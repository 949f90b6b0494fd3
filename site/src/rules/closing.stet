// Closing a plan's first day, which leaves only what the later days need of it.
import ./calendar { DayNumber, end_of, start_of }
import ./carry { Carry }
import ./day { Day }
import ./floor { are_built_from }
import ./job { Booking, Job, running_on }
import ./labels { label_of }
import ./midnight { are_unchanged, handover }
import ./opening { Opening, opening_of }
import ./plan { Plan }
import ./plant { Tank }
import ./refusal { Refusal }

pub fn close_first_day(plan: Plan) -> Plan {
  // The next day opens just as it did, and each day that remains has the same jobs and limits.
  claim if succeeds and opening_of(result) returns opening {
    is_same_opening(opening, handover(Day(plan)))
  }

  claim if succeeds { keeps_later_days(result, plan) }
  claim if succeeds {
    every tank in result.plant.tanks { tank.reading is none }
  }

  if plan.first_day == plan.last_day { fail Refusal.only_day }
  opening = handover(Day(plan))
  closed = after_midnight(plan, opening)
  proof carried_opening_is_same(closed, opening)
  closed
}

spec fn is_same_opening(after: Opening, before: Opening) -> Bool {
  are_unchanged(after.vessels, before.vessels)
    and identical(after.flushes, before.flushes)
    and identical(after.runs, before.runs)
    and identical(after.shortages, before.shortages)
}

spec fn keeps_later_days(after: Plan, before: Plan) -> Bool {
  after.first_day == before.first_day + 1
    and after.last_day == before.last_day
    and after.plant.raw_limit == before.plant.raw_limit
    and after.plant.pasteurized_limit == before.plant.pasteurized_limit
    and every day in after.first_day..=after.last_day {
      identical(running_on(after.bookings(), day), running_on(before.bookings(), day))
    }
}

spec fn carries(plan: Plan, opening: Opening) -> Bool {
  are_built_from(opening.vessels, plan.plant.tanks)
    and identical(plan.carry.flushes, opening.flushes)
    and identical(plan.carry.runs, opening.runs)
    and opening.shortages.is_empty()
    and every i, tank in plan.plant.tanks {
      tank.stock is none
        and tank.reading is none
        and identical(plan.carry.in_tank(tank.id), opening.vessels[i].leftover())
    }
}

proof fn carried_opening_is_same(plan: Plan, opening: Opening) {
  require carries(plan, opening)
  claim if opening_of(plan) returns own { is_same_opening(own, opening) }
}

proof fn ended_jobs_do_not_matter(bookings: [Booking], midnight: Int, day: DayNumber) {
  require midnight <= start_of(day)
  claim identical(running_on(ending_after(bookings, midnight), day), running_on(bookings, day))

  if not bookings.is_empty() {
    ended_jobs_do_not_matter(bookings[..bookings.size - 1], midnight, day)
  }
}

fn ending_after(bookings: [Booking], midnight: Int) -> List<Booking> {
  bookings.filter(booking => booking.end() > midnight)
}

fn after_midnight(plan: Plan, opening: Opening) -> Plan {
  proved require are_built_from(opening.vessels, plan.plant.tanks) and opening.shortages.is_empty()
  claim if succeeds { carries(result, opening) }
  claim if succeeds { keeps_later_days(result, plan) }

  midnight = end_of(plan.first_day)
  jobs = ending_after(plan.bookings(), midnight).map(booking => booking.job)
  closed = Plan(
    plan.plant.without_stock().without_readings(),
    jobs,
    first_day: plan.first_day + 1,
    last_day: plan.last_day,
    carry: carry_of(plan, opening, jobs.filter(job => job.start < midnight)),
  )

  prove opening.vessels.all_distinct(vessel => vessel.id)
  prove identical(closed.bookings(), ending_after(plan.bookings(), midnight))
  prove every day in closed.first_day..=closed.last_day {
    identical(running_on(closed.bookings(), day), running_on(plan.bookings(), day))
  } by {
    ended_jobs_do_not_matter(plan.bookings(), midnight, day)
  }

  closed
}

fn carry_of(plan: Plan, opening: Opening, running: [Job]) -> Carry {
  claim identical(result.flushes, opening.flushes) and identical(result.runs, opening.runs)
  claim every vessel in opening.vessels {
    if opening.vessels.all_distinct(it => it.id) {
      identical(result.in_tank(vessel.id), vessel.leftover())
    }
  }

  var carry = Carry {
    tanks: opening.vessels.filter_map(vessel => vessel.leftover()),
    flushes: opening.flushes,
    runs: opening.runs,
  }

  var named = Set.of(running.map(job => job.id)), stocked = Set<Int>()
  for origin in carry.origins() {
    match origin.source {
      :stock(tank) | :surplus(tank, _) => _ = stocked.add(tank)
      :delivery(job) => _ = named.add(job)
    }
  }

  for id in stocked {
    tank = plan.stocked_tank(id) else panic("a stock has no tank")
    carry.stocks.push(Tank { ..tank, reading: none })
  }

  carry.labels = named.keys().map(job => label_of(plan, job) else panic("a job has no label"))
  carry
}
