// One day of a plan, played out from midnight to midnight.
import ./calendar { DayNumber, Minute, Time, day_minutes, end_of, start_of, time_on }
import ./floor {
  Exit, Floor, are_same_tanks, has_bottled, keeps_exits, liters_in, liters_out, share_in,
}
import ./job { Booking, delivered_on }
import ./milk { Origin, Source }
import ./minute { Shortfall, delivered_by, delivered_from, lists_its_tank, play, washes }
import ./opening { Opening, ages_are_true, are_true_to, is_planned, opening_of }
import ./plan { Plan }
import ./runs { Run, with_bottled }
import ./vessel { Vessel }

// It holds nothing from after its closing midnight, so whole runs are in a Week. Its minutes count
// from its own midnight, while jobs and milk keep the plan's times.
pub data Day {
  plan: Plan,
  number: DayNumber,
  // The jobs that run during any of it, in the order that they start.
  bookings: List<Booking>,
  opening: Opening,
  // The tanks as each minute begins, and then at the closing midnight, in the plant's order.
  tanks_at: Frozen<List<List<Vessel>>>,
  // What had left the plant at each of those times.
  exits_at: ProofOnly<List<List<Exit>>>,
  closing: Floor,
  shortfalls: List<Shortfall>,
}

pub data Balance { opening: Int, delivered: Int, in_tanks: Int, bottled: Int, lost: Int }

// Over this minute each tank keeps its list of deliveries and its ages, unless a wash in the plan
// finds it empty. `carried_milk_ages` says what that means for the age that's shown.
spec fn only_washes_reset(plan: Plan, before: [Vessel], after: [Vessel], now: Int) -> Bool {
  are_same_tanks(after, before) and every i, vessel in before {
    after[i].milk.carries(vessel.milk) or any job in plan.jobs { washes(job, vessel, now) }
  }
}

// Each run that bottles anything between `before` and `after` lists all that its tank did.
spec fn runs_are_traced(plan: Plan, tanks: [Vessel], before: [Exit], after: [Exit]) -> Bool {
  every id: Int {
    if has_bottled(id, after, before) {
      any job in plan.jobs { job.id == id and lists_its_tank(job, tanks, after) }
    }
  }
}

// At every minute the tanks are the plant's own, and no milk is fresher than the plan says. The day
// receives what it opens with and what the plan's tankers bring.
pub spec fn Day.is_true_to(self, plan: Plan) -> Bool {
  identical(@plan, plan)
    and @tanks_at.size == day_minutes + 1
    and identical(@tanks_at[0], @opening.vessels)
    and identical(@tanks_at[day_minutes], @closing.vessels)
    and (every tanks in @tanks_at { are_true_to(plan, tanks) })
    and every source: Source {
      @closing.received.share(source)
        == share_in(@opening.vessels, source) + due_on(plan, source, @number)
    }
}

spec fn due_on(plan: Plan, source: Source, day: DayNumber) -> Int {
  delivered_from(plan.bookings(), source, end_of(day))
    - delivered_from(plan.bookings(), source, start_of(day))
}

// Plays the plan's first day.
pub fn Day.new(plan: Plan) -> Day {
  claim result.number == plan.first_day and result.is_true_to(plan)
  claim result.opening.begins(plan)
  claim if plan.first_day == 1 {
    liters_in(result.opening.vessels) == plan.plant.tanks.sum(tank => tank.opening_liters())
  }

  play_day(plan, plan.first_day, opening_of(plan))
}

pub fn play_day(plan: Plan, number: DayNumber, opening: Opening) -> Day {
  claim identical(result.plan, plan)
    and result.number == number
    and identical(result.opening, opening)

  // Every liter that the day opens with or brings in is in a tank, bottled or recorded as lost.
  spec books = result.balance()
  claim books.opening + books.delivered == books.in_tanks + books.bottled + books.lost

  // That holds under each delivery's own name, and each opening stock's.
  claim every source: Source {
    result.closing.received.share(source)
      == share_in(opening.vessels, source) + due_on(plan, source, number)
  }

  // At every minute, the tanks are those that it opened with, and only a wash has reset any.
  claim result.tanks_at.size == day_minutes + 1
  claim identical(result.tanks_at[0], opening.vessels)
    and identical(result.tanks_at[day_minutes], result.closing.vessels)
  claim every tanks in result.tanks_at { are_same_tanks(tanks, opening.vessels) }
  claim every now in 0..day_minutes {
    only_washes_reset(plan, result.tanks_at[now], result.tanks_at[now + 1], start_of(number) + now)
  }

  // No milk is ever passed off as fresher than the plan says it is.
  claim if ages_are_true(plan, opening.vessels) {
    every tanks in result.tanks_at { ages_are_true(plan, tanks) }
  }

  // In every minute that it bottles, a run takes its tank's list, both as the minute begins and as
  // it ends. It still has that at midnight.
  claim result.exits_at.size == day_minutes + 1
  claim result.exits_at[0].is_empty() and result.exits_at[day_minutes] == result.closing.exits
  claim every now in 0..day_minutes {
    runs_are_traced(plan, result.tanks_at[now], result.exits_at[now], result.exits_at[now + 1])
  }

  claim every now in 0..day_minutes {
    runs_are_traced(plan, result.tanks_at[now + 1], result.exits_at[now], result.exits_at[now + 1])
  }

  claim every exits in result.exits_at { keeps_exits(result.closing.exits, exits) }

  bookings = plan.bookings_on(number)
  start = start_of(number)
  var floor = Floor(opening.vessels, opening.flushes), shortfalls = List<Shortfall>()
  var tanks_at: List<List<Vessel>> = [floor.vessels]
  spec var exits_at: List<List<Exit>> = [floor.exits]
  for now in 0..day_minutes {
    invariant floor.received.liters
      == liters_in(opening.vessels)
        + delivered_by(bookings, start + now)
        - delivered_by(bookings, start)
    invariant every source: Source {
      floor.received.share(source) - share_in(opening.vessels, source)
        == delivered_from(bookings, source, start + now) - delivered_from(bookings, source, start)
    }

    invariant tanks_at.size == now + 1 and identical(tanks_at[now], floor.vessels)
    invariant every tanks in tanks_at { are_same_tanks(tanks, opening.vessels) }
    invariant every then in 0..now {
      only_washes_reset(plan, tanks_at[then], tanks_at[then + 1], start + then)
    }

    invariant every origin: Origin {
      if ages_are_true(plan, opening.vessels) and floor.received.has(origin) {
        is_planned(plan, origin)
      }
    }

    invariant if ages_are_true(plan, opening.vessels) {
      every tanks in tanks_at { ages_are_true(plan, tanks) }
    }

    invariant exits_at.size == now + 1
      and exits_at[0].is_empty()
      and identical(exits_at[now], floor.exits)
    invariant every then in 0..now {
      runs_are_traced(plan, tanks_at[then], exits_at[then], exits_at[then + 1])
    }

    invariant every then in 0..now {
      runs_are_traced(plan, tanks_at[then + 1], exits_at[then], exits_at[then + 1])
    }

    invariant every exits in exits_at { keeps_exits(floor.exits, exits) }

    shortfalls += play(edit floor, bookings, start + now)
    tanks_at.push(floor.vessels)
    spec exits_at += [floor.exits]
  }

  prove every source: Source {
    delivered_from(bookings, source, end_of(number)) - delivered_from(bookings, source, start)
      == due_on(plan, source, number)
  } by {
    brought_between(bookings, source, number)
    brought_between(plan.bookings(), source, number)
  }

  prove delivered_by(bookings, end_of(number)) - delivered_by(bookings, start)
    == bookings.sum(booking => booking.brought_on(number))
  prove liters_out(floor.exits) == liters_bottled(floor.exits) + liters_lost(floor.exits)
  Day {
    plan,
    number,
    bookings,
    opening,
    tanks_at: Frozen.of(tanks_at),
    exits_at: proof_only(exits_at),
    closing: floor,
    shortfalls,
  }
}

proof fn brought_between(bookings: [Booking], source: Source, day: DayNumber) {
  claim delivered_on(bookings, source, day)
    == delivered_from(bookings, source, end_of(day))
      - delivered_from(bookings, source, start_of(day))
}

fn liters_bottled(exits: [Exit]) -> Int {
  exits.sum(exit => if exit.outlet.fate == :bottled { exit.milk.liters } else { 0 })
}

fn liters_lost(exits: [Exit]) -> Int {
  exits.sum(exit => if exit.outlet.fate is :lost(_) { exit.milk.liters } else { 0 })
}

// The liters delivered come from the plan, and what became of them from playing it out. Those that
// a dip found missing are in the opening stock, and are lost.
pub fn Day.balance(self) -> Balance {
  missing = @opening.shortages.sum(shortage => shortage.milk.liters)
  Balance {
    opening: @opening.vessels.sum(vessel => vessel.milk.liters) + missing,
    delivered: @bookings.sum(booking => booking.brought_on(@number)),
    in_tanks: @closing.vessels.sum(vessel => vessel.milk.liters),
    bottled: liters_bottled(@closing.exits),
    lost: liters_lost(@closing.exits) + missing,
  }
}

pub fn Day.runs_by_midnight(self) -> List<Run> { with_bottled(@opening.runs, @closing.exits) }

pub fn Day.time(self, minute: Minute) -> Time { time_on(@number, minute) }
