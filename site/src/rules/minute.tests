// Flows that share a minute happen at once, whichever of them is played first.
import ./day { Day }
import ./fixtures { bottling, delivery, north, pasteurizing, plan_of, small_plant, south }
import ./milk { Milk }
import ./plan { Plan }
import ./plant { Stock }
import ./random_plans { random_plan }
import ./week { Week }

// Returns the minutes in which a run passed on any milk, after its flush.
fn flowing_minutes(day: Day, run: Booking) -> List<Int> {
  shortfalls = day.shortfalls.filter(short => short.job == run.job.id)
  var minutes = List<Int>(), moved = 0
  for now in run.job.start..run.end() {
    liters = run.due_in(now) - (shortfalls.first_where(short => short.minute == now)?.liters else 0)
    moved += liters
    if liters > 0 and moved > run.machine.flush { minutes.push(now) }
  }

  minutes
}

fn milk_after(day: Day, now: Int, tank: Int) -> Milk {
  day.tanks_at[now + 1][day.closing.position(tank)].milk
}

fn unlisted(upstream: Milk, downstream: Milk) -> List<Origin> {
  listed = downstream.portions.map(portion => portion.origin)
  upstream.portions.map(portion => portion.origin).filter(origin => not listed.has(origin))
}

fn expect_all_passed_on(plan: Plan) {
  week = Week(plan)
  day = week.day(1)
  for run in plan.bookings() {
    if run.job.kind() is :delivery | :wash { continue }
    for now in flowing_minutes(day, run) {
      upstream = milk_after(day, now, run.job.tanks()[0])
      if run.job.work is :pasteurizing(_, _, tank) {
        batch = milk_after(day, now, tank)
        expect unlisted(upstream, batch) == []
        expect upstream.portions.all(it => batch.age_when_pasteurized >= now - it.origin.milked_at)
      } else {
        bottles = week.bottled_by(run.job.id)?.milk else panic("nothing was bottled")
        expect unlisted(upstream, bottles) == []
        expect bottles.age_when_pasteurized >= upstream.age_when_pasteurized
      }
    }
  }
}

// These jobs last a few minutes, so that one often starts in another's last.
type Few = Int where 0 <= it <= 7
data Burst { kind: Few, start: Few, size: Few, is_north: Bool }

fn Burst.job(self) -> Job {
  (liters, silo) = (110 + 40 * @size, if @is_north { north } else { south })
  match @kind % 3 {
    0 => delivery(@start, liters, silo: silo, age: 8 * @size)
    1 => pasteurizing(@start, liters, silo: silo)
    else => bottling(@start, liters)
  }
}

test "short runs pass on all that's in their tanks, full or not" (bursts: [Burst; 8]) {
  set_time_limit(120s)
  var plant = small_plant
  if each(false, true) {
    plant.tanks[0].stock = Stock { liters: 10_000, age: 20 }
    plant.tanks[2].stock = Stock { liters: 5000, age: 2 }
  }

  expect_all_passed_on(plan_of(bursts.map(burst => burst.job()), plant: plant))
}

test "any day's runs pass on all that's in their tanks" (seed: u32) {
  set_time_limit(120s)
  expect_all_passed_on(random_plan(seed))
}
