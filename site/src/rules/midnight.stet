// What one day hands over to the next.
import ./calendar { end_of }
import ./day { Day, play_day }
import ./floor { Flush }
import ./milk { Source }
import ./opening { Opening }
import ./runs { share_bottled_by, share_of_run }
import ./vessel { Vessel }

// Whether each tank has the very same liters, deliveries, traces and ages, and the same wash.
pub spec fn are_unchanged(after: [Vessel], before: [Vessel]) -> Bool {
  after.size == before.size and every i, vessel in before {
    after[i].is_same_tank(vessel)
      and identical(after[i].milk, vessel.milk)
      and after[i].wash_minutes_left == vessel.wash_minutes_left
  }
}

// Returns what the next day opens with.
pub fn handover(day: Day) -> Opening {
  claim are_unchanged(result.vessels, day.closing.vessels) and result.shortages.is_empty()

  // A night run takes along just the liters of each delivery that it has bottled so far.
  claim every booking in day.bookings {
    every source: Source {
      job = booking.job.id
      if booking.end() > end_of(day.number) {
        share_of_run(result.runs, job, source)
          == share_of_run(day.opening.runs, job, source)
            + share_bottled_by(day.closing.exits, job, source)
      }
    }
  }

  running = day.bookings.filter(booking => booking.end() > end_of(day.number)).map(it => it.job.id)
  Opening {
    vessels: day.closing.vessels.map(vessel => vessel.on_next_day()),
    flushes: running.map(job => Flush { job, liters: day.closing.liters_flushed(job) }),
    runs: day.runs_by_midnight().filter(run => running.has(run.job)),
  }
}

pub fn day_after(day: Day) -> Day {
  require day.number < day.plan.last_day
  claim result.number == day.number + 1
    and are_unchanged(result.opening.vessels, day.closing.vessels)
  claim result.opening.shortages.is_empty()
  claim if day.is_true_to(day.plan) { result.is_true_to(day.plan) }

  play_day(day.plan, day.number + 1, handover(day))
}
