import ../rules/fixtures { bottling, delivery, plan_of, small_plant, wash }
import ../rules/random_plans { random_plan, random_week }

fn stretch(job: Job, minutes: Int) -> Booking {
  plan = plan_of([job])
  stretched(plan, plan.bookings()[0], minutes, 1).bookings()[0]
}

test "a job's end stops at midnight, and five minutes after its start" {
  job = each(delivery(1003, 4000), wash(1003, 1))
  expect stretch(job, 1440).end() == 1440
  expect stretch(job, -1440).end() == 1008
}

test "a slow run or a short wash isn't resized the wrong way" {
  var plant = small_plant
  plant.machines[2].rate = 300
  plan = plan_of([bottling(0, 420)], plant: plant)
  expect stretched(plan, plan.bookings()[0], 5, 1) == plan
  expect stretch(wash(0, 1).with_size(2), -30).end() == 2
}

test "a job's end may pass midnight, for up to 24 hours, and a night job's stays past it" {
  // The run's 2,250 liters would end at 00:05, and are rounded to 2,300.
  (job, earliest) = each((bottling(1400, 6000), 1446), (wash(1400, 1).with_size(120), 1445))
  plan = plan_of([job], days: 2)
  expect stretched(plan, plan.bookings()[0], 1440, 1).bookings()[0].end() == 2840
  expect stretched(plan, plan.bookings()[0], -1440, 2).bookings()[0].end() == earliest
}

test "no job's end moves against the drag, or off the day" (seed: u32, minutes: i8) {
  set_time_limit(120s)
  for plan in [random_plan(seed), random_week(seed)] {
    for day in plan.days() {
      for before in plan.bookings().filter(booking => booking.is_on(day)) {
        changed = stretched(plan, before, minutes, day)
        after = changed.booking(changed.job(before.job.id) else panic("the job has gone"))
        expect (after.end() - before.end()) * minutes >= 0 and after.is_on(day)
        expect (after.job.liters() - before.job.liters()) * minutes >= 0
      }
    }
  }
}
