import ../rules/fixtures { bottling, delivery, plan_of, small_plant, wash }
import ../rules/random_plans { random_plan }

fn stretch(job: Job, minutes: Int) -> Booking {
  plan = plan_of([job])
  stretched(plan, plan.bookings()[0], minutes).bookings()[0]
}

test "a job's end stops at midnight, and five minutes after its start" {
  job = each(delivery(1003, 4000), wash(1003, 1))
  expect stretch(job, 1440).end() == 1440
  expect stretch(job, -1440).end() == 1008
}

test "a slow run or a short wash isn't resized the wrong way" {
  var plant = small_plant
  plant.machines[2].rate = 300
  plan = plan_of([bottling(0, 420)], plant: plant)
  expect stretched(plan, plan.bookings()[0], 5) == plan
  expect stretch(wash(0, 1).with_size(2), -30).end() == 2
}

test "no job's end moves against the drag" (seed: u32, minutes: i8) {
  plan = random_plan(seed)
  for before in plan.bookings() {
    changed = stretched(plan, before, minutes)
    after = changed.booking(changed.job(before.job.id) else panic("the job has gone"))
    expect (after.end() - before.end()) * minutes >= 0
    expect (after.job.liters() - before.job.liters()) * minutes >= 0
  }
}
