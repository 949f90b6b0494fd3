import ../rules/fixtures { delivery, plan_of, wash }

fn stretch(job: Job, minutes: Int) -> Booking {
  plan = plan_of([job])
  stretched(plan, plan.bookings()[0], minutes).bookings()[0]
}

test "a job's end stops at midnight, and five minutes after its start" {
  job = each(delivery(1003, 4000), wash(1003, 1))
  expect stretch(job, 1440).end() == 1440
  expect stretch(job, -1440).end() == 1008
}
