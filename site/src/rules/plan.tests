import ./fixtures {
  bottling, buffer, delivery, filler, north, pasteurizing, plan_of, small_plant, wash,
}

expect plan_of([delivery(0, 100, silo: buffer)]) fails Refusal.raw_into_pasteurized
expect plan_of([bottling(0, 100, tank: north)]) fails Refusal.bottling_raw
expect plan_of([pasteurizing(0, 100, silo: buffer)]) fails Refusal.not_a_silo
expect plan_of([wash(0, 99)]) fails Refusal.no_such_tank
expect plan_of([Job { ..delivery(0, 100), machine: filler }]) fails Refusal.wrong_machine
expect Plan(small_plant, [delivery(0, 1), delivery(9, 1)]) fails Refusal.repeated_id

test "a job may end at midnight, but not a liter later" {
  expect plan_of([delivery(1430, 2000)]).bookings()[0].end() == 1440
  expect plan_of([delivery(1430, 2001)]) fails Refusal.past_midnight
}

test "a plan reads back from JSON, unless it was edited to break a rule" {
  plan = plan_of([delivery(60, 1234)])
  text = json.encode(plan)
  expect json.try_decode<Plan>(text) == plan
  expect json.try_decode<Plan>(text.replace("[1234,1,", "[1234,2,")) is not none
  expect json.try_decode<Plan>(text.replace("[1234,1,", "[1234,3,")) is none
}
