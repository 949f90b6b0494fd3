import ./examples { filler_1 }
import ./fixtures {
  bottling, buffer, delivery, earlier_plan, north, pasteurizing, plan_of, small_plant, wash,
}
import ./plan_file { read_plan }

expect plan_of([delivery(0, 100, silo: buffer)]) fails Refusal.raw_into_pasteurized
expect plan_of([bottling(0, 100, tank: north)]) fails Refusal.bottling_raw
expect plan_of([pasteurizing(0, 100, silo: buffer)]) fails Refusal.not_a_silo
expect plan_of([wash(0, 99)]) fails Refusal.no_such_tank
expect plan_of([Job { ..delivery(0, 100), machine: filler_1 }]) fails Refusal.wrong_machine
expect Plan(small_plant, [delivery(0, 1), delivery(9, 1)]) fails Refusal.repeated_id
expect plan_of([Job { ..delivery(61, 100, age: 0), start: 60 }]) fails Refusal.not_yet_milked

test "a tanker may be held until it's 240 hours old, but not a minute longer" {
  plan = plan_of([delivery(60, 100, age: 239)])
  expect plan.with_job_at(plan.jobs[0], 120, 1).jobs[0].milked_at() == 120 - 240 * 60
  expect plan.with_job_at(plan.jobs[0], 121, 1) fails Refusal.kept_too_long
}

test "a job may end at midnight, but not a liter later" {
  expect plan_of([delivery(1430, 2000)]).bookings()[0].end() == 1440
  expect plan_of([delivery(1430, 2001)]) fails Refusal.past_last_midnight
}

test "a job of up to 24 hours may run past midnight, if the plan has the next day" {
  expect plan_of([bottling(1430, 72_000)], days: 2).bookings()[0].end() == 2870
  expect plan_of([bottling(1430, 72_001)], days: 2) fails Refusal.over_a_day
  expect plan_of([delivery(2870, 2001)], days: 2) fails Refusal.past_last_midnight
}

test "a job that's slid along a day stays on it" {
  plan = plan_of([wash(1500, north), wash(1420, north), wash(3000, north)], days: 3)
  (job, day, earliest, latest) = each((0, 2, 1440, 2879), (1, 2, 1381, 2879), (2, 3, 2880, 4260))
  expect plan.with_job_at(plan.jobs[job], -9999, day).jobs[job].start == earliest
  expect plan.with_job_at(plan.jobs[job], 9999, day).jobs[job].start == latest
}

test "a copied day has new jobs like those that start on the last" {
  plan = plan_of([wash(1420, north), delivery(1500, 100, age: 3), bottling(2000, 500)], days: 2)
  expect plan.with_copied_day().jobs
    == plan.jobs
      + [Job { ..delivery(2940, 100, age: 3), id: 4 }, Job { ..bottling(3440, 500), id: 5 }]
  expect plan.with_copied_day().without_last_day() == plan
}

test "a plan has one to seven days" {
  week = plan_of([], days: 6).with_empty_day()
  expect week.days() == [1, 2, 3, 4, 5, 6, 7]
  expect week.with_empty_day() fails Refusal.too_many_days
  expect week.with_copied_day() fails Refusal.too_many_days
  expect plan_of([]).without_last_day() fails Refusal.only_day
}

test "the last day stays while a job runs into it" {
  expect plan_of([wash(1380, north)], days: 2).without_last_day() == plan_of([wash(1380, north)])
  expect plan_of([wash(1381, north)], days: 2).without_last_day() fails Refusal.runs_into_last_day(
    "Wash"
  )
}

test "clearing a day leaves the job that runs into it" {
  plan =
    plan_of([wash(1420, north), wash(1440, north), wash(2870, north), wash(2880, north)], days: 3)
  expect plan.without_jobs_on(2).job_ids() == [1, 4]
}

test "a file can't have eight days, or a job that ends after its last" {
  plan = plan_of([wash(1420, north)], days: 2)
  text = json.encode(plan)
  expect read_plan(text) == plan
  expect read_plan(text.replace(`"last_day":2`, `"last_day":7`)) is not none
  expect read_plan(text.replace(`"last_day":2`, `"last_day":` + each("0", "1", "8"))) is none
}

test "a plan reads back from JSON, unless it was edited to break a rule" {
  plan = plan_of([delivery(60, 1234)])
  text = json.encode(plan)
  expect json.try_decode<Plan>(text) == plan
  expect json.try_decode<Plan>(text.replace("[1234,1,", "[1234,2,")) is not none
  expect json.try_decode<Plan>(text.replace("[1234,1,", "[1234,3,")) is none
}

test "an earlier plan's jobs are read as they were" {
  expect json.decode<Plan>(earlier_plan).days() == [1]
  expect json.decode<Plan>(earlier_plan).jobs.map(job => (job.start, job.work)) == [
    (1140, :delivery(3000, 1, 1140 - 33 * 60)),
    (1170, :pasteurizing(2000, 1, 2)),
    (1200, :bottling(1900, 2)),
    (1230, :wash(45, 2, true)),
  ]
}

test "an earlier plan opens with any age that it could have had" {
  hours = each(0..241)
  plan = json.decode<Plan>(earlier_plan.replace("[3000,1,33]", "[3000,1,{hours}]"))
  expect plan.jobs[0].milked_at() == 1140 - 60 * hours
}

test "reading a plan numbers machines that share a name, which a tank may have too" {
  plan = plan_of([delivery(60, 1234)])
  var renamed = small_plant
  (renamed.tanks[0].name, renamed.machines[4].name) = ("Bay", "bay (2)")
  text = json.encode(plan).replace("North", "Bay").replace("Side bay", "bay")
  expect read_plan(text) == Plan(renamed, plan.jobs)
}
