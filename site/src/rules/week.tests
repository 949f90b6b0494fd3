// The figures here were worked out by hand.
import ./answers { figures, troubles }
import ./examples { bay_2, example_plan, silo_1, tank_a }
import ./fixtures { example_with_pints, in_bare_plant, night_jobs, spoiling_jobs, wash }
import ./job { Job }
import ./trials { whole_runs }

// Returns a run's liters, its oldest raw and its longest hold.
fn run_of(week: Week, job: Int) -> (Int, Int, Int) {
  run = week.bottled_by(job) else panic("nothing was bottled")
  (run.milk.liters, run.milk.age_when_pasteurized, run.longest_hold)
}

test "each tank opens a day as it closed the one before" {
  plan = example_plan().with_empty_day()
  expect troubles(plan, day: 1) == troubles(example_plan(), day: 1)
  expect Week(plan).day(2).tanks_at[0].map(tank => (tank.milk.liters, tank.age(1440)))
    == [(12_000, 20 * 60), (22_400, 39 * 60), (21_000, 8 * 60), (0, 359), (8250, 14 * 60 + 29)]
  expect troubles(plan, day: 2) == [(0, :too_old(2)), (211, :too_old(5)), (960, :too_old(1))]
}

test "a run has yesterday's milk and traces, and a night wash takes the traces away" {
  plan = example_with_pints()
  week = Week(plan)
  expect run_of(week, 24) == (11_700, 15 * 60 + 59, 9 * 60 + 17)
  expect week.recall(:delivery(7)) == [Reach { job: 24, liters: 11_700 }]
  for farm in 3..=5 {
    expect week.recall(:delivery(farm)).last() == Reach { job: 24, liters: 0 }
  }

  night_wash = Job { ..wash(1410, tank_a, minutes: 45), id: 25 }
  washed = Week(plan.with_job(night_wash))
  expect run_of(washed, 24) == (11_700, 9 * 60 + 59, 2 * 60 + 17)
  expect washed.bottled_by(24)?.milk.portions.size == 1
  expect troubles(plan.with_job(night_wash.with_size(120)), day: 2)
    .has((61, :hitch(:held_back, 23, 4, 5800)))
}

test "a night job has one flush, and each day has its own balance" {
  plan = in_bare_plant(night_jobs)
  week = Week(plan)
  expect troubles(plan, day: each(1, 2)).is_empty()
  expect figures(week.day(1)) == [0, 9000, 7800, 900, 300]
  expect figures(week.day(2)) == [7800, 9000, 6000, 10_800, 0]
  expect week.account(:delivery(1))
    == Account { received: 18_000, in_tanks: 6000, bottled: 11_700, lost: 300 }
  expect run_of(week, 3) == (11_700, 4 * 60 + 9, 2 * 60 + 6)
  for day in week.days { expect whole_runs(day) == week.runs }
}

test "a clash is listed on the days that it falls on" {
  after = in_bare_plant(night_jobs + [night_jobs[0].with_start(1455)])
  expect troubles(after, day: 1) == [] and troubles(after, day: 2) == [(15, :clash(1, 4))]
  across = in_bare_plant(night_jobs + [night_jobs[0].with_start(1435)])
  expect troubles(across, day: 1) == [(1435, :clash(1, 4))]
    and troubles(across, day: 2) == [(0, :clash(1, 4))]
}

test "an overflow that spans midnight has each day's own liters" {
  plan = in_bare_plant([night_jobs[0].with_start(1230).with_size(72_000)])
  expect troubles(plan, day: 1) == [(1430, :hitch(:overflow, 1, 1, 3000))]
  expect troubles(plan, day: 2) == [(0, :hitch(:overflow, 1, 1, 9000))]
}

test "a tank stays spoiled overnight" {
  plan = in_bare_plant(spoiling_jobs)
  expect troubles(plan, day: 1) == [(780, :too_old(1)), (1201, :spoiled(5))]
  expect troubles(plan, day: 2) == [(0, :spoiled(5)), (120, :bottled_too_old(3))]
  expect run_of(Week(plan), 3).1 == 43 * 60 + 59
}

test "a night run whose milk gets too old after midnight is a problem on both days" {
  stale = Job { ..night_jobs[0], machine: bay_2, start: 1445, work: :delivery(100, silo_1, -1000) }
  plan = in_bare_plant(night_jobs + [stale])
  expect troubles(plan, day: 1) == [(1430, :bottled_too_old(3))]
  expect troubles(plan, day: 2).has((0, :bottled_too_old(3)))
}

test "a copied day starts from the first one's milk" {
  plan = example_plan().with_copied_day()
  expect figures(Week(plan).day(2)) == [63_650, 157_000, 90_650, 112_200, 17_800]
  expect troubles(plan, day: 2).has((30, :hitch(:dry, 35, 4, 15_000)))
}
