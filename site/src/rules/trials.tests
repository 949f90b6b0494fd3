import ./day { play_day }
import ./fixtures { closed_example }
import ./problems { problems_in, problems_on }
import ./random_plans { random_plan, random_week }
import ./week { Week }

test "a sketch of a day finds no problem that isn't there, so it costs Fix nothing" (seed: u32) {
  set_time_limit(120s)
  week = Week(random_week(seed))
  last = week.day(week.plan.last_day)
  sketch = play_day(week.plan, last.number, sketched_opening(last))
  expect sketch.balance() == last.balance()
  (runs, problems) = (whole_runs(sketch), problems_on(week, last.number))

  // A tank whose oldest milk is its own opening stock isn't seen to be spoiled until its next
  // batch.
  for problem in problems_in(sketch, runs) {
    real = problems.first_where(it => it.trouble == problem.trouble) else panic("a false alarm")
    expect problem.extent(sketch, runs).is_within(real.extent(last, week.runs))
    expect problem == real or problem.trouble is :spoiled(_)
  }
}

test "a change is tried just once on day 1" (seed: u32) {
  set_time_limit(120s)
  day = Day(random_plan(seed))
  expect trial_openings(day) == [day.opening]
}

test "on a day that opens with mixed milk, a change is tried on a sketch and then in full" {
  day = Day(closed_example())
  expect trial_openings(day) == [sketched_opening(day), day.opening]
}
