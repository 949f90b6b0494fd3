import ../rules/fixtures { plan_of, south, wash }
import ../rules/model { Model, ModelTank }
import ../rules/random_plans { random_plan }

test "a wash of one minute is drawn as a wash" {
  day = Day(plan_of([wash(10, south).with_size(1)]))
  expect stretches_of(day, 1).map(stretch => (stretch.span.from, stretch.condition))
    == [(0, :clean), (10, :washing), (11, :clean)]
}

fn expected_condition(model: Model, held: ModelTank, now: Int) -> Condition {
  if now < held.shut_until { return :washing }
  age = held.age(now) else return :clean
  if not held.is_wet { return :unwashed }
  if held.milk.raw_age is some(raw) and raw >= 60 * model.plant.raw_limit { return :too_old }
  hours = if held.tank.grade == :raw {
    model.plant.raw_limit
  } else {
    model.plant.pasteurized_limit
  }

  if age >= 60 * hours { :too_old } else if age >= 45 * hours { :aging } else { :fresh }
}

test "each tank's strip matches the model at every minute" (seed: u32) {
  set_time_limit(120s)
  day = Day(random_plan(seed))
  strips = List.filled_by(day.plan.plant.tanks.size, position => stretches_of(day, position))
  var model = Model(day.plan)
  for now in 0..1440 {
    model.play(now)
    for position, held in model.tanks {
      drawn = strips[position].first_where(stretch => stretch.span.from <= now < stretch.span.to)
      expect drawn?.condition == expected_condition(model, held, now)
    }
  }
}
