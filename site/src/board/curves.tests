import ../rules/fixtures { plan_of, south, wash }

test "a wash of one minute is drawn as a wash" {
  day = Day(plan_of([wash(10, south).with_size(1)]))
  expect stretches_of(day, 1).map(stretch => (stretch.span.from, stretch.condition))
    == [(0, :clean), (10, :washing), (11, :clean)]
}
