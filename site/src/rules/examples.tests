import ./answers { troubles }

test "the example goes wrong only where it's meant to" {
  expect troubles(example_plan()) == [
    (at(12, 10), :hitch(:overflow, 5, silo_1, 12_000)),
    (at(13, 6), :hitch(:dry, 16, tank_b, 8250)),
    (at(15, 0), :hitch(:wash_refused, 22, silo_2, 400)),
    (at(21, 0), :too_old(silo_2)),
  ]
}
