import ./fixtures { small_plant }

fn small_floor() -> Floor { Floor(small_plant.tanks.map(tank => Vessel(tank))) }

fn levels(floor: Floor) -> List<Int> { floor.vessels.map(vessel => vessel.milk.liters) }

fn exits(floor: Floor) -> List<(Fate, Int)> {
  floor.exits.map(exit => (exit.outlet.fate, exit.milk.liters))
}

test "what doesn't fit in a silo is received all the same, and lost" {
  var floor = small_floor()
  expect floor.unload(1, 0, 0, 4500, 0) == 4000
  expect floor.received.liters == 10_500 and levels(floor) == [10_000, 0, 0]
  expect exits(floor) == [(:lost(:overflow), 500)]
}

test "raw milk can't be forced into a pasteurized tank" {
  var floor = small_floor()
  expect floor.unload(1, 0, 2, 300, 0) == 0
  expect floor.vessels[2].milk.portions.is_empty()
}

test "a pasteurizer stops at a full tank, and a filler at an empty one" {
  var floor = small_floor()
  expect floor.pasteurize(0, 2, 9000, 0) == 5000
  expect floor.send_out(2, Outlet { job: 1, fate: :bottled }, 9000, 45) == 5000
  expect levels(floor) == [1000, 0, 0] and exits(floor) == [(:bottled, 5000)]
  expect floor.exits[0].longest_hold == 45
}
