import ./fixtures { buffer, small_plant }
import ./plant { Stock, Tank }

test "a tank's own stock never spoils it, but counts as too old raw at a limit of 0" {
  plant = Plant { ..small_plant, raw_limit: each(0, 1) }
  tank = plant.tank(buffer) else panic("there's no buffer")
  stocked = Vessel(Tank { ..tank, stock: Stock { liters: 500, age: 30 } })
  expect not is_spoiled(stocked, plant)
  expect was_too_old_raw(stocked.milk, plant) == (plant.raw_limit == 0)
}
