import ./plant { Liters, Stock }

fn holding(liters: Liters, grade: Grade = :raw) -> Vessel {
  Vessel(Tank { id: 1, name: "Tank", grade, capacity: 1000, stock: Stock { liters, age: 10 } })
}

fn fresh(liters: Size) -> Milk {
  Milk.raw(Origin { source: :delivery(1), milked_at: 0 }, liters)
}

test "topping up leaves the age as it was, even over just a film" {
  var silo = holding(each(0, 1, 100))
  silo.fill(fresh(900))
  expect silo.age(30) == 630
}

test "a single liter stops a wash" {
  var silo = holding(1)
  expect not silo.start_wash(30)
  expect silo.milk.liters == 1 and not silo.is_washing()
}

test "a wash shuts the tank while it lasts, and starts its age again" {
  var silo = holding(0)
  expect silo.start_wash(2)
  silo.pass_minute()
  expect silo.room(true) == 0 and silo.age(1) is none
  silo.pass_minute()
  expect silo.room(true) == 1000
  silo.fill(fresh(5))
  expect silo.age(30) == 30
}

test "a pasteurized tank has no room for raw milk" {
  tank = holding(400, grade: :pasteurized)
  expect tank.room(true) == 0 and tank.room(false) == 600
}
