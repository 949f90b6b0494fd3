const older = Origin { source: :stock(1), milked_at: -600 }
const newer = Origin { source: :delivery(1), milked_at: -60 }

fn blend(older_liters: Size, newer_liters: Size) -> Milk {
  var milk = Milk.raw(newer, newer_liters)
  milk.mix(Milk.raw(older, older_liters))
  milk
}

test "a draw takes from each origin in proportion" {
  var milk = blend(6000, 4000)
  drawn = milk.draw(500, 0)
  expect (drawn.liters_from(older.source), drawn.liters_from(newer.source)) == (300, 200)
  expect (milk.liters_from(older.source), milk.liters_from(newer.source)) == (5700, 3800)
}

test "rounding doesn't add up over a long run" {
  var milk = blend(20_000, 40_000), bottled = Milk.empty()
  for minute in 0..300 { bottled.mix(milk.draw(100, minute)) }
  expect (bottled.liters_from(older.source) - 10_000).abs() <= 2
}

test "one old liter sets the age of all that's drawn, and of the film that's left" {
  var milk = blend(1, 50_000)
  expect milk.draw(1, 0).oldest() == older
  expect milk.draw(50_000, 1).oldest() == older
  expect milk.liters == 0 and milk.oldest() == older
}

test "a mix keeps the first pasteurizing time and the greatest raw age" {
  var first = Milk.raw(newer, 10), second = Milk.raw(older, 10)
  first.pasteurize(100)
  second.pasteurize(200)
  var mixed = Milk.empty()
  for part in each([first, second], [second, first]) { mixed.mix(part) }
  expect mixed.pasteurized_at == 100 and mixed.age_when_pasteurized == 800
}
