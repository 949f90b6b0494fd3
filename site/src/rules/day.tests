import ./fixtures { bottling, buffer, delivery, north, pasteurizing, plan_of, south, wash }
import ./minute { Hitch }
import ./week { Week }

fn levels(day: Day, now: Int) -> List<Int> { day.tanks_at[now].map(vessel => vessel.milk.liters) }

// Returns the first minute of a hitch, and its liters in all.
fn hitch_in(day: Day, hitch: Hitch) -> (Int, Int)? {
  found = day.shortfalls.filter(shortfall => shortfall.hitch == hitch)
  ((try found.first()).minute, found.sum(shortfall => shortfall.liters))
}

test "a silo overflows from the minute that it's full" {
  day = Day(plan_of([delivery(60, 5000)]))
  expect levels(day, 70) == [8000, 0, 0]
  expect hitch_in(day, :overflow) == (80, 1000)
  expect day.balance()
    == Balance { opening: 6000, delivered: 5000, in_tanks: 10_000, bottled: 0, lost: 1000 }
}

test "a filler runs dry, and its flush is lost" {
  day = Day(plan_of([pasteurizing(0, 2000), bottling(100, 3000)]))
  expect hitch_in(day, :dry) == (140, 1000)
  expect day.balance()
    == Balance { opening: 6000, delivered: 0, in_tanks: 4000, bottled: 1900, lost: 100 }
}

test "a full tank holds the pasteurizer back, and nothing is lost" {
  day = Day(plan_of([pasteurizing(0, 6000)]))
  expect hitch_in(day, :held_back) == (50, 1000)
  expect levels(day, 1440) == [1000, 0, 5000]
}

test "milk flows straight through empty tanks" {
  day = Day(plan_of([
    bottling(0, 1000),
    pasteurizing(0, 1000, silo: south),
    delivery(0, 1000, silo: south),
  ]))
  expect day.shortfalls.is_empty() and levels(day, 20) == [6000, 0, 0]
}

test "a full silo takes in as much as is being drawn" {
  day = Day(plan_of([delivery(0, 6000), pasteurizing(20, 1000)]))
  expect hitch_in(day, :overflow) == (20, 1000) and levels(day, 30) == [10_000, 0, 1000]
}

test "a wash is refused unless the tank is empty or it drains it first" {
  refused = Day(plan_of([wash(10, north)]))
  expect hitch_in(refused, :wash_refused) == (10, 6000) and refused.balance().lost == 0
  drained = Day(plan_of([wash(10, north, drains: true)]))
  expect drained.shortfalls.size == 1 and hitch_in(drained, :poured_away) == (10, 6000)
  expect drained.balance().lost == 6000
}

test "nothing enters a tank until its wash is over" {
  day = Day(plan_of([
    wash(0, south),
    delivery(50, 3000, silo: south),
    wash(100, buffer),
    pasteurizing(155, 1000),
  ]))
  expect hitch_in(day, :shut_out) == (50, 2000) and hitch_in(day, :held_back) == (155, 500)
  expect levels(day, 1440) == [5500, 1000, 500]
}

test "a bottling run has its share of each delivery" {
  week = Week(plan_of([delivery(0, 4000), pasteurizing(60, 5000), bottling(120, 5000)]))
  run = week.bottled_by(3) else panic("nothing was bottled")
  expect run.milk.liters_from(:stock(north)) == 2940 and run.milk.liters_from(:delivery(1)) == 1960
  expect run.milk.age_when_pasteurized == 20 * 60 + 109 and run.longest_hold == 219 - 60
}

test "a run has a trace of a tanker that starts in its batch's last minute" {
  week = Week(plan_of([pasteurizing(0, 1000), delivery(9, 2000, age: 50), bottling(20, 1000)]))
  expect week.recall(:delivery(2)).map(run => (run.job, run.liters)) == [(3, 0)]
  expect week.bottled_by(3)?.milk.age_when_pasteurized == 50 * 60
}

test "a run has a trace of a batch that starts in its own last minute" {
  week = Week(plan_of([
    delivery(0, 1000, silo: south),
    pasteurizing(0, 2000),
    bottling(20, 1000),
    pasteurizing(39, 1000, silo: south),
  ]))
  expect week.recall(:delivery(1)).map(run => (run.job, run.liters)) == [(3, 0)]
}

test "a run has nothing of a tanker that starts as its batch ends" {
  week = Week(plan_of([pasteurizing(0, 1000), delivery(10, 2000), bottling(20, 1000)]))
  expect week.recall(:delivery(2)).is_empty()
}
