// The figures here were worked out by hand.
import json
import ../reports/rows { loss_rows, run_rows, source_rows, trace_csv }
import ./answers { figures, troubles }
import ./closing { close_first_day }
import ./day { Day }
import ./examples { example_plan, silo_1, silo_2, silo_3, tank_a, tank_b }
import ./fixes { find_fix }
import ./fixtures {
  bottling, closed_example, closed_night, delivery, earlier_closed_plan, in_bare_plant, measured,
  pasteurizing, spoiling_jobs, wash,
}
import ./floor { Account }
import ./job { Job }
import ./milk { Source }
import ./plan_file { read_plan }
import ./plant { Plant }
import ./problems { Trouble, problems_on }
import ./refusal { Refusal }
import ./week { Week }

fn hitches(plan: Plan) -> List<(Int, Trouble)> {
  troubles(plan).filter(it => it.1 is :hitch(_, _, _, _))
}

fn losses(day: Day) -> List<Text> {
  loss_rows(day).map(row => "{row.reason}|{row.time}|{row.job}|{row.tank}|{row.liters}")
}

// Returns a tank's liters and age at the plan's first 00:00.
fn opens(plan: Plan, tank: Int) -> (Int, Int?) {
  day = Day(plan)
  vessel = day.tanks_at[0][day.closing.position(tank)]
  (vessel.milk.liters, vessel.age(day.time(0)))
}

test "missing liters come out of a tank's deliveries in proportion, and are one loss" {
  plan = measured(closed_example(), silo_1, 11_400)
  expect opens(plan, silo_1) == (11_400, 20 * 60)
  expect figures(Day(plan)) == [63_650, 0, 63_050, 0, 600]
  expect losses(Day(plan)) == ["Measured short|00:00||Silo 1|600"]
  expect source_rows(Week(plan), 2).filter(row => row.lost > 0).map(row => (row.name, row.lost))
    == [("Clover Hill (day 1)", 270), ("Dunmore (day 1)", 210), ("Elm Co-op (day 1)", 120)]
  expect troubles(plan).size == 3 and troubles(plan) == troubles(closed_example())
}

// Job 23 pasteurizes all that Silo 3 carried over, and job 24 bottles it.
fn with_early_pints() -> Plan {
  batch = pasteurizing(1500, 21_000, silo: silo_3, tank: tank_a, name: "Early")
  closed_example()
    .with_job(Job { ..batch, id: 23 })
    .with_job(Job { ..bottling(1620, 20_800, tank: tank_a), id: 24 })
}

test "the runs that follow a short tank run dry" {
  expect hitches(with_early_pints()) == []
  plan = measured(with_early_pints(), silo_3, 20_500)
  expect hitches(plan)
    == [(162, :hitch(:dry, 23, silo_3, 500)), (315, :hitch(:dry, 24, tank_a, 500))]
  expect figures(Day(plan)) == [63_650, 0, 42_650, 20_200, 800]
}

test "Fix mends a run to suit a reading, and leaves the reading" {
  plan = measured(with_early_pints(), silo_3, 20_500)
  week = Week(plan)
  dry = problems_on(week, 2).first_where(it => it.minute() == 315) else panic("Pints isn't dry")
  fixed = plan.with_job(find_fix(week, 2, dry)?.job else panic("no fix"))
  expect hitches(fixed) == [(162, :hitch(:dry, 23, silo_3, 500))] and fixed.plant == plan.plant
}

test "Fix can't end unexplained milk, and still mends the day's other problems" {
  plan = measured(measured(with_early_pints(), silo_3, 20_500), silo_1, 20_000)
  week = Week(plan)
  problems = problems_on(week, 2)
  expect problems[0].trouble == :unexplained(silo_1, 8000)
    and find_fix(week, 2, problems[0]) is none
  dry = problems.first_where(it => it.minute() == 315) else panic("Pints isn't dry")
  fixed = plan.with_job(find_fix(week, 2, dry)?.job else panic("no fix"))
  expect troubles(fixed)[0] == (0, :unexplained(silo_1, 8000))
}

test "a short silo has more room" {
  tanker = Job { ..delivery(1560, 30_000, silo: silo_3), id: 23 }
  plan = closed_example().with_job(tanker)
  expect hitches(plan) == [(216, :hitch(:overflow, 23, silo_3, 1000))]
  expect hitches(measured(plan, silo_3, 20_000)) == []
}

test "a night run carries on from the reading" {
  plan = measured(closed_night(), tank_a, 2500)
  expect troubles(plan) == [(105, :hitch(:dry, 3, tank_a, 300))]
  expect run_rows(Week(plan), 2)[0].bottled == 11_400
  expect Week(plan).recall(:delivery(1)).map(run => (run.job, run.liters)) == [(3, 11_400)]
  expect figures(Day(plan)) == [7800, 9000, 6000, 10_500, 300]
}

test "a reading goes with its day" {
  plan = measured(closed_example(), silo_1, 11_400).with_empty_day()
  was = Week(plan).day(3)
  expect figures(was) == [63_050, 0, 63_050, 0, 0] and losses(was) == []
  closed = close_first_day(plan)
  expect Day(closed).tanks_at == was.tanks_at and figures(Day(closed)) == figures(was)
  expect not json.encode(closed).contains("reading")
}

test "a tank that's measured at 0 keeps its film, and one that's measured right loses nothing" {
  emptied = Day(measured(closed_example(), silo_1, 0))
  expect opens(emptied.plan, silo_1) == (0, 20 * 60)
  expect emptied.tanks_at[0][0].milk.portions.size == 3
  expect losses(emptied) == ["Measured short|00:00||Silo 1|12000"]
  exact = Day(measured(closed_example(), silo_1, 12_000))
  expect exact.tanks_at == Day(closed_example()).tanks_at and losses(exact) == []
}

test "extra liters are a surplus, which is as old as the tank's milk and is traced" {
  plan = measured(with_early_pints(), silo_3, 42_000)
  week = Week(plan)
  expect opens(plan, silo_3) == (42_000, 8 * 60)
  expect figures(week.day(2)) == [84_650, 0, 63_650, 20_700, 300]
  for source in [Source.delivery(7), :surplus(silo_3, 2)] {
    expect week.account(source)
      == Account { received: 21_000, in_tanks: 10_500, bottled: 10_350, lost: 150 }
  }

  expect source_rows(week, 2).any(row => row.name == "Silo 3 surplus" and row.runs == "Pints")
  expect trace_csv(week).lines().has("Pints,03:00,Silo 3 surplus,10350,2,2")
}

test "a surplus takes a film's age, and leaves a spoiled tank spoiled" {
  expect opens(measured(closed_example(), tank_a, 300), tank_a) == (300, 359)
  plan = measured(close_first_day(in_bare_plant(spoiling_jobs)), tank_b, 20_000)
  expect troubles(plan).has((0, :spoiled(tank_b)))
}

test "milk in a clean tank is too old at any limit, but has no raw age if it's pasteurized" {
  clean = close_first_day(in_bare_plant([]))
  plant = Plant { ..clean.plant, raw_limit: each(0, 240), pasteurized_limit: 240 }
  tank = each(silo_1, tank_a)
  plan = measured(clean.with_plant(plant), tank, 500)
  expect opens(plan, tank) == (500, 240 * 60) and troubles(plan) == [(0, :too_old(tank))]
  expect figures(Day(plan)) == [500, 0, 500, 0, 0]
}

test "each day's surplus keeps its own name, even once its silo is removed" {
  jobs = [pasteurizing(2900, 900, silo: silo_2, tank: tank_a), wash(3000, silo_2, minutes: 45)]
  var plan = close_first_day(in_bare_plant(jobs, days: 5))
  for liters in [600, 900] { plan = close_first_day(measured(plan, silo_2, liters)) }
  tanks = plan.plant.tanks.filter(tank => tank.id != silo_2)
  plan = close_first_day(plan.with_plant(Plant { ..plan.plant, tanks }))
  expect source_rows(Week(plan), 5).map(row => row.name)
    == ["Silo 2 surplus (day 2)", "Silo 2 surplus (day 3)"]
  text = json.encode(plan)
  expect read_plan(text) == plan and not text.contains("reading")
  expect read_plan(text.replace(`"surplus":[2,3]`, each(`"surplus":[2,5]`, `"surplus":[9,3]`)))
    is none
}

test "a reading has to fit its tank, and so does the carried milk" {
  expect opens(measured(closed_example(), silo_1, 60_000), silo_1).0 == 60_000
  expect measured(closed_example(), silo_1, 60_001) fails Refusal.measured_over_capacity("Silo 1")
  plan = measured(closed_example(), silo_1, 11_400)
  var plant = copy plan.plant
  plant.tanks[0].capacity = 11_400
  expect plan.with_plant(plant) fails Refusal.too_small_for_milk("Silo 1")
}

test "a tank that's being washed can only be measured at 0" {
  plan = close_first_day(in_bare_plant([wash(1410, tank_a, minutes: 31)]))
  expect measured(plan, tank_a, 1) fails Refusal.measured_during_wash("Tank A")
  expect Day(measured(plan, tank_a, 0)).tanks_at == Day(plan).tanks_at
  washed = close_first_day(in_bare_plant([wash(1410, tank_a, minutes: 30)]))
  expect measured(washed, tank_a, 1) succeeds
}

test "no tank can be measured until a day has been closed" {
  expect measured(example_plan(), silo_1, 0) fails Refusal.measured_before_closing
}

test "a file is refused if a reading can't be used, or no day has been closed" {
  text = json.encode(measured(closed_example(), silo_1, 11_400))
  expect read_plan(text)?.plant.tanks[0].reading == 11_400
  typed = each("-1", "11400.5", `"low"`, "60001")
  expect read_plan(text.replace(`"reading":11400`, "\"reading\":{typed}")) is none
  open = json.encode(example_plan()).replace(`"capacity":50000`, `"capacity":50000,"reading":0`)
  expect read_plan(open) is none
}

test "an earlier plan with a closed day opens as it did, with no readings" {
  plan = read_plan(earlier_closed_plan) else panic("it can't be read")
  expect plan == closed_night()
  expect figures(Day(plan)) == [7800, 9000, 6000, 10_800, 0]
  expect plan.plant.tanks.all(tank => tank.reading is none)
}
