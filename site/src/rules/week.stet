// All of a plan's days, each played from where the one before left off.
import ./calendar { DayNumber }
import ./day { Day }
import ./floor { Account, liters_from, stocked_from }
import ./job { brought_from }
import ./milk { Source }
import ./plan { Plan }
import ./runs { Reach, Run, with_bottled }

// `runs` has those of every day, in the order that they first bottle anything.
pub data Week { plan: Plan, days: List<Day>, runs: List<Run> }

pub fn Week.new(plan: Plan) -> Week {
  // Every liter that the plan starts with or brings in is in a tank, bottled or recorded as lost,
  // under its own delivery's name, or its opening stock's.
  claim every job in plan.jobs {
    result.account(:delivery(job.id)).adds_up_to(job.liters_brought())
  }

  claim every source: Source {
    planned = stocked_from(plan.plant.tanks, source) + brought_from(plan.jobs, source)
    result.account(source).adds_up_to(planned)
  }

  var days: List<Day> = [Day(plan)]
  for at in 0..plan.last_day - plan.first_day {
    next = days[at].next()
    days[at].finish_runs(next)
    days.push(next)
  }

  var runs = days[0].opening.runs
  for day in days { runs = with_bottled(runs, day.closing.exits) }
  Week { plan, days, runs }
}

pub fn Week.day(self, number: DayNumber) -> read Day { @days[number - @plan.first_day] }

// Returns every delivery and opening stock that the plan has any of, with the newest last.
pub fn Week.sources(self) -> List<Source> {
  portions = @plan.carry.runs.flat_map(run => run.milk.portions)
    + @days.flat_map(day => day.closing.received.portions)
  Set.of(portions.map(portion => portion.origin.source)).keys()
}

// Says where one source's liters are at the plan's last midnight. What the closed days carried over
// counts as received, whether it was in a tank or a night run had bottled it.
pub fn Week.account(self, source: Source) -> Account {
  (first, last) = (@days[0], @days[@days.size - 1])
  carried = liters_from(first.opening.vessels, source)
    + first.opening.runs.sum(run => run.milk.liters_from(source))
  Account {
    received: carried + @days.sum(day => day.delivered(source)),
    in_tanks: liters_from(last.closing.vessels, source),
    bottled: @runs.sum(run => run.milk.liters_from(source)),
    lost: @days.sum(day => day.closing.lost_from(source)),
  }
}

// Returns every run that a recall of this milk would reach.
pub fn Week.recall(self, source: Source) -> List<Reach> { runs.recall(@runs, source) }
