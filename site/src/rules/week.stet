// All of a plan's days, each played from where the one before left off.
import ./calendar { DayNumber, day_minutes, end_of, start_of }
import ./day { Day }
import ./dips { share_missing }
import ./floor { Account, liters_from, share_bottled, share_in, stocked_from }
import ./job { Job, brought_from }
import ./midnight { are_unchanged, day_after }
import ./milk { Milk, Origin, Source }
import ./minute { delivered_from }
import ./opening { opened_with }
import ./plan { Plan }
import ./runs {
  Reach, Run, find_run, has_any_of, has_one_run_each, has_run, has_runs_of, is_bottled, is_in_run,
  keeps_runs, runs_have_it, share_bottled_by, share_of_run, share_of_runs, with_bottled,
}
import ./vessel { Vessel }

pub type Week {
  pub readonly plan: Plan,
  pub readonly days: List<Day>,
  // Those of every day, each one whole, in the order that they first bottle anything.
  pub readonly runs: List<Run>,
}
  claim @days.size == @plan.last_day + 1 - @plan.first_day and follow_on(@days, @plan)
  // The runs have all that was bottled on any day, and what night runs brought from a closed one.
  claim every day in @days { has_runs_of(@runs, day.closing.exits) }
  claim keeps_runs(@runs, @plan.carry.runs) and list_nothing_else(@runs, @plan.carry.runs, @days)
  claim every source: Source {
    share_of_runs(@runs, source)
      == share_of_runs(@plan.carry.runs, source) + bottled_on(@days, source)
  }
  claim has_one_run_each(@runs) and are_whole(@runs, @plan.carry.runs, @days)

// Midnight never adds or loses a liter, makes milk younger, or drops a delivery from a tank's list.
// Only the first day's readings correct a level.
spec fn follow_on(days: [Day], plan: Plan) -> Bool {
  days.size > 0
    and (every i, day in days { day.number == plan.first_day + i and day.is_true_to(plan) })
    and days[0].opening.begins(plan)
    and every i in 1..days.size {
      are_unchanged(days[i].opening.vessels, days[i - 1].closing.vessels)
        and days[i].opening.shortages.is_empty()
    }
}

spec fn list_nothing_else(runs: [Run], carried: [Run], days: [Day]) -> Bool {
  every job: Int {
    every origin: Origin {
      if is_in_run(runs, job, origin) {
        is_in_run(carried, job, origin)
          or any day in days { is_bottled(day.closing.exits, job, origin) }
      }
    }
  }
}

spec fn bottled_on(days: [Day], source: Source) -> Int {
  days.sum(day => share_bottled(day.closing.exits, source))
}

// The liters of one source that a job bottled, on these days and on a closed one before them.
spec fn bottled_in_all(carried: [Run], days: [Day], job: Int, source: Source) -> Int {
  share_of_run(carried, job, source)
    + days.sum(day => share_bottled_by(day.closing.exits, job, source))
}

spec fn are_whole(runs: [Run], carried: [Run], days: [Day]) -> Bool {
  every job: Int {
    every source: Source {
      share_of_run(runs, job, source) == bottled_in_all(carried, days, job, source)
    }
  }
}

pub fn Week.new(plan: Plan) -> Week {
  claim identical(result.plan, plan)

  days = days_of(plan)
  Week { plan, days, runs: runs_of(plan.carry.runs, days) }
}

fn days_of(plan: Plan) -> List<Day> {
  claim result.size == plan.last_day + 1 - plan.first_day and follow_on(result, plan)

  var days: List<Day> = [Day(plan)]
  for at in 0..plan.last_day - plan.first_day {
    invariant days.size == at + 1 and follow_on(days, plan)

    days.push(day_after(days[at]))
  }

  days
}

fn runs_of(carried: [Run], days: [Day]) -> List<Run> {
  proved require has_one_run_each(carried)
  claim has_one_run_each(result) and are_whole(result, carried, days)
  claim list_nothing_else(result, carried, days)
  claim keeps_runs(result, carried) and every day in days { has_runs_of(result, day.closing.exits) }
  claim every source: Source {
    share_of_runs(result, source) == share_of_runs(carried, source) + bottled_on(days, source)
  }

  var runs: List<Run> = carried
  for done, day in days {
    invariant every earlier in days[..done] { has_runs_of(runs, earlier.closing.exits) }

    runs = with_bottled(runs, day.closing.exits)
  }

  runs
}

pub fn Week.day(self, number: DayNumber) -> read Day { @days[number - @plan.first_day] }

// Returns none if the job bottled nothing.
pub fn Week.bottled_by(self, job: Int) -> read Run? { find_run(@runs, job) }

// Returns every delivery, opening stock and surplus that the plan has any of, with the newest last.
pub fn Week.sources(self) -> List<Source> {
  portions = @plan.carry.runs.flat_map(run => run.milk.portions)
    + @days.flat_map(day => day.closing.received.portions)
  Set.of(portions.map(portion => portion.origin.source)).keys()
}

// What the plan opens with, in its tanks and its night runs, and what tankers have yet to unload.
spec fn planned(plan: Plan, source: Source) -> Int {
  opened_with(plan, source)
    + share_of_runs(plan.carry.runs, source)
    + brought_from(plan.jobs, source)
    - delivered_from(plan.bookings(), source, start_of(plan.first_day))
}

// Says where one source's liters are at the plan's last midnight. What the closed days carried over
// counts as received, whether it was in a tank or a night run had bottled it.
pub fn Week.account(self, source: Source) -> Account {
  // Every liter that the plan starts with or brings in is in a tank, bottled or recorded as lost,
  // under its own delivery's name, or its opening stock's or its surplus's.
  claim result.adds_up_to(planned(@plan, source))

  var in_tanks = liters_from(@days[0].opening.vessels, source)
  var lost = @days[0].opening.shortages.sum(shortage => shortage.milk.liters_from(source))
  var received = in_tanks + lost + @plan.carry.runs.sum(run => run.milk.liters_from(source))
  prove lost == share_missing(@days[0].opening.shortages, source)
  prove in_tanks + lost == opened_with(@plan, source)
  spec bookings = @plan.bookings()
  spec first = received - delivered_from(bookings, source, start_of(@plan.first_day))
  for done, day in @days {
    invariant received
      == first + delivered_from(bookings, source, (@plan.first_day - 1 + done) * day_minutes)
    invariant in_tanks == share_in(
      if done == 0 { @days[0].opening.vessels } else { @days[done - 1].closing.vessels },
      source,
    )
    invariant received
      == in_tanks
        + share_of_runs(@plan.carry.runs, source)
        + bottled_on(@days[..done], source)
        + lost

    prove share_in(day.opening.vessels, source) == in_tanks by {
      if done > 0 {
        same_shares(day.opening.vessels, @days[done - 1].closing.vessels, source)
      }
    }

    received += day.closing.received.liters_from(source) - in_tanks
    in_tanks = liters_from(day.closing.vessels, source)
    lost += day.closing.lost_from(source)
  }

  prove delivered_from(bookings, source, end_of(@plan.last_day))
    == bookings.sum(booking => booking.job.share(source))
  Account { received, in_tanks, bottled: @runs.sum(run => run.milk.liters_from(source)), lost }
}

proof fn same_shares(after: [Vessel], before: [Vessel], source: Source) {
  require are_unchanged(after, before)
  claim share_in(after, source) == share_in(before, source)
}

// Until a day is closed, that's just what the plan gives each opening stock and each delivery.
pub proof fn all_is_planned(plan: Plan, source: Source) {
  require plan.first_day == 1
  claim planned(plan, source)
    == stocked_from(plan.plant.tanks, source) + brought_from(plan.jobs, source)
  claim every job in plan.jobs {
    if source == :delivery(job.id) { planned(plan, source) == job.liters_brought() }
  }

  deliveries_stay_apart(plan.jobs)
}

proof fn deliveries_stay_apart(jobs: [Job]) {
  require jobs.all_distinct(job => job.id)
  claim every job in jobs {
    brought_from(jobs, :delivery(job.id)) == job.liters_brought()
  }
}

pub fn Week.recall(self, source: Source) -> List<Reach> {
  // A recall finds every run, on any day of the plan, that has a liter or a trace of this milk.
  claim every day in @days {
    every exit in day.closing.exits {
      if exit.outlet.fate == :bottled and has_any_of(exit.milk, source) {
        any reach in result { reach.job == exit.outlet.job }
      }
    }
  }

  claim every run in @plan.carry.runs {
    if has_any_of(run.milk, source) {
      any reach in result { reach.job == run.job }
    }
  }

  // It lists each run once, with the liters of this milk which that run bottled, on both sides of
  // midnight.
  claim result.all_distinct(reach => reach.job)
  claim every reach in result {
    reach.liters == bottled_in_all(@plan.carry.runs, @days, reach.job, source)
  }

  prove every job: Int {
    every milk: Milk {
      if has_run(@runs, job, milk) and has_any_of(milk, source) {
        any run in @runs { run.job == job and has_any_of(run.milk, source) }
      }
    }
  } by {
    runs_have_it(@runs, job, milk, source)
  }

  runs.recall(@runs, source)
}
