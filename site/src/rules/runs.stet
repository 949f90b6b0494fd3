// Bottling runs, each with all of its milk, on whichever side of midnight that was bottled.
import ./floor { Exit, Outlet, share_bottled }
import ./milk { Milk, Origin, Source, liters_are_listed }

// `longest_hold` is the most minutes that any of its milk had waited since it was pasteurized.
pub data Run { job: Int, milk: Milk, longest_hold: Int }

// Returns none if the job bottled nothing.
pub fn find_run(runs: [Run], job: Int) -> read Run? { runs.first_where(run => run.job == job) }

// Whether this job's run carries all of `milk`'s deliveries and ages.
pub spec fn has_run(runs: [Run], job: Int, milk: Milk) -> Bool {
  any run in runs { run.job == job and run.milk.carries(milk) }
}

pub spec fn keeps_runs(after: [Run], before: [Run]) -> Bool {
  every run in before { has_run(after, run.job, run.milk) }
}

pub spec fn has_runs_of(runs: [Run], exits: [Exit]) -> Bool {
  every exit in exits {
    if exit.outlet.fate == :bottled { has_run(runs, exit.outlet.job, exit.milk) }
  }
}

pub spec fn is_in_run(runs: [Run], job: Int, origin: Origin) -> Bool {
  any run in runs { run.job == job and run.milk.has(origin) }
}

pub spec fn is_bottled(exits: [Exit], job: Int, origin: Origin) -> Bool {
  any exit in exits {
    exit.outlet == Outlet { job, fate: :bottled } and exit.milk.has(origin)
  }
}

pub spec fn share_of_runs(runs: [Run], source: Source) -> Int {
  runs.sum(run => run.milk.share(source))
}

// The liters of one source in this job's run.
pub spec fn share_of_run(runs: [Run], job: Int, source: Source) -> Int {
  runs.sum(run => if run.job == job { run.milk.share(source) } else { 0 })
}

// The liters of one source that this job bottled, among these exits.
pub spec fn share_bottled_by(exits: [Exit], job: Int, source: Source) -> Int {
  bottled = Outlet { job, fate: :bottled }
  exits.sum(exit => if exit.outlet == bottled { exit.milk.share(source) } else { 0 })
}

pub spec fn has_one_run_each(runs: [Run]) -> Bool { runs.all_distinct(run => run.job) }

// Adds what was bottled among these exits to the runs so far.
pub fn with_bottled(earlier: [Run], exits: [Exit]) -> List<Run> {
  claim keeps_runs(result, earlier) and has_runs_of(result, exits)
  claim every source: Source {
    share_of_runs(result, source) == share_of_runs(earlier, source) + share_bottled(exits, source)
  }

  claim if has_one_run_each(earlier) { has_one_run_each(result) }
  claim every job: Int {
    every source: Source {
      share_of_run(result, job, source)
        == share_of_run(earlier, job, source) + share_bottled_by(exits, job, source)
    }
  }

  claim every run in result {
    every origin: Origin {
      if run.milk.has(origin) {
        is_in_run(earlier, run.job, origin) or is_bottled(exits, run.job, origin)
      }
    }
  }

  var runs: List<Run> = earlier
  for exit in exits {
    if exit.outlet.fate != :bottled { continue }
    match runs.find_where(run => run.job == exit.outlet.job) {
      some(at) => {
        runs[at].milk.mix(exit.milk)
        runs[at].longest_hold = max(runs[at].longest_hold, exit.longest_hold)
      }
      none =>
        runs.push(Run { job: exit.outlet.job, milk: exit.milk, longest_hold: exit.longest_hold })
    }
  }

  runs
}

// A run's liters of one source. With none, it has a trace.
pub data Reach { job: Int, liters: Int }

pub spec fn has_any_of(milk: Milk, source: Source) -> Bool {
  milk.share(source) > 0 or any origin: Origin { origin.source == source and milk.has(origin) }
}

pub proof fn runs_have_it(runs: [Run], job: Int, milk: Milk, source: Source) {
  require has_run(runs, job, milk), has_any_of(milk, source)
  claim any run in runs { run.job == job and has_any_of(run.milk, source) }

  liters_are_listed(milk, source)
}

// Returns every run that a recall of this milk would reach.
pub fn recall(runs: [Run], source: Source) -> List<Reach> {
  claim every run in runs {
    if has_any_of(run.milk, source) {
      any reach in result { reach.job == run.job }
    }
  }

  claim every reach in result {
    any run in runs {
      has_any_of(run.milk, source)
        and reach.job == run.job
        and reach.liters == run.milk.share(source)
    }
  }

  claim if has_one_run_each(runs) {
    result.all_distinct(reach => reach.job)
      and every reach in result { reach.liters == share_of_run(runs, reach.job, source) }
  }

  var reached = List<Reach>()
  for run in runs {
    if run.milk.portions.any(it => it.origin.source == source) {
      reached.push(Reach { job: run.job, liters: run.milk.liters_from(source) })
    }
  }

  reached
}
