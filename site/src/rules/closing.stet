// Closing a plan's first day, which leaves only what the later days need of it.
import ./calendar { end_of }
import ./carry { Carry }
import ./day { Day, Opening }
import ./job { Job }
import ./plan { Plan, Refusal }

pub fn close_first_day(plan: Plan) -> Plan {
  if plan.first_day == plan.last_day { fail Refusal.only_day }
  jobs = plan.jobs.filter(job => plan.booking(job).end() > end_of(plan.first_day))
  carry =
    carry_of(plan, Day(plan).handover(), jobs.filter(job => job.start < end_of(plan.first_day)))
  Plan(
    plan.plant.without_stock(),
    jobs,
    first_day: plan.first_day + 1,
    last_day: plan.last_day,
    carry: carry,
  )
}

fn carry_of(plan: Plan, opening: Opening, running: [Job]) -> Carry {
  var carry = Carry {
    tanks: opening.vessels.filter_map(vessel => vessel.leftover()),
    flushes: opening.flushes,
    runs: opening.runs,
  }

  var named = Set.of(running.map(job => job.id))
  for origin in carry.origins() {
    match origin.source {
      :stock(tank) => carry.stocks.push(plan.stocked_tank(tank) else panic("a stock has no tank"))
      :delivery(job) => _ = named.add(job)
    }
  }

  carry.labels = named.keys().map(job => plan.label(job) else panic("a job has no label"))
  carry
}
