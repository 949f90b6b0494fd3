// A plant and its jobs for up to a week. A plan may overflow a silo, since that's what the
// scheduler is here to see, but it can't ask for something that the pipes don't allow.
import json { Json }
import ./calendar { DayNumber, end_of, highest_day, start_of }
import ./carry { Carry }
import ./checks { carry_refusal, job_refusal, plant_refusal, reading_refusal }
import ./ids { are_distinct, unused_id }
import ./job { Booking, Job, brought_from, delivered_on, running_on }
import ./milk { Source }
import ./names { shared_name }
import ./plant { Machine, Plant, Tank }
import ./refusal { Refusal }

part plan_edits

const max_days = 7

pub type Plan {
  pub readonly plant: Plant,
  pub readonly jobs: List<Job>,
  pub readonly first_day: DayNumber = 1,
  pub readonly last_day: DayNumber = 1,
  pub readonly carry: Carry = Carry {},
}
  claim @first_day <= @last_day < @first_day + max_days
  claim plant_refusal(@plant) is none and are_distinct(@jobs.map(job => job.id))
  claim every job in @jobs { job_refusal(@plant, @first_day, @last_day, job) is none }
  claim carry_refusal(@plant, @jobs, @first_day, @carry) is none
  claim every tank in @plant.tanks { reading_refusal(tank, @first_day, @carry) is none }
  // `carry_refusal` checks this too, but a proof can't take it from there.
  claim @carry.runs.all_distinct(run => run.job)

pub Plan is Json { is_saved = true }

// Every change to a plan comes through here.
pub fn Plan.new(
  plant: Plant,
  jobs: [Job],
  first_day: DayNumber = 1,
  last_day: DayNumber = 1,
  carry: Carry = Carry {},
) -> Plan {
  claim if succeeds { result.plant.has_distinct_names() }
  claim if succeeds {
    identical(result.plant, plant)
      and identical(result.jobs, jobs)
      and identical(result.carry, carry)
      and result.first_day == first_day
      and result.last_day == last_day
  }

  if last_day < first_day { fail Refusal.only_day }
  if last_day >= first_day + max_days { fail Refusal.too_many_days }
  if plant_refusal(plant) is some(refusal) { fail refusal }
  if not are_distinct(jobs.map(job => job.id)) { fail Refusal.repeated_id }
  for job in jobs {
    if job_refusal(plant, first_day, last_day, job) is some(refusal) { fail refusal }
  }

  if carry_refusal(plant, jobs, first_day, carry) is some(refusal) { fail refusal }
  for tank in plant.tanks {
    if reading_refusal(tank, first_day, carry) is some(refusal) { fail refusal }
  }

  if shared_name(plant.tanks.map(tank => tank.name)) is some(name) {
    fail Refusal.shared_tank_name(name)
  }

  if shared_name(plant.machines.map(machine => machine.name)) is some(name) {
    fail Refusal.shared_machine_name(name)
  }

  Plan { plant, jobs, first_day, last_day, carry }
}

// A job that was running when its day was closed carries on, and can't be changed.
pub fn Plan.is_locked(self, job: Job) -> Bool { job.start < start_of(@first_day) }

// Returns the machines that are running such a job, whose rates and flushes can't be changed.
pub fn Plan.locked_machines(self) -> List<Machine> {
  @jobs.filter(job => @is_locked(job)).map(job => @booking(job).machine)
}

// The plan refuses to lose a tank that a job uses, or that has carried milk or a carried wash.
pub fn Plan.needs_tank(self, id: Int) -> Bool {
  @jobs.any(job => job.tanks().has(id)) or @carry.in_tank(id) is not none
}

pub fn Plan.needs_machine(self, id: Int) -> Bool { @jobs.any(job => job.machine == id) }

// Once it has, carried milk and readings take the place of opening stock.
pub fn Plan.has_closed_day(self) -> Bool { @first_day > 1 }

// No plan sends a tanker to a pasteurized tank, or a filler to a silo. Nor does it pasteurize milk
// twice, which would start its age again.
pub proof fn grades_stay_apart(plan: Plan) {
  claim every job in plan.jobs {
    match job.work {
      :delivery(_, silo, _) => plan.plant.tank(silo)?.grade == :raw
      :pasteurizing(_, silo, tank) =>
        plan.plant.tank(silo)?.grade == :raw and plan.plant.tank(tank)?.grade == :pasteurized
      :bottling(_, tank) => plan.plant.tank(tank)?.grade == :pasteurized
      :wash(_, _, _) => true
    }
  }
}

pub proof fn tankers_arrive_within_240_hours(plan: Plan) {
  claim every job in plan.jobs {
    if job.work is :delivery(_, _, milked_at) { milked_at <= job.start <= milked_at + 240 * 60 }
  }
}

pub fn Plan.days(self) -> List<DayNumber> {
  List.filled_by(@last_day + 1 - @first_day, i => @first_day + i)
}

// Returns the ids that a new job can't have.
pub fn Plan.job_ids(self) -> List<Int> {
  @jobs.map(job => job.id) + @carry.labels.map(label => label.job)
}

// Returns an id for a tank that's added to these. A removed tank's stock may still go by its id.
pub fn Plan.new_tank_id(self, tanks: [Tank]) -> Int {
  unused_id((tanks + @carry.stocks).map(tank => tank.id))
}

// Returns the tank that had this opening stock or surplus, which may since have been removed.
pub fn Plan.stocked_tank(self, id: Int) -> read Tank? {
  if @plant.tank(id) is some(tank) { return tank }
  @carry.stocks.first_where(tank => tank.id == id)
}

pub fn Plan.job(self, id: Int) -> read Job? { @jobs.first_where(job => job.id == id) }

pub fn Plan.booking(self, job: Job) -> Booking {
  Booking { job, machine: @plant.machine(job.machine) else panic("a job has no machine") }
}

pub fn Plan.bookings(self) -> List<Booking> {
  claim result.size == @jobs.size
  claim every i, job in @jobs {
    result[i].job == job and @plant.machine(job.machine) == result[i].machine
  }

  claim every booking in result { booking.end() <= end_of(@last_day) }
  claim every source: Source {
    result.sum(booking => booking.job.share(source)) == brought_from(@jobs, source)
  }

  @jobs.map(job => @booking(job))
}

// Returns the jobs that run during any of this day, in the order that they start.
pub fn Plan.bookings_on(self, day: DayNumber) -> List<Booking> {
  claim every booking in result {
    any job in @jobs { job == booking.job }
  }

  claim every source: Source {
    delivered_on(result, source, day) == delivered_on(@bookings(), source, day)
  }

  running_on(@bookings(), day).sorted_by(booking => booking.job.start)
}
