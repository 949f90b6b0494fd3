// A plant and its jobs for one day. A plan may overflow a silo, since that's what the scheduler is
// here to see, but it can't ask for something that the pipes don't allow.
import json { Json }
import ./job { Booking, Job, brought_from, day_minutes }
import ./milk { Source }
import ./names { shared_name }
import ./plant { Grade, Plant, max_hours }

pub type Refusal =
  | raw_into_pasteurized
  | bottling_raw
  | not_a_silo
  | no_such_tank
  | no_such_machine
  | wrong_machine
  | past_midnight
  | kept_too_long
  | not_yet_milked
  | overfull
  | repeated_id
  | shared_tank_name(Text)
  | shared_machine_name(Text)

pub fn Refusal.message(self) -> Text {
  match self {
    :raw_into_pasteurized => "Raw milk never enters a pasteurized tank."
    :bottling_raw => "A filler can't take raw milk. Choose a pasteurized tank."
    :not_a_silo => "A pasteurizer draws from a silo, and fills a pasteurized tank."
    :no_such_tank => "A job still uses that tank."
    :no_such_machine => "A job still uses that machine."
    :wrong_machine => "That machine can't do this kind of job."
    :past_midnight => "That would run a job past midnight."
    :kept_too_long => "That would make its milk over 240 hours old on arrival."
    :not_yet_milked => "A tanker can't arrive before its milking."
    :overfull => "A tank can't begin the day with more than it holds."
    :repeated_id => "Two things in this plan have the same id."
    :shared_tank_name(name) => "Two tanks are called “{name}”."
    :shared_machine_name(name) => "Two machines are called “{name}”."
  }
}

pub type Plan { pub readonly plant: Plant, pub readonly jobs: List<Job> }
  claim plant_refusal(@plant) is none and are_distinct(@jobs.map(job => job.id))
  claim every job in @jobs { job_refusal(@plant, job) is none }

pub Plan is Json { is_saved = true }

fn are_distinct(ids: [Int]) -> Bool { Set.of(ids).size == ids.size }

fn plant_refusal(plant: Plant) -> Refusal? {
  if plant.tanks.any(tank => tank.opening_liters() > tank.capacity) { return :overfull }
  if not are_distinct(plant.tanks.map(tank => tank.id)) { return :repeated_id }
  if not are_distinct(plant.machines.map(machine => machine.id)) { return :repeated_id }
  none
}

fn grade_of(plant: Plant, tank: Int) -> Grade? { plant.tank(tank)?.grade }

fn job_refusal(plant: Plant, job: Job) -> Refusal? {
  machine = plant.machine(job.machine) else return :no_such_machine
  if machine.kind != job.kind() { return :wrong_machine }
  if job.start + job.minutes_on(machine) > day_minutes { return :past_midnight }
  if job.tanks().any(tank => grade_of(plant, tank) is none) { return :no_such_tank }
  match job.work {
    :delivery(_, silo, _) if grade_of(plant, silo) != :raw => :raw_into_pasteurized
    :delivery(_, _, milked_at) if milked_at > job.start => :not_yet_milked
    :delivery(_, _, milked_at) if job.start - milked_at > 60 * max_hours => :kept_too_long
    :pasteurizing(_, silo, _) if grade_of(plant, silo) != :raw => :not_a_silo
    :pasteurizing(_, _, tank) if grade_of(plant, tank) != :pasteurized => :not_a_silo
    :bottling(_, tank) if grade_of(plant, tank) != :pasteurized => :bottling_raw
    else => none
  }
}

// Every change to a plan comes through here.
pub fn Plan.new(plant: Plant, jobs: [Job]) -> Plan {
  claim if succeeds { result.plant.has_distinct_names() }

  if plant_refusal(plant) is some(refusal) { fail refusal }
  if not are_distinct(jobs.map(job => job.id)) { fail Refusal.repeated_id }
  for job in jobs {
    if job_refusal(plant, job) is some(refusal) { fail refusal }
  }

  if shared_name(plant.tanks.map(tank => tank.name)) is some(name) {
    fail Refusal.shared_tank_name(name)
  }

  if shared_name(plant.machines.map(machine => machine.name)) is some(name) {
    fail Refusal.shared_machine_name(name)
  }

  Plan { plant, jobs }
}

// Reads a saved plan or a file, which may have names that `Plan.new` would refuse.
pub fn read_plan(text: Str) -> Plan? {
  claim if result is some(plan) { plan.plant.has_distinct_names() }

  found = try json.try_decode<Plan>(text)
  Plan(found.plant.with_distinct_names(), found.jobs) catch _ {
    panic("renaming broke a valid plan")
  }
}

// No plan sends a tanker to a pasteurized tank, or a filler to a silo. Nor does it pasteurize milk
// twice, which would start its age again.
pub proof fn grades_stay_apart(plan: Plan) {
  claim every job in plan.jobs {
    match job.work {
      :delivery(_, silo, _) => plan.plant.tank(silo)?.grade == :raw
      :pasteurizing(_, silo, tank) =>
        plan.plant.tank(silo)?.grade == :raw and plan.plant.tank(tank)?.grade == :pasteurized
      :bottling(_, tank) => plan.plant.tank(tank)?.grade == :pasteurized
      :wash(_, _, _) => true
    }
  }
}

pub proof fn tankers_arrive_within_240_hours(plan: Plan) {
  claim every job in plan.jobs {
    if job.work is :delivery(_, _, milked_at) { milked_at <= job.start <= milked_at + 240 * 60 }
  }
}

// Adds the job, or replaces the one that has its id.
pub fn Plan.with_job(self, job: Job) -> Plan {
  claim if succeeds {
    result.plant == @plant
      and result.jobs.has(job)
      and every other in @jobs { other.id == job.id or result.jobs.has(other) }
  }

  claim if succeeds {
    every kept in result.jobs { kept == job or @jobs.has(kept) }
  }

  var jobs = @jobs
  match jobs.find_where(other => other.id == job.id) {
    some(at) => jobs[at] = job
    none => jobs.push(job)
  }

  Plan(@plant, jobs)
}

// Puts the job as near to `start` as the day allows.
pub fn Plan.with_job_at(self, job: Job, start: Int) -> Plan {
  claim if succeeds {
    result.job(job.id) is some(moved) and moved.keeps_milking_of(job)
  }

  // Moving a tanker never makes its milking time later.
  claim if succeeds and job.milked_at() is some(then) {
    result.job(job.id)?.milked_at() is some(now) and now <= then
  }

  latest = max(day_minutes - @booking(job).minutes(), 0)
  @with_job(job.with_start(start.clamp(0, latest)))
}

pub fn Plan.without_job(self, id: Int) -> Plan { Plan(@plant, @jobs.filter(job => job.id != id)) }

pub fn Plan.job(self, id: Int) -> read Job? { @jobs.first_where(job => job.id == id) }

pub fn Plan.booking(self, job: Job) -> Booking {
  Booking { job, machine: @plant.machine(job.machine) else panic("a job has no machine") }
}

// Returns the jobs in the order that they start.
pub fn Plan.bookings(self) -> List<Booking> {
  claim every booking in result { booking.end() <= day_minutes }
  claim every booking in result {
    any job in @jobs { job == booking.job }
  }

  claim result.sum(booking => booking.job.liters_brought())
    == @jobs.sum(job => job.liters_brought())
  claim every source: Source {
    result.sum(booking => booking.job.share(source)) == brought_from(@jobs, source)
  }

  @jobs.map(job => @booking(job)).sorted_by(booking => booking.job.start)
}
