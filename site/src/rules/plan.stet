// A plant and its jobs for up to a week. A plan may overflow a silo, since that's what the
// scheduler is here to see, but it can't ask for something that the pipes don't allow.
import json { Json }
import ./calendar { DayNumber, day_minutes, end_of, highest_day, start_of }
import ./carry { Carry }
import ./job { Booking, Job, Label, brought_from, delivered_on, running_on }
import ./milk { Source }
import ./names { shared_name }
import ./new_jobs { unused_id }
import ./plant { Grade, Name, Plant, Tank, max_hours }

const max_days = 7

pub type Refusal =
  | raw_into_pasteurized
  | bottling_raw
  | not_a_silo
  | no_such_tank
  | no_such_machine
  | wrong_machine
  | past_midnight
  | over_a_day
  | too_many_days
  | only_day
  | runs_into_last_day(Text)
  | under_way
  | machine_under_way(Text)
  | tank_has_milk
  | too_small_for_milk(Text)
  | impossible_carry
  | measured_over_capacity(Text)
  | measured_during_wash(Text)
  | kept_too_long
  | not_yet_milked
  | overfull
  | repeated_id
  | shared_tank_name(Text)
  | shared_machine_name(Text)

pub fn Refusal.message(self) -> Text {
  match self {
    :raw_into_pasteurized => "Raw milk never enters a pasteurized tank."
    :bottling_raw => "A filler can't take raw milk. Choose a pasteurized tank."
    :not_a_silo => "A pasteurizer draws from a silo, and fills a pasteurized tank."
    :no_such_tank => "A job still uses that tank."
    :no_such_machine => "A job still uses that machine."
    :wrong_machine => "That machine can't do this kind of job."
    :past_midnight => "That would run a job past midnight."
    :over_a_day => "A job can't last over 24 hours."
    :too_many_days => "A plan has at most seven days."
    :only_day => "That's the plan's only day."
    :runs_into_last_day(name) => "The last day can't be removed, since “{name}” runs into it."
    :under_way => "That job began on a closed day, so it can't be changed."
    :machine_under_way(name) =>
      "“{name}” is running a job from a closed day, so its rate and flush can't be changed."
    :tank_has_milk => "A tank with carried milk can't be removed."
    :too_small_for_milk(name) => "“{name}” would be too small for its carried milk."
    :impossible_carry => "That doesn't fit what the closed days carried over."
    :measured_over_capacity(name) => "“{name}” can't be measured at more than its capacity."
    :measured_during_wash(name) =>
      "“{name}” is being washed at midnight, so it can only be measured at 0 L."
    :kept_too_long => "That would make its milk over 240 hours old on arrival."
    :not_yet_milked => "A tanker can't arrive before its milking."
    :overfull => "A tank can't begin the day with more than it holds."
    :repeated_id => "Two things in this plan have the same id."
    :shared_tank_name(name) => "Two tanks are called “{name}”."
    :shared_machine_name(name) => "Two machines are called “{name}”."
  }
}

pub type Plan {
  pub readonly plant: Plant,
  pub readonly jobs: List<Job>,
  pub readonly first_day: DayNumber = 1,
  pub readonly last_day: DayNumber = 1,
  pub readonly carry: Carry = Carry {},
}
  claim @first_day <= @last_day < @first_day + max_days
  claim plant_refusal(@plant) is none and are_distinct(@jobs.map(job => job.id))
  claim every job in @jobs { job_refusal(@plant, @first_day, @last_day, job) is none }
  claim carry_refusal(@plant, @jobs, @first_day, @carry) is none
  claim every tank in @plant.tanks { reading_refusal(tank, @first_day, @carry) is none }
  // `carry_refusal` checks this too, but a proof can't take it from there.
  claim @carry.runs.all_distinct(run => run.job)

pub Plan is Json { is_saved = true }

fn are_distinct(ids: [Int]) -> Bool { Set.of(ids).size == ids.size }

fn plant_refusal(plant: Plant) -> Refusal? {
  if plant.tanks.any(tank => tank.opening_liters() > tank.capacity) { return :overfull }
  if not are_distinct(plant.tanks.map(tank => tank.id)) { return :repeated_id }
  if not are_distinct(plant.machines.map(machine => machine.id)) { return :repeated_id }
  none
}

fn grade_of(plant: Plant, tank: Int) -> Grade? { plant.tank(tank)?.grade }

fn carry_refusal(plant: Plant, jobs: [Job], first_day: DayNumber, carry: Carry) -> Refusal? {
  if first_day == 1 {
    return if carry == Carry {} { none } else { :impossible_carry }
  }

  if plant.tanks.any(tank => tank.stock is not none) { return :impossible_carry }
  for left in carry.tanks {
    tank = plant.tank(left.tank) else return :tank_has_milk
    if left.milk.liters > tank.capacity { return :too_small_for_milk(tank.name) }
    if not left.suits(tank.grade) { return :impossible_carry }
  }

  if carry.is_possible(plant, jobs, start_of(first_day)) { none } else { :impossible_carry }
}

fn reading_refusal(tank: Tank, first_day: DayNumber, carry: Carry) -> Refusal? {
  liters = tank.reading else return none
  if first_day == 1 { return :impossible_carry }
  if liters > tank.capacity { return :measured_over_capacity(tank.name) }
  is_washing = carry.in_tank(tank.id) is some(left) and left.wash_minutes_left > 0
  if is_washing and liters > 0 { :measured_during_wash(tank.name) } else { none }
}

fn job_refusal(plant: Plant, first_day: DayNumber, last_day: DayNumber, job: Job) -> Refusal? {
  machine = plant.machine(job.machine) else return :no_such_machine
  if machine.kind != job.kind() { return :wrong_machine }
  if job.start + job.minutes_on(machine) > end_of(last_day) { return :past_midnight }
  if job.minutes_on(machine) > day_minutes { return :over_a_day }
  if job.start + job.minutes_on(machine) <= start_of(first_day) { return :under_way }
  if job.tanks().any(tank => grade_of(plant, tank) is none) { return :no_such_tank }
  match job.work {
    :delivery(_, silo, _) if grade_of(plant, silo) != :raw => :raw_into_pasteurized
    :delivery(_, _, milked_at) if milked_at > job.start => :not_yet_milked
    :delivery(_, _, milked_at) if job.start - milked_at > 60 * max_hours => :kept_too_long
    :pasteurizing(_, silo, _) if grade_of(plant, silo) != :raw => :not_a_silo
    :pasteurizing(_, _, tank) if grade_of(plant, tank) != :pasteurized => :not_a_silo
    :bottling(_, tank) if grade_of(plant, tank) != :pasteurized => :bottling_raw
    else => none
  }
}

// Every change to a plan comes through here.
pub fn Plan.new(
  plant: Plant,
  jobs: [Job],
  first_day: DayNumber = 1,
  last_day: DayNumber = 1,
  carry: Carry = Carry {},
) -> Plan {
  claim if succeeds { result.plant.has_distinct_names() }
  claim if succeeds {
    identical(result.plant, plant)
      and identical(result.jobs, jobs)
      and identical(result.carry, carry)
      and result.first_day == first_day
      and result.last_day == last_day
  }

  if last_day < first_day { fail Refusal.only_day }
  if last_day >= first_day + max_days { fail Refusal.too_many_days }
  if plant_refusal(plant) is some(refusal) { fail refusal }
  if not are_distinct(jobs.map(job => job.id)) { fail Refusal.repeated_id }
  for job in jobs {
    if job_refusal(plant, first_day, last_day, job) is some(refusal) { fail refusal }
  }

  if carry_refusal(plant, jobs, first_day, carry) is some(refusal) { fail refusal }
  for tank in plant.tanks {
    if reading_refusal(tank, first_day, carry) is some(refusal) { fail refusal }
  }

  if shared_name(plant.tanks.map(tank => tank.name)) is some(name) {
    fail Refusal.shared_tank_name(name)
  }

  if shared_name(plant.machines.map(machine => machine.name)) is some(name) {
    fail Refusal.shared_machine_name(name)
  }

  Plan { plant, jobs, first_day, last_day, carry }
}

pub fn Plan.with_plant(self, plant: Plant) -> Plan {
  for job in @jobs.filter(job => @is_locked(job)) {
    was = @booking(job).machine
    now = plant.machine(was.id) else fail Refusal.no_such_machine
    if now.rate != was.rate or now.flush != was.flush { fail Refusal.machine_under_way(now.name) }
  }

  Plan(plant, @jobs, first_day: @first_day, last_day: @last_day, carry: @carry)
}

fn Plan.with_jobs(self, jobs: [Job], last_day: DayNumber) -> Plan {
  Plan(@plant, jobs, first_day: @first_day, last_day: last_day, carry: @carry)
}

// A job that was running when its day was closed carries on, and can't be changed.
pub fn Plan.is_locked(self, job: Job) -> Bool { job.start < start_of(@first_day) }

spec fn Plan.keeps_locked_jobs_of(self, was: Plan) -> Bool {
  every job in was.jobs { not was.is_locked(job) or @jobs.has(job) }
}

// Reads a saved plan or a file, which may have names that `Plan.new` would refuse.
pub fn read_plan(text: Str) -> Plan? {
  claim if result is some(plan) { plan.plant.has_distinct_names() }

  found = try json.try_decode<Plan>(text)
  found.with_plant(found.plant.with_distinct_names()) catch _ {
    panic("renaming broke a valid plan")
  }
}

// No plan sends a tanker to a pasteurized tank, or a filler to a silo. Nor does it pasteurize milk
// twice, which would start its age again.
pub proof fn grades_stay_apart(plan: Plan) {
  claim every job in plan.jobs {
    match job.work {
      :delivery(_, silo, _) => plan.plant.tank(silo)?.grade == :raw
      :pasteurizing(_, silo, tank) =>
        plan.plant.tank(silo)?.grade == :raw and plan.plant.tank(tank)?.grade == :pasteurized
      :bottling(_, tank) => plan.plant.tank(tank)?.grade == :pasteurized
      :wash(_, _, _) => true
    }
  }
}

pub proof fn tankers_arrive_within_240_hours(plan: Plan) {
  claim every job in plan.jobs {
    if job.work is :delivery(_, _, milked_at) { milked_at <= job.start <= milked_at + 240 * 60 }
  }
}

// Adds the job, or replaces the one that has its id.
pub fn Plan.with_job(self, job: Job) -> Plan {
  claim if succeeds {
    result.plant == @plant
      and result.jobs.has(job)
      and every other in @jobs { other.id == job.id or result.jobs.has(other) }
  }

  claim if succeeds {
    every kept in result.jobs { kept == job or @jobs.has(kept) }
  }

  claim if succeeds { result.keeps_locked_jobs_of(self) }

  if @is_locked(job) or (@job(job.id) is some(was) and @is_locked(was)) { fail Refusal.under_way }
  var jobs = @jobs
  match jobs.find_where(other => other.id == job.id) {
    some(at) => jobs[at] = job
    none => jobs.push(job)
  }

  @with_jobs(jobs, @last_day)
}

// Puts the job as near to `start` as it can go while it stays on this day. One that runs in from
// the night before may still start then.
pub fn Plan.with_job_at(self, job: Job, start: Int, day: DayNumber) -> Plan {
  claim if succeeds {
    result.job(job.id) is some(moved) and moved.keeps_milking_of(job)
  }

  // Moving a tanker never makes its milking time later.
  claim if succeeds and job.milked_at() is some(then) {
    result.job(job.id)?.milked_at() is some(now) and now <= then
  }

  minutes = @booking(job).minutes()
  lead = if job.start < start_of(day) { minutes - 1 } else { 0 }
  earliest = max(start_of(day) - lead, start_of(@first_day))
  @with_job(job.with_start(max(min(start, @latest_start(minutes, day)), earliest)))
}

// A job of this length may run past the day's midnight, but not past the plan's last.
pub fn Plan.latest_start(self, minutes: Int, day: DayNumber) -> Int {
  min(end_of(day) - 1, end_of(@last_day) - minutes)
}

pub fn Plan.without_job(self, id: Int) -> Plan {
  claim if succeeds { result.keeps_locked_jobs_of(self) }

  if @job(id) is some(job) and @is_locked(job) { fail Refusal.under_way }
  @with_jobs(@jobs.filter(job => job.id != id), @last_day)
}

pub fn Plan.without_jobs_on(self, day: DayNumber) -> Plan {
  @with_jobs(@jobs.filter(job => job.day() != day), @last_day)
}

pub fn Plan.with_empty_day(self) -> Plan {
  if @last_day == highest_day { fail Refusal.too_many_days }
  @with_jobs(@jobs, @last_day + 1)
}

// Adds a day that has copies of the jobs that start on the last.
pub fn Plan.with_copied_day(self) -> Plan {
  longer = @with_empty_day()
  var jobs = @jobs, ids = @job_ids()
  for job in @jobs {
    if job.day() != @last_day { continue }
    id = unused_id(ids)
    ids.push(id)
    jobs.push(job.copied_to_next_day(id))
  }

  @with_jobs(jobs, longer.last_day)
}

pub fn Plan.without_last_day(self) -> Plan {
  if @first_day == @last_day { fail Refusal.only_day }
  if @jobs.first_where(job => @booking(job).runs_into(@last_day)) is some(job) {
    fail Refusal.runs_into_last_day(job.name)
  }

  @with_jobs(@jobs.filter(job => job.day() != @last_day), @last_day - 1)
}

pub fn Plan.days(self) -> List<DayNumber> {
  List.filled_by(@last_day + 1 - @first_day, i => @first_day + i)
}

// Returns the ids that a new job can't have.
pub fn Plan.job_ids(self) -> List<Int> {
  @jobs.map(job => job.id) + @carry.labels.map(label => label.job)
}

// Returns the tank that had this opening stock or surplus, which may since have been removed.
pub fn Plan.stocked_tank(self, id: Int) -> read Tank? {
  if @plant.tank(id) is some(tank) { return tank }
  @carry.stocks.first_where(tank => tank.id == id)
}

pub fn Plan.job(self, id: Int) -> read Job? { @jobs.first_where(job => job.id == id) }

// A wash goes by its tank, so it needs no machine to tell it apart.
pub fn Plan.label(self, id: Int) -> Label? {
  if @carry.labels.first_where(label => label.job == id) is some(label) { return label }
  job = try @job(id)
  is_shared = job.kind() != :wash
    and @jobs.any(other => other.name == job.name and other.id != id and other.day() == job.day())
  machine: Name? = if is_shared { @booking(job).machine.name } else { none }
  Label { job: id, name: job.name, start: job.start, machine }
}

pub fn Plan.booking(self, job: Job) -> Booking {
  Booking { job, machine: @plant.machine(job.machine) else panic("a job has no machine") }
}

pub fn Plan.bookings(self) -> List<Booking> {
  claim result.size == @jobs.size
  claim every i, job in @jobs {
    result[i].job == job and @plant.machine(job.machine) == result[i].machine
  }

  claim every booking in result { booking.end() <= end_of(@last_day) }
  claim every source: Source {
    result.sum(booking => booking.job.share(source)) == brought_from(@jobs, source)
  }

  @jobs.map(job => @booking(job))
}

// Returns the jobs that run during any of this day, in the order that they start.
pub fn Plan.bookings_on(self, day: DayNumber) -> List<Booking> {
  claim every booking in result {
    any job in @jobs { job == booking.job }
  }

  claim every source: Source {
    delivered_on(result, source, day) == delivered_on(@bookings(), source, day)
  }

  running_on(@bookings(), day).sorted_by(booking => booking.job.start)
}
