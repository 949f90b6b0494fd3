// The changes that a scheduler can make. Each returns a new plan, or fails with a Refusal.
part of plan

pub fn Plan.with_plant(self, plant: Plant) -> Plan {
  for was in @locked_machines() {
    now = plant.machine(was.id) else fail Refusal.no_such_machine
    if now.rate != was.rate or now.flush != was.flush { fail Refusal.machine_under_way(now.name) }
  }

  Plan(plant, @jobs, first_day: @first_day, last_day: @last_day, carry: @carry)
}

// A draft that was begun before day 1 was closed, as in another tab, still has opening stock.
pub fn Plan.with_drafted_plant(self, draft: Plant) -> Plan {
  @with_plant(if @has_closed_day() { draft.without_stock() } else { draft })
}

fn Plan.with_jobs(self, jobs: [Job], last_day: DayNumber) -> Plan {
  Plan(@plant, jobs, first_day: @first_day, last_day: last_day, carry: @carry)
}

spec fn Plan.keeps_locked_jobs_of(self, was: Plan) -> Bool {
  every job in was.jobs { not was.is_locked(job) or @jobs.has(job) }
}

// Adds the job, or replaces the one that has its id.
pub fn Plan.with_job(self, job: Job) -> Plan {
  claim if succeeds {
    result.plant == @plant
      and result.jobs.has(job)
      and every other in @jobs { other.id == job.id or result.jobs.has(other) }
  }

  claim if succeeds {
    every kept in result.jobs { kept == job or @jobs.has(kept) }
  }

  claim if succeeds { result.keeps_locked_jobs_of(self) }

  if @is_locked(job) or (@job(job.id) is some(was) and @is_locked(was)) { fail Refusal.under_way }
  var jobs = @jobs
  match jobs.find_where(other => other.id == job.id) {
    some(at) => jobs[at] = job
    none => jobs.push(job)
  }

  @with_jobs(jobs, @last_day)
}

// Puts the job as near to `start` as it can go while it stays on this day. One that runs in from
// the night before may still start then.
pub fn Plan.with_job_at(self, job: Job, start: Int, day: DayNumber) -> Plan {
  claim if succeeds {
    result.job(job.id) is some(moved) and moved.keeps_milking_of(job)
  }

  // Moving a tanker never makes its milking time later.
  claim if succeeds and job.milked_at() is some(then) {
    result.job(job.id)?.milked_at() is some(now) and now <= then
  }

  minutes = @booking(job).minutes()
  lead = if job.start < start_of(day) { minutes - 1 } else { 0 }
  earliest = max(start_of(day) - lead, start_of(@first_day))
  @with_job(job.with_start(max(min(start, @latest_start(minutes, day)), earliest)))
}

// A job of this length may run past the day's midnight, but not past the plan's last.
pub fn Plan.latest_start(self, minutes: Int, day: DayNumber) -> Int {
  min(end_of(day) - 1, end_of(@last_day) - minutes)
}

pub fn Plan.without_job(self, id: Int) -> Plan {
  claim if succeeds { result.keeps_locked_jobs_of(self) }

  if @job(id) is some(job) and @is_locked(job) { fail Refusal.under_way }
  @with_jobs(@jobs.filter(job => job.id != id), @last_day)
}

pub fn Plan.without_jobs_on(self, day: DayNumber) -> Plan {
  @with_jobs(@jobs.filter(job => job.day() != day), @last_day)
}

pub fn Plan.with_empty_day(self) -> Plan {
  if @last_day == highest_day { fail Refusal.too_many_days }
  @with_jobs(@jobs, @last_day + 1)
}

// Adds a day that has copies of the jobs that start on the last.
pub fn Plan.with_copied_day(self) -> Plan {
  longer = @with_empty_day()
  var jobs = @jobs, ids = @job_ids()
  for job in @jobs {
    if job.day() != @last_day { continue }
    id = unused_id(ids)
    ids.push(id)
    jobs.push(job.copied_to_next_day(id))
  }

  @with_jobs(jobs, longer.last_day)
}

pub fn Plan.without_last_day(self) -> Plan {
  if @first_day == @last_day { fail Refusal.only_day }
  if @jobs.first_where(job => @booking(job).runs_into(@last_day)) is some(job) {
    fail Refusal.runs_into_last_day(job.name)
  }

  @with_jobs(@jobs.filter(job => job.day() != @last_day), @last_day - 1)
}
