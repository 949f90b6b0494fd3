// What each job goes by, so that two which share a name can be told apart.
import ./job { Label }
import ./plan { Plan }
import ./plant { Name }

// A wash goes by its tank, so it needs no machine to tell it apart.
pub fn label_of(plan: Plan, id: Int) -> Label? {
  if plan.carry.labels.first_where(label => label.job == id) is some(label) { return label }
  job = try plan.job(id)
  is_shared = job.kind() != :wash
    and plan.jobs.any(
      other => other.name == job.name and other.id != id and other.day() == job.day()
    )
  machine: Name? = if is_shared { plan.booking(job).machine.name } else { none }
  Label { job: id, name: job.name, start: job.start, machine }
}
