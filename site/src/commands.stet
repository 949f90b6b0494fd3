// The keyboard's shortcuts.
import widgets/shortcuts { Command }
import widgets/toasts
import ./board/drag
import ./board/moves { on_next_tank, snap_minutes }
import ./planner
import ./rules/job { Job }
import ./rules/plan { Plan }

pub type Action = undo | redo | escape
pub type JobAction = shift(minutes: Int) | next_tank(step: Int) | delete

pub const commands: List<Command<Action>> = [
  Command { id: :undo, label: "Undo", keys: "mod+z" },
  Command { id: :redo, label: "Redo", keys: "mod+shift+z" },
  Command { id: :escape, label: "Cancel a drag, or deselect", keys: "escape" },
]

// These act on the job that has the focus.
pub const job_commands: List<Command<JobAction>> = [
  Command { id: :shift(-snap_minutes), label: "Five minutes earlier", keys: "left" },
  Command { id: :shift(snap_minutes), label: "Five minutes later", keys: "right" },
  Command { id: :shift(-60), label: "An hour earlier", keys: "shift+left" },
  Command { id: :shift(60), label: "An hour later", keys: "shift+right" },
  Command { id: :next_tank(-1), label: "Use the tank above", keys: "up" },
  Command { id: :next_tank(1), label: "Use the tank below", keys: "down" },
  Command { id: :delete, label: "Delete the job", keys: "delete" },
]

pub fn run(chosen: Action) {
  match chosen {
    :undo => planner.undo_change()
    :redo => planner.redo_change()
    :escape => if drag.position is none { planner.select(none) } else { drag.cancel() }
  }
}

pub fn run_on_job(id: Int, chosen: JobAction) {
  plan = planner.saved
  job = plan.job(id) else return
  planner.select(id)
  change_job(plan, job, chosen) catch reason { toasts.show(reason.message(), kind: :warning) }
}

fn change_job(plan: Plan, job: Job, chosen: JobAction) {
  match chosen {
    :shift(minutes) => planner.commit(plan.with_job_at(job, job.start + minutes, planner.shown))
    :next_tank(step) => planner.commit(on_next_tank(plan, job, step))
    :delete => planner.delete_job(job.id)
  }
}
