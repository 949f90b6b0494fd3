// What becomes of an entry in the job's editor, from its first key to the plan. It ends in one of
// these ways:
// - The plan takes it.
// - The plan refuses it, and the editor gives the reason.
// - Its text doesn't read as a value.
// - The editor closes before it's finished.
// - It's typed back to what it was, so there's nothing to do.
// One that's lost is reported by a toast, since the press that ends it may also close the editor.
import page
import widgets/toasts
import ./planner
import ./rules/job { Job }
import ./rules/refusal { Refusal }
import ./words

data Entry { job: Text, field: Text }

// `unreported` is the entry, if only the editor has said that it was refused.
data Refused { reason: Refusal, unreported: Entry? = none }

var unfinished: Entry? = none
var refused: Refused? = none

// The editor shows this.
pub live refusal = @refused?.reason

// Each of the editor's controls goes in one of these, and calls `save` from its own `on.change`.
// Stet skips that handler if the text doesn't read as a value, but the change still bubbles up to
// the label. So an entry that's still unfinished after a change wasn't valid, and one that's left
// with no change has the text that it had before.
pub view Field(name: Str, is_checkbox: Bool = false, children: view(), ...label) {
  <label
    on.input={begin(name)}
    on.change={give_up("That entry isn't valid.")}
    on.focusout={@unfinished = none}
    ...
  >
    if not is_checkbox { {name} }
    children()
    if is_checkbox { {name} }
  </label>
}

fn begin(field: Str) {
  job = planner.selected?.job else return
  name = words.job_name(planner.plan, job.id, planner.shown)
  tank = if job.kind() == :wash { " ({words.route(planner.plan, job)})" } else { "" }
  @unfinished = Entry { job: name + tank, field }
}

// Finishes the entry, which has given this job.
pub fn save(changed: Job) {
  entry = @unfinished.take()
  @refused = none
  planner.commit(planner.saved.with_job(changed)) catch reason { refuse(entry, reason) }
}

// After Enter or a choice the scheduler is still in the editor, so its own message is enough.
fn refuse(entry: Entry?, reason: Refusal) {
  if page.exists(".editor :focus") {
    @refused = Refused { reason, unreported: entry }
  } else {
    @refused = Refused { reason }
    report(entry, reason.message())
  }
}

// A refusal lasts until the job changes, another is selected, or the editor closes. Only the last
// of those repeats it in a toast.
task end_refusal {
  restart on planner.selected?.job

  ended = @refused.take() else return
  if planner.selected is none { report(ended.unreported, ended.reason.message()) }
}

// A field that goes with its editor, as after Escape, gets no event of its own.
task end_unfinished_entry {
  restart on planner.selected?.job.id

  give_up("The editor closed before that entry was finished.")
}

fn give_up(reason: Str) { report(@unfinished.take(), reason) }

fn report(lost: Entry?, reason: Str) {
  entry = lost else return
  message = "{entry.job}: “{entry.field}” wasn't changed. {reason}"
  toasts.show(message, kind: :warning, duration: 10s)
}
