// Follows each entry in the job's editor, and says so if it doesn't reach the plan. The message is
// a toast, since the press that ends an entry may also take the editor away.
import page
import widgets/toasts
import ./planner
import ./rules/plan { Refusal }
import ./words

data Entry { job: Text, field: Text }

// What's being typed, until the plan takes it or the page objects.
var open: Entry? = none

// A refusal that came while its field had the focus, as after Enter. The editor's own message is
// enough for that, unless the editor goes.
var shown_in_editor: (Entry, Refusal)? = none

// The label of one control, whose own `on.change` has to lead to `accept` or `refuse`. That runs
// before the label's, but not for text that doesn't read as a value. A field that's left with no
// change has the text that it had before.
pub view Field(name: Str, children: view(), ...label) {
  <label
    on.input={begin(name)}
    on.change={give_up("That entry isn't valid.")}
    on.focusout={@open = none}
    ...
  >
    {name}
    children()
  </label>
}

fn begin(field: Str) {
  job = planner.selected?.job else return
  name = words.job_name(planner.plan, job.id, planner.shown)
  tank = if job.kind() == :wash { " ({words.route(planner.plan, job)})" } else { "" }
  @open = Entry { job: name + tank, field }
}

pub fn accept() { @open = none }

pub fn refuse(refusal: Refusal) {
  entry = @open.take() else return
  if page.exists(".editor :focus") {
    @shown_in_editor = (entry, refusal)
  } else {
    report(entry, refusal.message())
  }
}

pub fn forget_refusal() { @shown_in_editor = none }

// A field that's removed, as by Escape, gets no event.
pub fn close_editor() {
  if @shown_in_editor.take() is some((entry, refusal)) { report(entry, refusal.message()) }
  give_up("The editor closed before that entry was finished.")
}

fn give_up(reason: Str) {
  if @open.take() is some(entry) { report(entry, reason) }
}

fn report(entry: Entry, reason: Str) {
  message = "{entry.job}: “{entry.field}” wasn't changed. {reason}"
  toasts.show(message, kind: :warning, duration: 10s)
}
