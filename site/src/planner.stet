// The plan that's being worked on, and all that follows from it.
import storage
import extra/undo
import widgets/toasts
import ./rules/examples { example_plan }
import ./rules/calendar { DayNumber, Minute }
import ./rules/milk { Source }
import ./rules/new_jobs { free_start, new_job }
import ./rules/plan { Plan }
import ./rules/plan_file { read_plan }
import ./rules/plant { Machine }
import ./rules/problems { problems_on }
import ./rules/week { Week }

var history = undo.History<Plan>.new(max_steps: 200)
var previewed: Plan? = none
var selected_id: Int? = none
var chosen_day: DayNumber = 1

// Undo mustn't erase what another tab has saved.
live slot =
  storage.slot("plan", example_plan(), from_text: read_plan, on.outside_change: @history.clear())

pub live saved = @slot.value

// During a drag, the page shows the plan that a drop would give.
pub live plan = @previewed else @saved
pub live week = Week(@plan)
pub live problems_by_day = @plan.days().map(number => problems_on(@week, number))

// Undo, or another tab, can take the chosen day away.
pub live shown: DayNumber = @chosen_day.clamp(@plan.first_day, @plan.last_day)
pub live day = @week.day(@shown)
pub live problems = @problems_by_day[@shown - @plan.first_day]

// A job stays selected on other days, so that a delivery's milk can be followed there.
pub live selected =
  @plan.jobs.first_where(job => job.id == @selected_id).map(job => @plan.booking(job))

// The delivery whose milk is picked out on the board.
pub live traced: Source? = if @selected is some(booking) and booking.job.kind() == :delivery {
  :delivery(booking.job.id)
} else {
  none
}

pub live is_unreadable = @slot.is_unreadable
pub live can_undo = @history.can_undo()
pub live can_redo = @history.can_redo()

pub fn select(id: Int?) { @selected_id = id }

pub fn show_day(number: DayNumber) { @chosen_day = number }

pub fn preview(next: Plan?) { @previewed = next }

pub fn commit(next: Plan) {
  if next != @saved {
    @history.record(@saved)
    @slot.set(next)
  }

  @previewed = none
}

pub fn undo_change() {
  var restored = copy @saved
  if @history.undo(edit restored) { @slot.set(restored) }
}

pub fn redo_change() {
  var restored = copy @saved
  if @history.redo(edit restored) { @slot.set(restored) }
}

pub fn add_job(machine: Machine, start: Minute) {
  job = new_job(@day, machine, start) else {
    toasts.show("The plant has no tank that this job could use.", kind: :warning)
    return
  }

  commit(@saved.with_job_at(job, job.start, @shown))
  select(job.id)
  Window.focus("job-{job.id}")
}

// Looks for a free time from `from` on, and then from the start of the day.
pub fn add_job_when_free(machine: Machine, from: Minute) {
  minutes = new_job(@day, machine, from)?.minutes_on(machine) else 0
  later = free_start(@day, machine.id, minutes, from)
  add_job(machine, later else free_start(@day, machine.id, minutes, 0) else from)
}

pub fn delete_job(id: Int) {
  commit(@saved.without_job(id))
  select(none)
}
