// A drag that's under way. Nothing is saved until the drop.
import browser
import page
import widgets/toasts
import ../planner
import ../rules/calendar { day_minutes }
import ../rules/job { Job }
import ../rules/plan { Plan }
import ../rules/refusal { Refusal }
import ./layout { rows_of }
import ./moves

pub type Grip = body | end

// Pixels from the top left corner of the tracks.
pub data Point { x: F64, y: F64 }

data Hold { job: Int, grip: Grip, pointer: Int, from: Point }

// A press that moves less than this is a click.
const click_pixels = 4.0

var hold: Hold? = none
var plan_before: Plan? = none

// Where the pointer is, once a press has become a drag.
pub var position: Point? = none
pub var refusal: Refusal? = none

pub fn grab(id: Int, grip: Grip, pointer: PointerEvent) {
  if pointer.button != 0 or @hold is not none { return }
  tracks = page.rect("#tracks") else return
  from = Point { x: pointer.client_x - tracks.x, y: pointer.client_y - tracks.y }
  @hold = Hold { job: id, grip, pointer: pointer.id, from }

  // This saves a half-typed field, which a finger's press would leave unfinished. Scrolling to the
  // job would move the board under the pointer, and turn a click into a drag.
  if document.get_element_by_id("job-{id}") is some(block) { block.focus(prevent_scroll: true) }
}

// The event has to be the tracks' own.
pub fn move(pointer: PointerEvent) {
  held = @hold else return
  if pointer.id != held.pointer { return }
  distance = max((pointer.x - held.from.x).abs(), (pointer.y - held.from.y).abs())
  if @position is none and distance < click_pixels { return }

  plan = @plan_before else planner.saved
  job = plan.job(held.job) else return
  @plan_before = plan
  (@position, @refusal) = (Point { x: pointer.x, y: pointer.y }, none)
  planner.select(held.job)
  planner.preview(held.proposal(plan, job, pointer)) catch reason { @refusal = reason }
}

fn Hold.proposal(self, plan: Plan, job: Job, pointer: PointerEvent) -> Plan {
  days = (pointer.x - @from.x) / pointer.width
  minutes = (days * F64(day_minutes)).round().to_int_clamped(-day_minutes, day_minutes)
  row = rows_of(plan.plant)
    .first_where(row => F64(row.top) <= pointer.y < F64(row.top + row.height))
  match @grip {
    :body => moves.dropped(plan, job, minutes, row?.equipment, planner.shown)
    :end => moves.stretched(plan, plan.booking(job), minutes, planner.shown)
  }
}

pub fn drop(pointer: PointerEvent) {
  if @hold?.pointer != pointer.id { return }
  match @refusal {
    some(reason) => toasts.show(reason.message(), kind: :warning)
    none => planner.commit(planner.plan)
  }

  cancel()
}

pub fn cancel() {
  (@hold, @plan_before, @position, @refusal) = (none, none, none, none)
  planner.preview(none)
}

// A key or another tab can change the plan under a drag, and the drop would then undo that.
task cancel_when_outdated {
  run while @plan_before is some(plan) and plan != planner.saved

  cancel()
}

// A button that's let go in another window is never reported.
task cancel_on_leaving {
  loop {
    await Window.wait_for(["blur"])
    cancel()
  }
}
