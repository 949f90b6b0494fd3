// The plan that's being worked on, and all that follows from it.
import ./rules/day { Day }
import ./rules/examples { example_plan }
import ./rules/milk { Source }
import ./rules/problems { problems_in }

pub live plan = example_plan()
pub live day = Day(@plan)
pub live problems = problems_in(@day)

var selected_id: Int? = none

pub live selected = @plan.bookings().first_where(booking => booking.job.id == @selected_id)

// The delivery whose milk is picked out on the board.
pub live traced: Source? = if @selected is some(booking) and booking.job.kind() == :delivery {
  :delivery(booking.job.id)
} else {
  none
}

pub fn select(id: Int?) { @selected_id = id }
