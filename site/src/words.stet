// How times, amounts and names are written on the page.
import ./rules/calendar { DayNumber, day_minutes, minute_of }
import ./rules/job { Booking, Job }
import ./rules/milk { Source }
import ./rules/plan { Plan }
import ./rules/spans { Span }

pub fn clock(minute: Int) -> Text { "{(minute / 60).zero_pad(2)}:{(minute % 60).zero_pad(2)}" }

pub fn time_of_day(time: Int) -> Text { clock(minute_of(time)) }

// What ends at midnight ends at 24:00.
pub fn end_time(time: Int) -> Text { clock(minute_of(time - 1) + 1) }

// `minute` counts from the start of today.
pub fn day_and_clock(minute: Int) -> Text {
  time = time_of_day(minute)
  match -minute.floor_div(day_minutes) {
    0 => "{time} today"
    1 => "{time} yesterday"
    -1 => "{time} tomorrow"
    days if days < 0 => "{time}, in {-days} days"
    days => "{time}, {days} days ago"
  }
}

pub fn times(span: Span) -> Text { "{time_of_day(span.from)}–{end_time(span.to)}" }

pub fn liters(amount: Int) -> Text { "{amount.with_commas()} L" }

pub fn age(minutes: Int) -> Text {
  if minutes < 60 { return "{minutes} min" }
  if minutes % 60 == 0 { "{minutes / 60} h" } else { "{minutes / 60} h {minutes % 60} min" }
}

pub fn tank_name(plan: Plan, id: Int) -> Text { plan.plant.tank(id)?.name else "" }

// Jobs that share a name are told apart by their machines and times. A wash goes by its tank.
pub fn job_name(plan: Plan, id: Int) -> Text {
  job = plan.job(id) else return ""
  if job.kind() == :wash or plan.jobs.count(other => other.name == job.name) == 1 {
    return job.name
  }

  "{job.name} ({plan.booking(job).machine.name} at {time_of_day(job.start)})"
}

pub fn source_name(plan: Plan, source: Source) -> Text {
  match source {
    :stock(tank) => "{tank_name(plan, tank)} stock"
    :delivery(job) => job_name(plan, job)
  }
}

pub fn route(plan: Plan, job: Job) -> Text {
  job.tanks().map(id => tank_name(plan, id)).join(" → ")
}

pub fn summary(plan: Plan, booking: Booking) -> Text {
  job = booking.job
  title = if job.kind() == :wash { "{job.name}" } else { "{job.name}, {liters(job.liters())}" }
  "{title}, {route(plan, job)}, {booking.machine.name}, {times(booking.span())}"
}

expect clock(65) == "01:05" and clock(1440) == "24:00"
expect age(59) == "59 min" and age(120) == "2 h" and age(2161) == "36 h 1 min"
expect day_and_clock(0) == "00:00 today" and day_and_clock(-1) == "23:59 yesterday"
expect day_and_clock(-1440) == "00:00 yesterday" and day_and_clock(-1441) == "23:59, 2 days ago"
expect day_and_clock(1440) == "00:00 tomorrow" and day_and_clock(2881) == "00:01, in 2 days"
expect times(Span { from: 1410, to: 1470 }) == "23:30–00:30"
expect times(Span { from: 1440, to: 2880 }) == "00:00–24:00"
