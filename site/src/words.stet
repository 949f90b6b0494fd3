// How times, amounts and names are written on the page.
import ./rules/calendar { DayNumber, day_minutes, minute_of }
import ./rules/job { Booking, Job, Label }
import ./rules/labels { label_of }
import ./rules/milk { Source }
import ./rules/plan { Plan }
import ./rules/spans { Span }

pub fn clock(minute: Int) -> Text { "{(minute / 60).zero_pad(2)}:{(minute % 60).zero_pad(2)}" }

pub fn time_of_day(time: Int) -> Text { clock(minute_of(time)) }

// What ends at midnight ends at 24:00.
pub fn end_time(time: Int) -> Text { clock(minute_of(time - 1) + 1) }

// `minute` counts from the start of today.
pub fn day_and_clock(minute: Int) -> Text {
  time = time_of_day(minute)
  match -minute.floor_div(day_minutes) {
    0 => "{time} today"
    1 => "{time} yesterday"
    -1 => "{time} tomorrow"
    days if days < 0 => "{time}, in {-days} days"
    days => "{time}, {days} days ago"
  }
}

pub fn times(span: Span) -> Text { "{time_of_day(span.from)}–{end_time(span.to)}" }

pub fn liters(amount: Int) -> Text { "{amount.with_commas()} L" }

pub fn age(minutes: Int) -> Text {
  if minutes < 60 { return "{minutes} min" }
  if minutes % 60 == 0 { "{minutes / 60} h" } else { "{minutes / 60} h {minutes % 60} min" }
}

pub fn tank_name(plan: Plan, id: Int) -> Text { plan.plant.tank(id)?.name else "" }

// A job is named with its day, unless that's the shown one. Jobs of one day that share a name are
// told apart by their machines and times.
pub fn labeled(label: Label, shown: DayNumber) -> Text {
  var notes = List<Text>()
  if label.day() != shown { notes.push("day {label.day()}") }
  if label.machine is some(machine) { notes.push("{machine} at {time_of_day(label.start)}") }
  if notes.is_empty() { label.name } else { "{label.name} ({notes.join(", ")})" }
}

pub fn job_name(plan: Plan, id: Int, shown: DayNumber) -> Text {
  labeled(label_of(plan, id) else return "", shown)
}

// This is for where its time is shown anyway.
pub fn short_name(job: Job, shown: DayNumber) -> Text {
  labeled(Label { job: job.id, name: job.name, start: job.start }, shown)
}

pub fn source_name(plan: Plan, source: Source, shown: DayNumber) -> Text {
  match source {
    :stock(tank) => "{plan.stocked_tank(tank)?.name else ""} stock"
    :delivery(job) => job_name(plan, job, shown)
    :surplus(tank, day) => {
      name = "{plan.stocked_tank(tank)?.name else ""} surplus"
      if day == shown { name } else { "{name} (day {day})" }
    }
  }
}

pub fn route(plan: Plan, job: Job) -> Text {
  job.tanks().map(id => tank_name(plan, id)).join(" → ")
}

pub fn summary(plan: Plan, booking: Booking, shown: DayNumber) -> Text {
  job = booking.job
  name = short_name(job, shown)
  title = if job.kind() == :wash { name } else { "{name}, {liters(job.liters())}" }
  "{title}, {route(plan, job)}, {booking.machine.name}, {times(booking.span())}"
}

expect clock(65) == "01:05" and clock(1440) == "24:00"
expect age(59) == "59 min" and age(120) == "2 h" and age(2161) == "36 h 1 min"
expect day_and_clock(0) == "00:00 today" and day_and_clock(-1) == "23:59 yesterday"
expect day_and_clock(-1440) == "00:00 yesterday" and day_and_clock(-1441) == "23:59, 2 days ago"
expect day_and_clock(1440) == "00:00 tomorrow" and day_and_clock(2881) == "00:01, in 2 days"
expect times(Span { from: 1410, to: 1470 }) == "23:30–00:30"
expect times(Span { from: 1440, to: 2880 }) == "00:00–24:00"
