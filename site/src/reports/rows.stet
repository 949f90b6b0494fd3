// The rows of the three reports, which trace milk back from the bottle and on from the tanker.
import csv
import fields
import ../rules/day { Day }
import ../rules/milk { Milk, Source }
import ../rules/runs { recall }
import ../words

// A part of something. With no liters, it's a trace.
pub data Part { name: Text, liters: Int }

// The ages are in minutes.
pub data RunRow {
  id: Int,
  name: Text,
  time: Text,
  bottled: Int,
  raw_age: Int?,
  hold: Int?,
  sources: Text,
}

pub data SourceRow {
  id: Size,
  name: Text,
  received: Int,
  bottled: Int,
  in_tanks: Int,
  lost: Int,
  runs: Text,
}

pub data LossRow { id: Int, time: Text, job: Text, tank: Text, reason: Text, liters: Int }

pub RunRow is fields.Fields
pub SourceRow is fields.Fields
pub LossRow is fields.Fields

pub fn run_rows(day: Day) -> List<RunRow> {
  day.plan.bookings().filter(booking => booking.job.kind() == :bottling).map(booking => {
    run = day.bottled_by(booking.job.id)
    milk = run?.milk else Milk.empty()
    has_raw_age = milk.portions.any(it => came_in_raw(day, it.origin.source))
    RunRow {
      id: booking.job.id,
      name: booking.job.name,
      time: words.times(booking.span()),
      bottled: milk.liters,
      raw_age: if has_raw_age { milk.age_when_pasteurized } else { none },
      hold: run?.longest_hold,
      sources: milk.portions.map(it => words.source_name(day.plan, it.origin.source)).join(", "),
    }
  })
}

// The plan doesn't say how old yesterday's milk was when it was pasteurized.
fn came_in_raw(day: Day, source: Source) -> Bool {
  match source {
    :stock(tank) => day.plan.plant.tank(tank)?.grade == :raw
    :delivery(_) => true
  }
}

// A row's id is its position among the portions that the plant has received.
pub fn source_at(day: Day, id: Size) -> Source? {
  day.closing.received.portions.get(id)?.origin.source
}

pub fn source_rows(day: Day) -> List<SourceRow> {
  floor = day.closing
  var rows = List<SourceRow>()
  for id, portion in floor.received.portions {
    source = portion.origin.source
    account = floor.account(source)
    rows.push(SourceRow {
      id,
      name: words.source_name(day.plan, source),
      received: account.received,
      bottled: account.bottled,
      in_tanks: account.in_tanks,
      lost: account.lost,
      runs: runs_with(day, source).map(run => run.name).join(", "),
    })
  }

  rows
}

pub fn runs_with(day: Day, source: Source) -> List<Part> {
  runs = recall(day.runs, source)
  runs.map(run => Part { name: words.job_name(day.plan, run.job), liters: run.liters })
}

pub fn loss_rows(day: Day) -> List<LossRow> {
  var rows = List<LossRow>()
  for id, exit in day.closing.exits {
    :lost(loss) = exit.outlet.fate else continue
    job = day.plan.job(exit.outlet.job) else panic("milk is only lost by a job")
    rows.push(LossRow {
      id,
      time: words.time_of_day(exit.first_minute),
      job: words.job_name(day.plan, job.id),
      tank: words.tank_name(day.plan, job.tanks()[0]),
      reason: loss.label,
      liters: exit.milk.liters,
    })
  }

  rows
}

// It has a line for each delivery in each bottling run.
pub fn trace_csv(day: Day) -> Text {
  var out = csv.Writer.for_people(',')
  out.write_row(["Bottling run", "Starts", "Milk from", "Liters"])
  for booking in day.plan.bookings() {
    run = day.bottled_by(booking.job.id) else continue
    name = words.job_name(day.plan, booking.job.id)
    for portion in run.milk.portions {
      source = words.source_name(day.plan, portion.origin.source)
      liters = if portion.liters == 0 { "trace" } else { "{portion.liters}" }
      out.write_row([name, words.clock(booking.job.start), source, liters])
    }
  }

  out.take_text()
}
