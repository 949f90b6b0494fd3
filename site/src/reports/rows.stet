// The rows of the three reports, which trace milk back from the bottle and on from the tanker.
import csv
import fields
import ../rules/calendar { DayNumber }
import ../rules/day { Day }
import ../rules/labels { label_of }
import ../rules/milk { Milk, Source }
import ../rules/plan { Plan }
import ../rules/week { Week }
import ../words

// A part of something. With no liters, it's a trace.
pub data Part { name: Text, liters: Int }

// The ages are in minutes.
pub data RunRow {
  id: Int,
  name: Text,
  time: Text,
  bottled: Int,
  raw_age: Int?,
  hold: Int?,
  sources: Text,
}

pub data SourceRow {
  id: Size,
  name: Text,
  received: Int,
  bottled: Int,
  in_tanks: Int,
  lost: Int,
  runs: Text,
}

pub data LossRow { id: Int, time: Text, job: Text, tank: Text, reason: Text, liters: Int }

pub RunRow is fields.Fields
pub SourceRow is fields.Fields
pub LossRow is fields.Fields

pub fn run_rows(week: Week, shown: DayNumber) -> List<RunRow> {
  day = week.day(shown)
  day.bookings.filter(booking => booking.job.kind() == :bottling).map(booking => {
    run = week.bottled_by(booking.job.id)
    milk = run?.milk else Milk.empty()
    has_raw_age = milk.portions.any(it => came_in_raw(day, it.origin.source))
    RunRow {
      id: booking.job.id,
      name: words.short_name(booking.job, day.number),
      time: words.times(booking.span()),
      bottled: milk.liters,
      raw_age: if has_raw_age { milk.age_when_pasteurized } else { none },
      hold: run?.longest_hold,
      sources: milk.portions
        .map(it => words.source_name(day.plan, it.origin.source, day.number))
        .join(", "),
    }
  })
}

// The plan doesn't say how old its opening stock or a surplus was when it was pasteurized.
fn came_in_raw(day: Day, source: Source) -> Bool {
  match source {
    :stock(tank) | :surplus(tank, _) => day.plan.stocked_tank(tank)?.grade == :raw
    :delivery(_) => true
  }
}

// These cover the whole plan. A row's id is its position in `Week.sources`.
pub fn source_rows(week: Week, shown: DayNumber) -> List<SourceRow> {
  names = Map.of(week.runs, run => (run.job, words.job_name(week.plan, run.job, shown)))
  var rows = List<SourceRow>()
  for id, source in week.sources() {
    account = week.account(source)
    rows.push(SourceRow {
      id,
      name: words.source_name(week.plan, source, shown),
      received: account.received,
      bottled: account.bottled,
      in_tanks: account.in_tanks,
      lost: account.lost,
      runs: week.recall(source).map(run => names.get(run.job) else panic("no such run")).join(", "),
    })
  }

  rows
}

pub fn runs_with(week: Week, source: Source, shown: DayNumber) -> List<Part> {
  runs = week.recall(source)
  runs.map(run => Part { name: words.job_name(week.plan, run.job, shown), liters: run.liters })
}

pub fn loss_rows(day: Day) -> List<LossRow> {
  var rows = List<LossRow>()
  for shortage in day.opening.shortages {
    rows.push(LossRow {
      id: rows.size,
      time: words.clock(0),
      job: "",
      tank: words.tank_name(day.plan, shortage.tank),
      reason: "Measured short",
      liters: shortage.milk.liters,
    })
  }

  for exit in day.closing.exits {
    :lost(loss) = exit.outlet.fate else continue
    job = day.plan.job(exit.outlet.job) else panic("milk is only lost by a job")
    rows.push(LossRow {
      id: rows.size,
      time: words.time_of_day(exit.first_minute),
      job: words.job_name(day.plan, job.id, day.number),
      tank: words.tank_name(day.plan, job.tanks()[0]),
      reason: loss.label,
      liters: exit.milk.liters,
    })
  }

  rows
}

// It has a line for each delivery in each bottling run of the plan. The days have columns of their
// own, so they're left out of the names.
pub fn trace_csv(week: Week) -> Text {
  plan = week.plan
  var out = csv.Writer.for_people(',')
  out.write_row(["Bottling run", "Starts", "Milk from", "Liters", "Run day", "Delivery day"])
  for job in plan.jobs.sorted_by(job => job.start) {
    run = week.bottled_by(job.id) else continue
    (name, starts) = (words.job_name(plan, job.id, job.day()), words.time_of_day(job.start))
    for portion in run.milk.portions {
      (source, day) = name_and_day(plan, portion.origin.source)
      liters = if portion.liters == 0 { "trace" } else { "{portion.liters}" }
      out.write_row([name, starts, source, liters, "{job.day()}", day])
    }
  }

  out.take_text()
}

fn name_and_day(plan: Plan, source: Source) -> (Text, Text) {
  match source {
    :stock(_) => (words.source_name(plan, source, plan.first_day), "")
    :surplus(_, day) => (words.source_name(plan, source, day), "{day}")
    :delivery(job) => {
      label = label_of(plan, job) else panic("a delivery has no label")
      (words.labeled(label, label.day()), "{label.day()}")
    }
  }
}
