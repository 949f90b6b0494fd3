// The tables under the board.
import extra/data_table { column }
import widgets/tabs
import ../colors { MixBar, color_class }
import ../planner
import ../rules/milk { Source }
import ../rules/plant { Grade }
import ../words
import ./rows { loss_rows, run_rows, runs_with, source_rows }

table Report | label: Str {
  runs       | "Bottling runs"
  sources    | "Deliveries"
  losses     | "Losses"
}

pub view Reports() {
  var shown = Report.runs

  <section class="reports panel" aria-label="Where the milk went">
    <tabs.Tabs
      id="reports"
      aria-label="Reports"
      items={Report.all}
      selected={@shown}
      on.select={@shown = value}
    >
      view label(report) { {report.label} }
    </tabs.Tabs>
    <tabs.Panel id="reports">
      <ClosedDays/>
      match @shown {
        :runs => <Runs/>
        :sources => <Sources/>
        :losses => <Losses/>
      }
    </tabs.Panel>
  </section>
}

view ClosedDays() {
  closed = match planner.plan.first_day - 1 {
    0 => return
    1 => "day 1, which is"
    2 => "days 1 and 2, which are"
    last => "days 1 to {last}, which are"
  }

  <p class="recall-note muted">"A recall leaves out {closed} closed."</p>
}

view Runs() {
  live columns = [
    column("name", "Run", width: 120, cell_class: "wrap"),
    column("time", "Time", width: 115),
    column("bottled", "Bottled", width: 95),
    column("raw_age", "Oldest raw", width: 120, searchable: false),
    column("hold", "Longest hold", width: 130, searchable: false),
    column("sources", "Made from", sortable: false, cell_class: "wrap parts"),
  ]
  live rows = run_rows(planner.week, planner.shown)
  live table = data_table.table(@rows, row => "{row.id}", @columns, is_paged: false)

  <div class="report-search"><data_table.Search table={@table}/></div>
  <data_table.Table table={@table} label="What's in each run" empty="Nothing is being bottled yet.">
    view cell(row, field) {
      match field {
        "bottled" => "{words.liters(row.bottled)}"
        "raw_age" => <Age minutes={row.raw_age} grade={:raw}/>
        "hold" => <Age minutes={row.hold} grade={:pasteurized}/>
        "sources" => <Ingredients job={row.id}/>
        else => "{@table.cell_text(row, field)}"
      }
    }
  </data_table.Table>
}

view Age(minutes: Int?, grade: Grade) {
  match minutes {
    some(age) => <span class.too-old={planner.plan.plant.is_too_old(grade, age)}>
      {words.age(age)}
    </span>
    none => "—"
  }
}

view Ingredients(job: Int) {
  run = planner.week.bottled_by(job) else return

  <MixBar plan={planner.plan} milk={run.milk}/>
  <ul id="run-{job}">
    for portion in run.milk.portions key portion.origin.source {
      <li><SourceName source={portion.origin.source}/>" "<Amount liters={portion.liters}/></li>
    }
  </ul>
}

data Tag { name: Text, color: HtmlName }

// A week's runs can list thousands of sources, and most changes leave all of these as they were.
live tags = Map.of(planner.week.sources(), source => {
  name = words.source_name(planner.plan, source, planner.shown)
  (source, Tag { name, color: color_class(planner.plan, source) })
})

view SourceName(source: Source) {
  tag = @tags.get(source) else return

  <i class="swatch {tag.color}"></i>
  {tag.name}
}

view Amount(liters: Int) {
  <b>
    if liters == 0 { "trace" } else { {words.liters(liters)} }
  </b>
}

view Sources() {
  live columns = [
    column("name", "Milk from", width: 160),
    column("received", "Received", width: 110),
    column("in_tanks", "In tanks at 24:00", width: 155),
    column("lost", "Lost", width: 100),
    column("bottled", "Bottled", width: 110),
    column("runs", "Bottled in", sortable: false, cell_class: "wrap parts"),
  ]
  live sources = planner.week.sources()
  live rows = source_rows(planner.week, planner.shown)
  live table = data_table.table(@rows, row => "{row.id}", @columns, is_paged: false)

  <div class="report-search"><data_table.Search table={@table}/></div>
  <p class="recall-note muted">
    "A recall follows tanks, and not the film in a pasteurizer or a filler."
    if planner.plan.days().size > 1 {
      " This table covers the whole plan, up to 24:00 on day {planner.plan.last_day}."
    }
  </p>
  <data_table.Table
    table={@table}
    label="Where each delivery went"
    empty="No milk has come in yet."
  >
    view cell(row, field) {
      source = @sources.get(row.id) else return
      match field {
        "name" => <SourceName source={source}/>
        "received" => "{words.liters(row.received)}"
        "in_tanks" => "{words.liters(row.in_tanks)}"
        "lost" => "{words.liters(row.lost)}"
        "bottled" => "{words.liters(row.bottled)}"
        else => <RunsWith source={source}/>
      }
    }
  </data_table.Table>
}

view RunsWith(source: Source) {
  <ul>
    for i, run in runs_with(planner.week, source, planner.shown) key i {
      <li>"{run.name} "<Amount liters={run.liters}/></li>
    }
  </ul>
}

view Losses() {
  live columns = [
    column("reason", "Cause"),
    column("time", "From"),
    column("job", "Job"),
    column("tank", "Tank"),
    column("liters", "Lost"),
  ]
  live table =
    data_table.table(loss_rows(planner.day), row => "{row.id}", @columns, is_paged: false)

  <data_table.Table table={@table} label="Each loss" empty="Not a liter is lost.">
    view cell(row, field) {
      if field == "liters" { {words.liters(row.liters)} } else { {@table.cell_text(row, field)} }
    }
  </data_table.Table>
}
