import test_tabs { BrowserTab, css, open_tab, wait }
import ./pages {
  add_day, balance, edit_job, enter, headlines, milking, open_sized, open_with, show_day, summary,
}
import ./rules/examples { silo_1 }
import ./rules/fixtures { delivery, in_bare_plant, night_jobs }

with test_tabs

fn editing(job: Int) -> BrowserTab {
  tab = open_tab("/")
  edit_job(tab, job)
  tab
}

test "each field changes just its own part of a delivery" {
  tab = editing(7)
  enter(tab, "Name", "Glen Two")
  enter(tab, "Starts", "20:07")
  enter(tab, "Liters", "9000")
  enter(tab, "Hours since milking", "35")
  tab.type("Bay", "Bay 2")
  expect summary(tab, 7) == "Glen Two, 9,000 L, Silo 3, Bay 2, 20:07–20:37"
  expect tab.texts(css("#tank-3 .flag")) == ["Too old 21:07"]
}

test "holding a tanker back doesn't put off its silo's limit" {
  tab = editing(7)
  enter(tab, "Hours since milking", "33")
  expect tab.texts(css("#tank-3 .flag")) == ["Too old 22:00"]
  enter(tab, "Starts", "22:00")
  expect tab.texts(css("#tank-3 .flag")) == ["Too old 22:00"]
  enter(tab, "Starts", "22:30")
  expect tab.texts(css("#tank-3 .flag")) == ["Too old 22:30"]
}

test "a delivery keeps its milking time to the minute, until new hours are entered" {
  set_time_limit(120s)
  tab = editing(7)
  enter(tab, "Hours since milking", "33")
  enter(tab, "Starts", "20:07")
  expect milking(tab, 7) == ["Milked 10:00 yesterday", "34 h 7 min old on arrival"]
  enter(tab, "Name", "Glen Two")
  enter(tab, "Liters", "9000")
  tab.type("Bay", "Bay 2")
  tab.reload()
  expect milking(tab, 7) == ["Milked 10:00 yesterday", "34 h 7 min old on arrival"]
  expect tab.texts(css("#tank-3 .flag")) == ["Too old 22:00"]
  expect tab.value("Hours since milking") == "34:07"
  enter(tab, "Hours since milking", "34")
  expect milking(tab, 7) == ["Milked 10:07 yesterday", "34 h old on arrival"]
}

test "a tanker that's put before its milking is milked on arrival" {
  tab = editing(7)
  enter(tab, "Starts", "13:00")
  expect milking(tab, 7) == ["Milked 13:00 today", "0 min old on arrival"]
  for name in ["shift+right", "right"] { tab.press(name) }
  expect milking(tab, 7) == ["Milked 13:00 today", "1 h 5 min old on arrival"]
}

test "no move makes a tanker over 240 hours old, and each says why" {
  set_time_limit(120s)
  tab = editing(7)
  enter(tab, "Hours since milking", "240")
  match each("typed", "key", "drag") {
    "typed" => enter(tab, "Starts", "19:01")
    "key" => tab.press_in(css("#job-7"), "right")
    else => slide(tab, 19.2)
  }

  expect tab.is_visible("That would make its milk over 240 hours old on arrival.")
  expect milking(tab, 7) == ["Milked 19:00, 10 days ago", "240 h old on arrival"]
}

test "a new tanker is four hours old, even if it has to start sooner to end by midnight" {
  tab = open_tab("/")
  bay = css("#tracks .lane:nth-child(2)")
  tab.point_at(bay, tab.bounding_box(bay).width - 5.0, 19.0)
  tab.double_click(bay)
  expect milking(tab, 23) == ["Milked 18:40 today", "4 h old on arrival"]
}

test "a pasteurizing run chooses a silo and a pasteurized tank" {
  tab = editing(12)
  expect tab.count(css(".editor option")) == 1 + 3 + 2
  tab.type("From silo", "Silo 2")
  tab.type("Into tank", "Tank B")
  expect summary(tab, 12) == "Batch 5, 24,000 L, Silo 2 → Tank B, Pasteurizer, 18:00–20:00"
}

test "draining a silo lets it be washed, and the drained milk is lost" {
  tab = editing(22)
  tab.click("Drain what's left first, as a loss")
  expect headlines(tab) == ["Silo 1 overflows", "4 L jugs runs dry"]
  expect balance(tab).last() == "13,900 L" and tab.count(css(".toast")) == 0
}

test "an entry that can't be used changes nothing" {
  tab = editing(7)
  enter(tab, "Liters", "0")
  enter(tab, "Liters", "plenty")
  enter(tab, "Name", " ")
  enter(tab, "Starts", "23:30")
  expect tab.is_visible("That would run a job past midnight.") and tab.is_disabled("Undo")
  expect tab.value("Liters") == "21000" and tab.value("Name") == "Glen Farm"
  tab.press_in(css("#job-7"), "left")
  expect not tab.is_visible("That would run a job past midnight.")
}

test "a half-finished entry goes to its own job when another is clicked" {
  tab = editing(7)
  tab.resize(1440, 900)
  tab.type("Liters", "3000")
  tab.click(css("#job-1"))
  expect summary(tab, 7).contains(" 3,000 L") and tab.value("Liters") == "24000"
}

fn typing_on_a_tablet() -> BrowserTab {
  tab = open_sized(1280, 900, has_touch: true)
  tab.tap(css("#job-7"))
  tab.type("Liters", "3000")
  tab
}

// Drags whatever is on Bay 1 at this hour to an hour later.
fn slide(tab: BrowserTab, hour: F64) {
  pixels = tab.bounding_box(css("#tracks")).width / 24.0
  tab.finger_down(css("#tracks"), hour * pixels, 19.0)
  tab.finger_move(css("#tracks"), (hour + 1.0) * pixels, 19.0)
  tab.finger_up()
}

test "a half-finished entry is kept when a finger drags another job" {
  tab = typing_on_a_tablet()
  slide(tab, 2.5)
  expect summary(tab, 7).contains(" 3,000 L") and summary(tab, 1).ends_with("03:00–04:20")
}

test "a half-finished entry is kept whatever a finger does next" {
  set_time_limit(120s)
  tab = typing_on_a_tablet()
  if each(true, false) {
    // These are another job's body and its end, and this job's own body.
    slide(tab, each(2.5, 3.27, 19.2))
  } else {
    tab.tap(
      css(
        each(
          "#job-1",
          "li:first-child > .problem",
          "[aria-label='Close job']",
          "[aria-label='Add a job on Bay 2']",
        )
      )
    )
  }

  expect summary(tab, 7).contains(" 3,000 L")
}

test "a new job takes the next free time and the silo with the most room" {
  tab = open_tab("/")
  for _ in 0..2 { tab.click("Add a job on Bay 1") }
  expect summary(tab, 23) == "Delivery 1, 24,000 L, Silo 2, Bay 1, 12:50–14:10"
  expect summary(tab, 24) == "Delivery 2, 24,000 L, Silo 3, Bay 1, 14:10–15:30"
  tab.click("Delete job")
  expect tab.count(css(".block")) == 23 and tab.is_visible("Planning the day")
}

test "a double click on a machine's row adds a job there" {
  tab = open_sized(1440, 900)
  tab.double_click(css("#tracks .lane:nth-child(2)"))
  expect summary(tab, 23) == "Delivery 1, 24,000 L, Silo 2, Bay 2, 12:00–13:20"
}

fn editing_tanker(start: Time, age: Int, days: DayNumber = 2) -> BrowserTab {
  tanker = delivery(start, 18_000, silo: silo_1, age: age, name: "Night")
  tab = open_with(in_bare_plant([tanker], days: days))
  edit_job(tab, 1)
  tab
}

test "a tanker that's moved to another day keeps its milking time, unless it's put before it" {
  set_time_limit(120s)
  tab = editing_tanker(720, 24)
  tab.type("Day", "Day 2")
  expect milking(tab, 1) == ["Milked 12:00, 2 days ago", "48 h old on arrival"]
  expect tab.texts(css(".problem time")) == ["12:00"]
  enter(tab, "Hours since milking", "3")
  tab.type("Day", "Day 1")
  expect milking(tab, 1) == ["Milked 12:00 today", "0 min old on arrival"]
}

test "a move to another day is refused for the usual reasons" {
  set_time_limit(120s)
  (start, age, reason) = each(
    (720, 217, "That would make its milk over 240 hours old on arrival."),
    (1410, 3, "That would run a job past midnight."),
  )
  tab = editing_tanker(start, age)
  tab.type("Day", "Day 2")
  expect tab.is_visible(reason) and tab.is_disabled("Undo")
  expect tab.value("Day") == "1" and tab.count(css("#job-1")) == 1
}

test "a job can be started late enough to pass midnight, if there's a next day" {
  set_time_limit(120s)
  (days, ends) = each((1, "13:00"), (2, "00:30 on day 2"))
  tab = editing_tanker(720, 3, days: days)
  enter(tab, "Starts", "23:30")
  expect tab.texts(css(".editor output")) == [ends]
}

test "a job may last 24 hours, and not a liter longer" {
  set_time_limit(120s)
  tab = open_tab("/")
  add_day(tab)
  show_day(tab, 1)
  edit_job(tab, 13)
  enter(tab, "Liters", "144,000")
  expect tab.texts(css(".editor output")) == ["00:30 on day 2"]
  enter(tab, "Liters", "144,001")
  expect tab.texts(css(".editor [role=alert]")) == ["A job can't last over 24 hours."]
}

test "a job is added to the shown day, and may run past its midnight" {
  set_time_limit(120s)
  tab = open_with(in_bare_plant(night_jobs, days: 3))
  show_day(tab, 2)
  for minute in ["0", "1440"] {
    tab.type("Time of day", minute)
    tab.click("Add a job on Bay 1")
  }

  expect summary(tab, 4) == "Delivery 1, 24,000 L, Silo 2, Bay 1, 00:30–01:50"
  expect summary(tab, 5).ends_with("01:50–03:10")
  bay = css("#tracks .lane:nth-child(2)")
  tab.point_at(bay, tab.bounding_box(bay).width - 14.0, 19.0)
  tab.double_click(bay)
  expect tab.texts(css(".editor output"))[0].ends_with(" on day 3")
  expect milking(tab, 6)[1] == "4 h old on arrival"
}

// Whether one message names both.
fn is_told(tab: BrowserTab, job: Str, field: Str) -> Bool {
  tab.texts(css(".toast")).any(text => text.contains(job) and text.contains(field))
}

test "an entry that isn't taken is reported once its editor has gone" {
  set_time_limit(120s)
  (field, text, next) = each(
    ("Hours since milking", "33.5", "#job-5"),
    ("Liters", "45 000", "#job-5"),
    ("Starts", "23:30", "[aria-label='Close job']"),
  )
  tab = open_sized(1440, 900)
  tab.click(css("#job-7"))
  tab.type(field, text)
  tab.click(css(next))
  expect is_told(tab, "Glen Farm", field) and tab.is_disabled("Undo")
  expect milking(tab, 7)[1] == "3 h old on arrival"
}

test "an entry that's taken gets no message" {
  set_time_limit(120s)
  tab = editing(7)
  tab.type("Hours since milking", "33")
  tab.click(css("#job-5"))
  expect tab.count(css(".toast")) == 0 and headlines(tab).has("Silo 3 passes its 36 h limit")
}

test "each typed field of each kind of job reports a blank" {
  set_time_limit(120s)
  (job, name) = each((7, "Glen Farm"), (12, "Batch 5"), (16, "4 L jugs"), (22, "Wash (Silo 2)"))
  tab = editing(job)
  fields = tab.texts(css(".editor label:has(input:not([type=checkbox]))"))
  expect fields.size >= 3
  for field in fields {
    edit_job(tab, job)
    tab.type(field, "")
    edit_job(tab, 1)
    expect (field, is_told(tab, name, field)) == (field, true)
  }

  expect tab.is_disabled("Undo")
}

test "a field that's typed back to what it was gets no message" {
  set_time_limit(120s)
  tab = editing(7)
  tab.type("Liters", "21000")
  tab.click("Close job")
  expect tab.count(css(".toast")) == 0
}

test "a choice that's refused is reported once its editor has gone" {
  set_time_limit(120s)
  tab = editing_tanker(1410, 3)
  tab.type("Day", "Day 2")
  tab.click("Close job")
  expect tab.is_visible("Night: “Day” wasn't changed. That would run a job past midnight.")
}

test "an entry that Escape leaves unfinished is reported" {
  set_time_limit(120s)
  tab = editing(7)
  tab.type("Liters", "9000")
  tab.press("escape")
  expect summary(tab, 7).contains(" 21,000 L")
  expect tab.is_visible(
    "Glen Farm: “Liters” wasn't changed. The editor closed before that entry was finished."
  )
}

test "a refusal goes with the next entry that's taken, and isn't reported later" {
  set_time_limit(120s)
  tab = editing(7)
  enter(tab, "Starts", "23:30")
  expect tab.texts(css(".editor [role=alert]")) == ["That would run a job past midnight."]
  enter(tab, "Starts", "20:00")
  expect tab.count(css(".editor [role=alert]")) == 0
  tab.click("Close job")
  expect tab.count(css(".toast")) == 0
}

test "a refusal stays while another job changes, and goes quietly when another is selected" {
  set_time_limit(120s)
  (tab, other) = (editing(7), open_tab("/"))
  enter(tab, "Starts", "23:30")
  other.press_in(css("#job-1"), "delete")
  expect tab.count(css("#job-1")) == 0 and tab.is_visible("That would run a job past midnight.")
  edit_job(tab, 5)
  expect tab.count(css(".editor [role=alert], .toast")) == 0
  tab.click("Close job")
  expect tab.count(css(".toast")) == 0
}

test "Escape reports both a refusal and the entry that was begun after it" {
  set_time_limit(120s)
  tab = editing(7)
  enter(tab, "Starts", "23:30")
  tab.type("Liters", "9000")
  tab.press("escape")
  expect is_told(tab, "Glen Farm", "Starts") and is_told(tab, "Glen Farm", "Liters")
}

test "on a phone, the field's own notice doesn't cover the message that names the job" {
  set_time_limit(120s)
  tab = editing(7)
  tab.resize(390, 800)
  tab.type("Liters", "45 000")
  tab.click("Close job")
  wait(1s)
  notice = tab.bounding_box(css("#notices"))
  expect notice.y + notice.height <= tab.bounding_box(css(".toast")).y
}

type Move = click(Text) | keys(List<Text>) | choose(Text, Text) | drag

const next_moves: List<Move> = [
  :click("#job-5"),
  :click("#job-7"),
  :click("[aria-label='Close job']"),
  :click("[aria-label='Add a job on Bay 2']"),
  :click("[aria-label=More]"),
  :click("#tank-1"),
  :click("h1"),
  :keys(["escape"]),
  :keys(["tab"]),
  :keys(["enter", "escape"]),
  :choose("Into silo", "Silo 2"),
  :drag,
]

fn make(tab: BrowserTab, move: Move) {
  match move {
    // `click` would fail the test if the entry shortened the job from under the pointer.
    :click(selector) => {
      tab.hover(css(selector))
      tab.pointer_down()
      tab.pointer_up()
    }
    :keys(names) => for name in names { tab.press(name) }
    :choose(field, option) => tab.type(field, option)
    :drag => tab.drag(css("#job-7"), css("#tank-2"))
  }
}

// These entries are invalid, refused and good.
test "whatever comes next, an entry is either in the plan or reported" {
  set_time_limit(120s)
  (field, text) = each(("Liters", "45 000"), ("Starts", "23:30"), ("Liters", "3,000"))
  move = next_moves[each(0..next_moves.size)]
  tab = editing(7)
  tab.resize(1440, 900)
  tab.type(field, text)
  make(tab, move)
  is_in_plan = summary(tab, 7).contains(text)
  expect is_told(tab, "Glen Farm", field) == not is_in_plan
  expect is_in_plan == (text == "3,000" and move != :keys(["escape"]))
}
