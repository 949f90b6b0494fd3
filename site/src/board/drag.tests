import test_tabs { BrowserTab, css, open_tab }
import ../pages { add_day, headlines, milking, open_sized, show_day, summary }

with test_tabs

const elm_as_planned = "Elm Co-op, 24,000 L, Silo 1, Bay 1, 11:30–12:50"

// The middles of some rows, in pixels.
const bay_1 = 19.0
const bay_2 = 57.0
const silo_1 = 110.0
const silo_3 = 271.0
const tank_a = 395.0
const filler_1 = 531.0

fn point(tab: BrowserTab, minute: Int, y: F64) {
  tab.point_at(css("#tracks"), tab.bounding_box(css("#tracks")).width * F64(minute) / 1440.0, y)
}

fn holding(minute: Int, y: F64) -> BrowserTab {
  tab = open_sized(1440, 900)
  point(tab, minute, y)
  tab.pointer_down()
  tab
}

test "a drag shows its result at once, and is one step to undo" {
  set_time_limit(120s)
  tab = holding(700, filler_1)
  point(tab, 730, filler_1)
  expect tab.texts(css("#tank-5 .flag")) == ["Dry 13:36"]
  point(tab, 760, filler_1)
  tab.pointer_up()
  expect summary(tab, 16).ends_with("11:30–16:45") and tab.is_visible("3 problems")
  tab.click("Undo")
  expect summary(tab, 16).ends_with("10:30–15:45") and tab.is_disabled("Undo")
  tab.click("Redo")
  tab.reload()
  expect summary(tab, 16).ends_with("11:30–16:45")
}

test "dropping a delivery on a silo sends it there, and on a bay moves it" {
  tab = holding(720, bay_1)
  point(tab, 732, silo_3)
  tab.pointer_up()
  expect not headlines(tab).has("Silo 1 overflows")
  point(tab, 720, bay_1)
  tab.pointer_down()
  point(tab, 720, bay_2)
  tab.pointer_up()
  expect summary(tab, 5) == "Elm Co-op, 24,000 L, Silo 3, Bay 2, 11:30–12:50"
}

fn silo_3_at_23(tab: BrowserTab) -> List<Text> {
  point(tab, 23 * 60, silo_3)
  tab.texts(css("#gauge-3 small"))
}

fn drag_on_bay_1(tab: BrowserTab, from: Int, to: Int) {
  point(tab, from, bay_1)
  tab.pointer_down()
  point(tab, to, bay_1)
  tab.pointer_up()
}

test "only where a drag ends can change a tanker's milking time" {
  set_time_limit(120s)
  tab = holding(19 * 60 + 20, bay_1)
  for hour in [13, 18] { point(tab, hour * 60 + 20, bay_1) }
  tab.pointer_up()
  expect silo_3_at_23(tab) == ["Oldest 7 h"]
  drag_on_bay_1(tab, 18 * 60 + 20, 13 * 60 + 20)
  expect milking(tab, 7) == ["Milked 13:00 today", "0 min old on arrival"]
  drag_on_bay_1(tab, 13 * 60 + 20, 19 * 60 + 20)
  expect milking(tab, 7) == ["Milked 13:00 today", "6 h old on arrival"]
  expect silo_3_at_23(tab) == ["Oldest 10 h"]
  for _ in 0..2 { tab.click("Undo") }
  expect silo_3_at_23(tab) == ["Oldest 7 h"]
}

test "a delivery can't be dropped on a pasteurized tank" {
  tab = holding(720, bay_1)
  point(tab, 800, silo_3)
  point(tab, 800, tank_a)
  expect tab.texts(css(".drag-hint")) == ["Raw milk never enters a pasteurized tank."]
  tab.pointer_up()
  expect tab.has_text(css(".toast"), "Raw milk never enters")
  expect summary(tab, 5) == elm_as_planned and tab.is_disabled("Undo")
}

test "a bottling run can't be dropped on a silo or a bay" {
  set_time_limit(120s)
  (row, reason) = each(
    (silo_1, "A filler can't take raw milk. Choose a pasteurized tank."),
    (bay_1, "That machine can't do this kind of job."),
  )
  tab = holding(700, filler_1)
  point(tab, 700, row)
  tab.pointer_up()
  expect tab.is_visible(reason) and tab.is_disabled("Undo")
}

test "Escape cancels a drag for good" {
  tab = holding(720, bay_1)
  point(tab, 900, bay_1)
  expect tab.texts(css(".drag-hint")) == ["14:30–15:50 · Silo 1 · 24,000 L"]
  tab.press("escape")
  point(tab, 950, bay_1)
  tab.pointer_up()
  expect summary(tab, 5) == elm_as_planned and tab.is_disabled("Undo")
}

test "a job that's deleted in mid-drag stays deleted" {
  tab = holding(720, bay_1)
  point(tab, 900, bay_1)
  tab.press("delete")
  point(tab, 950, bay_1)
  tab.pointer_up()
  expect tab.count(css("#job-5")) == 0
}

test "a job stops at the start of the day" {
  tab = holding(720, bay_1)
  point(tab, -100, bay_1)
  tab.pointer_up()
  expect summary(tab, 5).ends_with("00:00–01:20")
}

test "dragging a job's end changes its liters" {
  tab = holding(765, bay_1)
  point(tab, 725, bay_1)
  tab.pointer_up()
  expect summary(tab, 5) == "Elm Co-op, 12,000 L, Silo 1, Bay 1, 11:30–12:10"
  expect tab.is_visible("3 problems")
}

test "the keys move a job, and skip the tanks that it can't use" {
  tab = open_tab("/")
  tab.focus(css("#job-5"))
  for name in ["shift+right", "left", "up"] { tab.press(name) }
  expect summary(tab, 5) == "Elm Co-op, 24,000 L, Silo 3, Bay 1, 12:25–13:45"
  for _ in 0..3 { tab.press("ctrl+z") }
  expect summary(tab, 5) == elm_as_planned
}

test "a finger can drag a job on a phone" {
  tab = open_sized(390, 800, has_touch: true)
  hour = tab.bounding_box(css("#tracks")).width / 24.0
  tab.finger_down(css("#tracks"), 2.5 * hour, bay_1)
  tab.finger_move(css("#tracks"), 3.5 * hour, bay_1)
  tab.finger_up()
  expect summary(tab, 1).ends_with("03:00–04:20")
}

test "a job is dragged past midnight, and on from there on the next day" {
  set_time_limit(120s)
  tab = open_sized(1440, 900)
  add_day(tab)
  show_day(tab, 1)
  drag_on_bay_1(tab, 19 * 60 + 10, 23 * 60 + 40)
  expect summary(tab, 7).ends_with("23:30–00:40")
  show_day(tab, 2)
  drag_on_bay_1(tab, 10, 130)
  expect summary(tab, 7) == "Glen Farm, 21,000 L, Silo 3, Bay 1, 01:30–02:40"
  expect milking(tab, 7) == ["Milked 16:00 yesterday", "9 h 30 min old on arrival"]
}

// Clicks near a job's top left corner, with a pointer that slips by one pixel.
fn click_unsteadily(tab: BrowserTab, job: Int) {
  (app, block) = (tab.bounding_box(css(".app")), tab.bounding_box(css("#job-{job}")))
  (x, y) = (block.x - app.x + 4.0, block.y - app.y + 4.0)
  tab.point_at(css(".app"), x, y)
  tab.pointer_down()
  tab.point_at(css(".app"), x + 1.0, y)
  tab.pointer_up()
}

test "a click on a job that the board's edge cuts off selects it, and doesn't move it" {
  set_time_limit(120s)
  tab = open_sized(390, 800)
  click_unsteadily(tab, 3)
  expect summary(tab, 3).ends_with("07:00–08:30") and tab.value("Name") == "Clover Hill"
}

test "wherever a job is in the window, a click on it leaves the board and the plan alone" {
  set_time_limit(120s)
  (width, height) = each((360, 660), (560, 540), (1280, 735))
  tab = open_sized(width, height)
  (tracks, board) = (tab.bounding_box(css("#tracks")), tab.bounding_box(css(".board-scroller")))
  for job in 1..=22 {
    block = tab.bounding_box(css("#job-{job}"))
    if block.x + 6.0 > board.x + board.width or block.y + 6.0 > F64(height) { continue }
    click_unsteadily(tab, job)
    expect (job, tab.bounding_box(css("#tracks"))) == (job, tracks) and tab.is_disabled("Undo")
    tab.press("escape")
  }
}
