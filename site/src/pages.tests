// Helpers for the page tests.
import json
import test_tabs { BrowserTab, css, open_blank_tab, open_tab }
import ./rules/examples { example_plan }
import ./rules/plan { Plan }
import ./rules/plan_file { read_plan }

// Returns a job's label, which has its liters, its tanks, its machine and its times.
pub fn summary(tab: BrowserTab, job: Int) -> Text {
  tab.attribute(css("#job-{job}"), "aria-label") else ""
}

pub fn headlines(tab: BrowserTab) -> List<Text> { tab.texts(css(".problem strong")) }

pub fn open_with(plan: Plan) -> BrowserTab {
  tab = open_tab("/")
  tab.store(:local, "plan", json.encode(plan))
  tab
}

pub fn open_sized(width: Int, height: Int, has_touch: Bool = false) -> BrowserTab {
  tab = open_blank_tab()

  // A touch screen has to be there before the page loads.
  if has_touch { tab.add_touch_screen() }
  tab.resize(width, height)
  tab.visit("/")
  tab
}

// Selects a job by the keyboard, which opens its editor wherever the job is on the board.
pub fn edit_job(tab: BrowserTab, job: Int) { tab.press_in(css("#job-{job}"), "enter") }

pub fn enter(tab: BrowserTab, field: Str, text: Str) {
  tab.type(field, text)
  tab.press("enter")
}

// Selects a delivery, and returns what its editor says of its milking.
pub fn milking(tab: BrowserTab, job: Int) -> List<Text> {
  edit_job(tab, job)
  tab.texts(css(".milking span"))
}

pub fn show_day(tab: BrowserTab, number: Int) {
  label = day_tabs(tab).first_where(it => it.starts_with("Day {number} ")) else panic("no such day")
  tab.click(css(".day-bar [role=tab]", text: label))
}

pub fn day_tabs(tab: BrowserTab) -> List<Text> { tab.texts(css(".day-bar [role=tab]")) }

pub fn add_day(tab: BrowserTab, choice: Str = "An empty day") {
  tab.click("Add a day")
  tab.click(choice)
}

pub fn balance(tab: BrowserTab) -> List<Text> { tab.texts(css(".balance dd")) }

pub fn choose(tab: BrowserTab, item: Str) {
  tab.click("More")
  tab.click(item)
}

pub fn open_file(tab: BrowserTab, bytes: [u8]) {
  choose(tab, "Open a plan…")
  drop_file(tab, bytes)
}

pub fn drop_file(tab: BrowserTab, bytes: [u8]) {
  tab.add_file("plan.json", "application/json", bytes)
  tab.drop_files(css(".drop-zone"), ["plan.json"])
}

// Returns the minutes that an element's left and right edges stand at.
pub fn edges(tab: BrowserTab, selector: Str) -> (F64, F64) {
  (tracks, box) = (tab.bounding_box(css("#tracks")), tab.bounding_box(css(selector)))
  scale = 1440.0 / tracks.width
  (((box.x - tracks.x) * scale).round(), ((box.x + box.width - tracks.x) * scale).round())
}

pub fn close_day(tab: BrowserTab, number: Int) {
  tab.click("Close day {number}…")
  tab.click("Close the day")
}

pub fn saved_plan(tab: BrowserTab) -> Plan {
  read_plan(tab.stored(:local, "plan") else return example_plan()) else panic("it can't be read")
}
