// Helpers for the page tests.
import json
import test_tabs { BrowserTab, css, open_tab }
import ./rules/plan { Plan }

// Returns a job's label, which has its liters, its tanks, its machine and its times.
pub fn summary(tab: BrowserTab, job: Int) -> Text {
  tab.attribute(css("#job-{job}"), "aria-label") else ""
}

pub fn headlines(tab: BrowserTab) -> List<Text> { tab.texts(css(".problem strong")) }

pub fn open_with(plan: Plan) -> BrowserTab {
  tab = open_tab("/")
  tab.store(:local, "plan", json.encode(plan))
  tab
}

pub fn enter(tab: BrowserTab, field: Str, text: Str) {
  tab.type(field, text)
  tab.press("enter")
}

// Selects a delivery, and returns what its editor says of its milking.
pub fn milking(tab: BrowserTab, job: Int) -> List<Text> {
  tab.press_in(css("#job-{job}"), "enter")
  tab.texts(css(".milking span"))
}
