// Helpers for the page tests.
import json
import test_tabs { BrowserTab, css, open_tab }
import ./rules/plan { Plan }

// Returns a job's label, which has its liters, its tanks, its machine and its times.
pub fn summary(tab: BrowserTab, job: Int) -> Text {
  tab.attribute(css("#job-{job}"), "aria-label") else ""
}

pub fn headlines(tab: BrowserTab) -> List<Text> { tab.texts(css(".problem strong")) }

pub fn open_with(plan: Plan) -> BrowserTab {
  tab = open_tab("/")
  tab.store(:local, "plan", json.encode(plan))
  tab
}
