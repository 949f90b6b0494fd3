// Helpers for the page tests.
import test_tabs { BrowserTab, css, open_tab }

// Returns a job's label, which has its liters, its tanks, its machine and its times.
pub fn summary(tab: BrowserTab, job: Int) -> Text {
  tab.attribute(css("#job-{job}"), "aria-label") else ""
}

pub fn headlines(tab: BrowserTab) -> List<Text> { tab.texts(css(".problem strong")) }
