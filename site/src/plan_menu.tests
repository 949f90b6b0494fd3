import test_tabs { BrowserTab, becomes_true, css, open_tab }

with test_tabs

fn choose(tab: BrowserTab, item: Str) {
  tab.click("More")
  tab.click(item)
}

fn open_file(tab: BrowserTab, bytes: [u8]) {
  choose(tab, "Open a plan…")
  tab.add_file("plan.json", "application/json", bytes)
  tab.drop_files(css(".drop-zone"), ["plan.json"])
}

test "a downloaded plan opens again" {
  set_time_limit(120s)
  tab = open_tab("/")
  tab.click("Add a job on Wash line")
  choose(tab, "Download this plan")
  choose(tab, "Clear all jobs")
  expect tab.count(css(".block")) == 0
  open_file(tab, tab.downloads()[0].body)
  expect becomes_true(5s, () => tab.count(css(".block")) == 23)
  choose(tab, "Load the example")
  expect tab.count(css(".block")) == 22
  tab.click("Undo")
  expect tab.count(css(".block")) == 23
}

test "a file that sends a tanker to a pasteurized tank is refused" {
  tab = open_tab("/")
  open_file(tab, json.encode(example_plan()).replace("[24000,2,9]", "[24000,4,9]"))
  expect becomes_true(5s, () => tab.is_visible("That file isn't a valid plan."))
  tab.click("Cancel")
  expect tab.is_disabled("Undo")
}

test "the CSV has a line for each source in each run" {
  tab = open_tab("/")
  choose(tab, "Download the runs as CSV")
  lines = tab.downloads()[0].body.utf8_lossy().lines().map(line => "{line}")
  expect lines[1..3]
    == ["School milk,00:30,Tank A stock,14900", "2 L jugs,02:00,Silo 1 stock,33700"]
  expect lines.size == 1 + 1 + 1 + 3 + 6 + 3
}
