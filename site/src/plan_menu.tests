import test_tabs { BrowserTab, becomes_true, css, open_tab, role, wait }
import ./pages {
  add_day, choose, drop_file, edit_job, enter, milking, open_file, saved_plan, summary,
}
import ./rules/fixtures { earlier_plan }
import ./rules/week { Week }

with test_tabs

test "a downloaded plan opens again" {
  set_time_limit(120s)
  tab = open_tab("/")
  tab.click("Add a job on Wash line")
  choose(tab, "Download this plan")
  choose(tab, "Clear all jobs")
  expect tab.count(css(".block")) == 0
  open_file(tab, tab.downloads()[0].body)
  expect becomes_true(5s, () => tab.is_visible(question)) and tab.count(css(".block")) == 0
  tab.click("Replace")
  expect tab.count(css(".block")) == 23
  choose(tab, "Load the example")
  tab.click("Replace")
  expect tab.count(css(".block")) == 22
  tab.click("Undo")
  expect tab.count(css(".block")) == 23
}

test "a downloaded plan keeps a milking time to the minute" {
  set_time_limit(120s)
  tab = open_tab("/")
  edit_job(tab, 7)
  enter(tab, "Hours since milking", "33")
  enter(tab, "Starts", "20:07")
  choose(tab, "Download this plan")
  other = open_tab("/", browser: "other")
  open_file(other, tab.downloads()[0].body)
  expect becomes_true(5s, () => other.is_visible("The plan is open."))
  expect milking(other, 7) == ["Milked 10:00 yesterday", "34 h 7 min old on arrival"]
  expect other.texts(css("#tank-3 .flag")) == ["Too old 22:00"]
}

test "a plan that was saved or downloaded earlier has the same ages, and keeps them" {
  set_time_limit(120s)
  tab = open_tab("/")
  if each(true, false) {
    tab.store(:local, "plan", earlier_plan)
  } else {
    open_file(tab, earlier_plan)
  }

  expect becomes_true(5s, () => tab.count(css(".block")) == 4)
  expect milking(tab, 1) == ["Milked 10:00 yesterday", "33 h old on arrival"]
  tab.press("right")
  tab.reload()
  expect milking(tab, 1) == ["Milked 10:00 yesterday", "33 h 5 min old on arrival"]
}

test "a saved plan or a file whose silos share a name opens with them numbered" {
  set_time_limit(120s)
  tab = open_tab("/")
  text = json.encode(example_plan())
    .replace("Silo 1", "Silo")
    .replace("Silo 2", "Silo")
    .replace("Silo 3", "Silo (2)")
  if each(true, false) { tab.store(:local, "plan", text) } else { open_file(tab, text) }
  expect becomes_true(5s, () => tab.texts(css("#gauge-1 strong")) == ["Silo"])
  tab.reload()
  expect tab.texts(css(".gauge strong")) == ["Silo", "Silo (3)", "Silo (2)", "Tank A", "Tank B"]
  expect summary(tab, 9) == "Batch 2, 30,000 L, Silo (3) → Tank A, Pasteurizer, 06:00–08:30"
}

// This plant's Silo 1 holds 72,000 L, and the example's holds 60,000 L.
fn with_own_plant() -> BrowserTab {
  tab = open_tab("/")
  tab.click("Plant")
  tab.type(css("#edit-tank-1 [name=capacity]"), "72000")
  tab.click("Save")
  tab
}

fn capacity(tab: BrowserTab) -> Text { tab.texts(css("#gauge-1 .muted"))[0].replace("/ ", "") }

const question = "The plant and its jobs will be replaced."

test "loading the example asks first" {
  set_time_limit(120s)
  tab = with_own_plant()
  choose(tab, "Load the example")
  expect capacity(tab) == "72,000" and tab.is_visible(question)
  tab.click("Cancel")
  expect capacity(tab) == "72,000"
  choose(tab, "Load the example")
  tab.click("Replace")
  expect capacity(tab) == "60,000"
  tab.click("Undo")
  expect capacity(tab) == "72,000"
}

test "nothing in the menu loses the plant without a yes" {
  set_time_limit(120s)
  tab = with_own_plant()
  tab.click("More")
  items = tab.texts(role(:menuitem))
  expect items.has("Open a plan…")
  tab.reload()
  for item in items {
    choose(tab, item)
    if tab.count(css(".drop-zone")) > 0 { drop_file(tab, json.encode(example_plan())) }
    wait(1s)
    tab.reload()
    expect (item, capacity(tab)) == (item, "72,000")
  }
}

test "declining to open a plan changes nothing" {
  set_time_limit(120s)
  tab = with_own_plant()
  edit_job(tab, 7)
  before = (tab.stored(:local, "plan"), tab.texts(css("main")))
  open_file(tab, earlier_plan)
  expect becomes_true(5s, () => tab.is_visible(question))
  if each(true, false) { tab.click("Cancel") } else { tab.press("escape") }
  expect (tab.stored(:local, "plan"), tab.texts(css("main"))) == before
}

test "there's no question about a file that isn't a plan" {
  tab = with_own_plant()
  open_file(tab, "milk")
  expect becomes_true(5s, () => tab.is_visible("That file isn't a valid plan."))
  expect not tab.is_visible(question)
}

test "a file that sends a tanker to a pasteurized tank is refused" {
  tab = open_tab("/")
  open_file(tab, json.encode(example_plan()).replace("[24000,2,-420]", "[24000,4,-420]"))
  expect becomes_true(5s, () => tab.is_visible("That file isn't a valid plan."))
  tab.click("Cancel")
  expect tab.is_disabled("Undo")
}

test "the CSV has a line for each source in each run" {
  tab = open_tab("/")
  choose(tab, "Download the runs as CSV")
  lines = tab.downloads()[0].body.utf8_lossy().lines().map(line => "{line}")
  expect lines[1..3]
    == ["School milk,00:30,Tank A stock,14900,1,", "2 L jugs,02:00,Silo 1 stock,33700,1,"]
  expect lines.size == 1 + 1 + 1 + 3 + 6 + 3
}

const utf8_mark: [u8] = [0xef, 0xbb, 0xbf]

test "the CSV is marked as UTF-8, from the menu and from the dialog that closes a day" {
  set_time_limit(120s)
  tab = open_tab("/")
  edit_job(tab, 4)
  enter(tab, "Name", "Müller’s")
  add_day(tab)
  choose(tab, "Download the runs as CSV")
  for button in ["Close day 1…", "Download the runs as CSV"] { tab.click(button) }
  expect tab.downloads().size == 2
  for file in tab.downloads() {
    expect file.body[..3] == utf8_mark
    text = file.body[3..].utf8_lossy()
    expect text.starts_with("Bottling run,") and text.contains("4 L jugs,10:30,Müller’s,")
    expect text == trace_csv(Week(saved_plan(tab)))
  }
}

test "each CSV that the menu gives has one byte-order mark, and no other file has any" {
  set_time_limit(120s)
  tab = open_tab("/")
  tab.click("More")
  items = tab.texts(role(:menuitem))
  for item in items {
    tab.reload()
    choose(tab, item)
  }

  expect tab.downloads().size >= 2
  for file in tab.downloads() {
    is_marked = file.body.starts_with(utf8_mark)
    expect (file.name, is_marked) == (file.name, file.name.ends_with(".csv"))
    expect not file.body[1..].contains(utf8_mark)
  }
}
