import test_tabs { BrowserTab, css, open_tab }
import ./pages {
  add_day, balance, close_day, edit_job, enter, headlines, open_with, show_day, summary,
}
import ./rules/fixtures { closed_night, plan_of }

with test_tabs

fn in_dialog() -> BrowserTab {
  tab = open_tab("/")
  tab.click("Plant")
  tab
}

test "the day follows the plant's capacities, rates and limits" {
  set_time_limit(120s)
  tab = in_dialog()
  tab.type(css("#edit-tank-1 [name=capacity]"), "72000")
  tab.type(css("#edit-machine-1 [name=rate]"), "36000")
  tab.type("Raw limit, hours from milking", "39")
  tab.click("Save")
  expect headlines(tab) == ["4 L jugs runs dry", "Silo 2 can't be washed"]
  expect summary(tab, 1).ends_with("02:00–02:40")
  expect tab.is_visible("Age limits: raw 39 h, pasteurized 18 h")
}

test "a plant that doesn't suit the day is refused, and Cancel drops the draft" {
  set_time_limit(120s)
  tab = in_dialog()
  tab.type(css("#edit-tank-1 [name=capacity]"), "30000")
  tab.click("Save")
  expect tab.is_visible("A tank can't begin the day with more than it holds.")
  tab.type(css("#edit-tank-1 [name=liters]"), "30000")
  tab.type(css("#edit-machine-5 [name=rate]"), "1000")
  tab.click("Save")
  expect tab.is_visible("That would run a job past midnight.")
  tab.click("Cancel")
  expect tab.is_disabled("Undo")
  tab.click("Plant")
  expect tab.value(css("#edit-tank-1 [name=capacity]")) == "60000"
}

test "two tanks, or two machines, can't be saved with one name" {
  set_time_limit(120s)
  (row, name, objection) = each(
    ("tank-2", "Silo 1", "Two tanks are called “Silo 1”."),
    ("tank-5", "silo 1 ", "Two tanks are called “Silo 1”."),
    ("machine-5", "Bay 1", "Two machines are called “Bay 1”."),
  )
  tab = in_dialog()
  tab.type(css("#edit-{row} label:first-child input"), name)
  tab.click("Save")
  expect tab.is_visible(objection)
  tab.click("Cancel")
  expect tab.is_disabled("Undo") and tab.stored(:local, "plan") is none
}

test "a silo that opens unwashed passes its age on" {
  tab = in_dialog()
  tab.type(css("#edit-tank-3 [name=age]"), "30")
  tab.click("Save")
  expect tab.texts(css("#tank-3 .flag")) == ["Too old 19:00"]
}

test "equipment can be added, and removed unless it's in use" {
  tab = in_dialog()
  expect tab.count(css("button.remove")) == 0
  for button in ["Add a silo", "Add a silo", "Add a filler", "Remove Silo 4", "Save"] {
    tab.click(button)
  }

  expect tab.texts(css(".gauge strong"))
    == ["Silo 1", "Silo 2", "Silo 3", "Silo 5", "Tank A", "Tank B"]
  expect tab.is_visible("Add a job on Filler 3")
  tab.click("Undo")
  expect tab.count(css(".tank-track")) == 5
}

test "a job isn't added if no tank suits it" {
  tab = open_with(plan_of([]))
  for button in ["Plant", "Remove Buffer", "Save", "Add a job on Filler"] { tab.click(button) }
  expect tab.is_visible("The plant has no tank that this job could use.")
}

test "a draft doesn't replace another tab's plant without a warning" {
  set_time_limit(120s)
  (first, second) = (in_dialog(), in_dialog())
  for button in ["Add a silo", "Save"] { second.click(button) }
  first.type("Raw limit, hours from milking", "39")
  first.click("Save")
  expect second.count(css(".tank-track")) == 6
  expect first.is_visible("Another tab has changed the plant. Save again to replace its changes.")
  first.click("Save")
  expect second.is_visible("Age limits: raw 39 h, pasteurized 18 h")
}

test "carried milk is shown in place of the opening stock, and has to fit" {
  set_time_limit(120s)
  tab = open_with(closed_night())
  tab.click("Plant")
  expect tab.count(css("[name=liters], [name=age]")) == 0
  expect tab.texts(css("#edit-tank-1 output")) == ["5,000 L", "3 h 30 min"]
  expect tab.texts(css("#edit-tank-2 output")) == ["0 L", "Clean"]
  expect tab.count(css(".plant input:disabled")) == 5
  tab.type(css("#edit-tank-1 [name=capacity]"), "4000")
  tab.click("Save")
  expect tab.is_visible("“Silo 1” would be too small for its carried milk.")
}

test "a tank with carried milk can't be removed, and a new one opens clean" {
  set_time_limit(120s)
  tab = open_tab("/")
  add_day(tab)
  close_day(tab, 1)
  for button in ["Plant", "Add a silo"] { tab.click(button) }
  expect tab.count(css("[id^=edit-tank] button.remove")) == 1
  tab.click("Save")
  expect tab.texts(css("#gauge-6 .readings > *")) == ["Silo 4", "0 / 30,000 L", "Clean"]
}

test "a tank that's being washed at midnight carries over its wash, and can't be removed" {
  set_time_limit(120s)
  tab = open_tab("/")
  add_day(tab)
  show_day(tab, 1)
  edit_job(tab, 21)
  enter(tab, "Starts", "23:30")
  close_day(tab, 1)
  tab.click("Plant")
  expect tab.texts(css("#edit-tank-4 :is(output, .remove)")) == ["0 L", "Washing", "In use"]
}

test "a draft from before another tab closed a day doesn't bring back the opening stock" {
  set_time_limit(120s)
  (first, second) = (in_dialog(), open_tab("/"))
  first.type("Raw limit, hours from milking", "39")
  add_day(second)
  close_day(second, 1)
  for _ in 0..2 { first.click("Save") }
  expect second.is_visible("Age limits: raw 39 h, pasteurized 18 h")
  expect balance(second)[0] == "63,650 L"
}
