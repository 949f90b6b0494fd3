import json
import test_tabs { BrowserTab, becomes_true, css, open_tab }
import ./pages { add_day, balance, choose, close_day, headlines, open_file, open_with }
import ./rules/closing { close_first_day }
import ./rules/examples { silo_1, silo_2, silo_3, tank_a }
import ./rules/fixtures { closed_example, earlier_closed_plan, in_bare_plant, measured, wash }
import ./rules/plan { Plan }

with test_tabs

fn type_reading(tab: BrowserTab, tank: Int, text: Str) {
  tab.type(css("#edit-tank-{tank} [name=reading]"), text)
}

fn measure(tab: BrowserTab, tank: Int, text: Str) {
  tab.click("Plant")
  type_reading(tab, tank, text)
  tab.click("Save")
}

fn readings(tab: BrowserTab) -> List<Text> {
  List.filled_by(5, i => tab.value(css("#edit-tank-{i + 1} [name=reading]")))
}

// Returns the cells that have anything in them.
fn report(tab: BrowserTab, name: Str) -> List<Text> {
  tab.click(name)
  tab.texts(css(".reports tbody :is(td, th)")).filter(cell => not cell.is_empty())
}

fn short_silo() -> Plan { measured(closed_example(), silo_1, 11_400) }

fn expect_short_silo(tab: BrowserTab) {
  tab.type("Time of day", "0")
  expect tab.texts(css("#gauge-1 .readings > *")) == ["Silo 1", "11,400 / 60,000 L", "Oldest 20 h"]
  expect balance(tab) == ["63,650 L", "0 L", "63,050 L", "0 L", "600 L"]
  expect report(tab, "Losses") == ["Measured short", "00:00", "Silo 1", "600 L"]
  cells = report(tab, "Deliveries")
  for (farm, lost) in [("Clover Hill", "270 L"), ("Dunmore", "210 L"), ("Elm Co-op", "120 L")] {
    expect cells[(cells.find("{farm} (day 1)") else panic("no row")) + 3] == lost
  }

  expect headlines(tab) == [
    "Silo 2 passes its 36 h limit",
    "Tank B passes its 18 h limit",
    "Silo 1 passes its 36 h limit",
  ]
  tab.click("Plant")
  expect tab.texts(css("#edit-tank-1 output")) == ["12,000 L", "20 h"]
  expect readings(tab) == ["11400", "", "", "", ""]
}

test "a tank opens at its reading, after a reload too, or in a file" {
  set_time_limit(120s)
  tab = open_with(closed_example())
  measure(tab, silo_1, "11400")
  choose(tab, "Download this plan")
  expect_short_silo(tab)
  tab.reload()
  expect_short_silo(tab)
  other = open_tab("/", browser: "other")
  open_file(other, tab.downloads()[0].body)
  expect becomes_true(5s, () => other.is_visible("The plan is open."))
  expect_short_silo(other)
}

test "a reading can be changed, undone or cleared, and Cancel leaves it" {
  set_time_limit(120s)
  tab = open_with(short_silo())
  measure(tab, silo_1, "11,000")
  expect report(tab, "Losses") == ["Measured short", "00:00", "Silo 1", "1,000 L"]
  tab.click("Undo")
  expect report(tab, "Losses")[3] == "600 L"
  tab.click("Plant")
  type_reading(tab, silo_1, "5")
  tab.click("Cancel")
  expect tab.stored(:local, "plan") == json.encode(short_silo())
  measure(tab, silo_1, "12000")
  expect tab.is_visible("Not a liter is lost.")
  measure(tab, silo_1, "")
  expect tab.is_visible("Not a liter is lost.")
  expect tab.stored(:local, "plan") == json.encode(closed_example())
}

test "closing a day carries its measured milk over, and blanks the fields" {
  set_time_limit(120s)
  tab = open_with(short_silo())
  add_day(tab)
  expect balance(tab) == ["63,050 L", "0 L", "63,050 L", "0 L", "0 L"]
  close_day(tab, 2)
  expect balance(tab) == ["63,050 L", "0 L", "63,050 L", "0 L", "0 L"]
  tab.click("Plant")
  expect tab.texts(css("#edit-tank-1 output"))[0] == "11,400 L"
  expect readings(tab) == ["", "", "", "", ""]
}

test "a reading that can't be used is refused with the reason, and isn't taken for a blank" {
  set_time_limit(120s)
  tab = open_with(short_silo())
  tab.click("Plant")
  misread = "“Silo 1” has to be measured in whole liters, from 0 to 60,000 L."
  too_much = "“Silo 1” can't be measured at more than its capacity."
  for text in ["-1", "60001", "11400.5", "60,001", "low"] {
    type_reading(tab, silo_1, text)
    for button in ["Add a silo", "Save"] { tab.click(button) }
    expect tab.texts(css(".plant [role=alert]"))
      == [if text.starts_with("60") { too_much } else { misread }]
    expect tab.stored(:local, "plan") == json.encode(short_silo())
  }

  tab.click("Cancel")
  open_file(tab, json.encode(short_silo()).replace(`"reading":11400`, `"reading":60001`))
  expect becomes_true(5s, () => tab.is_visible("That file isn't a valid plan."))
}

test "a tank that's being washed can't be measured as having milk" {
  set_time_limit(120s)
  tab = open_with(close_first_day(in_bare_plant([wash(1410, tank_a, minutes: 45)])))
  measure(tab, tank_a, "300")
  expect tab.is_visible("“Tank A” is being washed at midnight, so it can only be measured at 0 L.")
}

test "a surplus is in the opening stock, and has a row of its own" {
  set_time_limit(120s)
  tab = open_with(close_first_day(in_bare_plant([])))
  measure(tab, silo_2, "500")
  expect balance(tab) == ["500 L", "0 L", "500 L", "0 L", "0 L"]
  expect report(tab, "Deliveries") == ["Silo 2 surplus", "500 L", "500 L", "0 L", "0 L"]
  expect tab.texts(css(".problem > *"))
    == ["00:00", "Silo 2 passes its 36 h limit", "Its oldest milk is 500 L from Silo 2 surplus."]
}

test "there's no reading before a day is closed, or in an earlier plan" {
  set_time_limit(120s)
  tab = open_tab("/")
  tab.click("Plant")
  expect not tab.screen().contains("Measured, L")
  tab.store(:local, "plan", earlier_closed_plan)
  tab.reload()
  expect balance(tab) == ["7,800 L", "9,000 L", "6,000 L", "10,800 L", "0 L"]
  tab.click("Plant")
  expect tab.screen().contains("Measured, L") and readings(tab) == ["", "", "", "", ""]
}

test "a reading isn't saved for the next day if another tab closes its own" {
  set_time_limit(120s)
  (first, second) = (open_with(closed_example().with_empty_day()), open_tab("/"))
  first.click("Plant")
  type_reading(first, silo_1, "11400")
  close_day(second, 2)
  expect readings(first)[0] == ""
  first.click("Save")
  expect balance(second) == ["63,650 L", "0 L", "63,650 L", "0 L", "0 L"]
}

test "a removed tank's reading doesn't pass to the next one that's added" {
  set_time_limit(120s)
  tab = open_with(closed_example())
  for button in ["Plant", "Add a silo"] { tab.click(button) }
  type_reading(tab, 6, "700")
  for button in ["Remove Silo 4", "Add a tank", "Save"] { tab.click(button) }
  expect tab.count(css(".gauge")) == 6 and balance(tab)[0] == "63,650 L"
}

const unexplained = "Silo 3 holds unexplained milk"

test "milk that turns up in another silo is a problem, which Fix can't end" {
  set_time_limit(120s)
  tab = open_with(closed_example())
  measure(tab, silo_2, "0")
  measure(tab, silo_3, "43400")
  before = tab.stored(:local, "plan")
  expect tab.texts(css(".problem > :not(span)")) == [
    "00:00", unexplained,
    "03:31", "Tank B passes its 18 h limit",
    "16:00", "Silo 1 passes its 36 h limit",
  ]
  expect tab.texts(css(".problem span"))[0]
    == "Its dip found 22,400 L more than was carried over. Their true age and deliveries aren't known."
  expect tab.texts(css("#tank-3 .flag")) == ["Unexplained 00:00"]
  expect balance(tab) == ["86,050 L", "0 L", "63,650 L", "0 L", "22,400 L"]
  tab.type("Time of day", "0")
  expect tab.texts(css("#gauge-3 small")) == ["Oldest 8 h"]
  tab.click("Fix: {unexplained}")
  tab.reload()
  expect tab.stored(:local, "plan") == before and headlines(tab)[0] == unexplained
}

test "unexplained milk is a problem only on its reading's day" {
  set_time_limit(120s)
  tab = open_with(measured(measured(closed_example(), silo_2, 0), silo_3, 43_400))
  expect headlines(tab).has(unexplained)
  add_day(tab)
  later = headlines(tab)
  close_day(tab, 2)
  expect headlines(tab) == later and later.size == 3 and not later.has(unexplained)
}

test "a surplus of up to 2% of its tank is taken on trust, and so is any shortage" {
  set_time_limit(120s)
  tab = open_with(closed_example())
  limits = headlines(tab)
  expect limits.size == 3
  for text in ["22000", "0"] {
    measure(tab, silo_3, text)
    expect headlines(tab) == limits
  }

  measure(tab, silo_3, "22001")
  expect headlines(tab).filter(it => it != unexplained) == limits and headlines(tab).size == 4
  expect tab.has_text(css(".problems"), "Its dip found 1,001 L more")
  measure(tab, silo_3, "")
  expect headlines(tab) == limits
}

test "a surplus over a film is judged against its tank's present capacity" {
  set_time_limit(120s)
  tab = open_with(closed_example())
  measure(tab, tank_a, "600")
  trusted = headlines(tab)
  expect trusted.size == 4
  expect tab.texts(css(".problem > :not(span)"))[4..6] == ["12:01", "Tank A passes its 18 h limit"]
  measure(tab, tank_a, "601")
  doubted = headlines(tab)
  expect doubted == ["Tank A holds unexplained milk"] + trusted
  for (capacity, expected) in [("30049", doubted), ("30050", trusted)] {
    tab.click("Plant")
    tab.type(css("#edit-tank-4 [name=capacity]"), capacity)
    tab.click("Save")
    expect headlines(tab) == expected
  }
}
