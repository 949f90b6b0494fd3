import json
import test_tabs { BrowserTab, css, open_tab }
import ./pages { balance, edit_job, enter, open_sized, open_with, saved_plan, summary }
import ./rules/examples { example_plan }
import ./rules/fixtures { delivery, plan_of }
import ./rules/plan { Plan }
import ./rules/problems { problems_on }
import ./rules/week { Week }

with test_tabs

test "each problem is listed, and flagged on its tank" {
  tab = open_tab("/")
  expect tab.is_visible("4 problems")
  expect tab.texts(css(".problem > *")) == [
    "12:10",
    "Silo 1 overflows",
    "12,000 L from Elm Co-op is lost.",
    "13:06",
    "4 L jugs runs dry",
    "Tank B is empty, which leaves the run 8,250 L short.",
    "15:00",
    "Silo 2 can't be washed",
    "It still holds 400 L.",
    "21:00",
    "Silo 2 passes its 36 h limit",
    "Its oldest milk is 89 L from Silo 2 stock.",
  ]
  expect tab.texts(css("#tank-1 .flag")) == ["Overflow 12:10"]
  expect tab.texts(css("#tank-2 .flag")) == ["Not empty 15:00", "Too old 21:00"]
  expect tab.texts(css("#tank-5 .flag")) == ["Dry 13:06"]
}

test "clicking a problem goes to its minute and its job" {
  tab = open_tab("/")
  tab.click(css("li:first-child > .problem"))
  expect tab.has_text(css("#gauge-1"), "60,000 / 60,000 L")
  expect tab.attribute(css(".block[aria-pressed=true]"), "id") == "job-5"
}

test "three fixes clear the example day, and each says what it did" {
  set_time_limit(120s)
  tab = open_tab("/")
  tab.click("Fix: Silo 1 overflows")
  tab.click("Fix: 4 L jugs runs dry")
  tab.click(each("Fix: Silo 2 can't be washed", "Fix: Silo 2 passes its 36 h limit"))
  expect tab.is_visible("Elm Co-op now uses Silo 3, on Bay 1.")
  expect tab.is_visible("4 L jugs now starts at 11:30.")
  expect tab.is_visible("The wash of Silo 2 now drains 400 L first.")
  expect tab.is_visible("No problems") and tab.count(css(".flag, .troubled")) == 0
  expect balance(tab)[2..] == ["67,000 L", "149,100 L", "1,900 L"]
}

test "Fix cuts a run to the milk that there is, and says so" {
  set_time_limit(120s)
  tab = open_tab("/")
  usual = tab.texts(css(".problem > *"))
  edit_job(tab, 17)
  enter(tab, "Liters", "30000")
  expect tab.texts(css(".problem > *"))
    == usual
      + ["22:43", "Glass bottles runs dry", "Tank A is empty, which leaves the run 6,200 L short."]
  tab.click("Fix: Glass bottles runs dry")
  expect tab.is_visible("Glass bottles is cut to 23,800 L.")
  expect tab.texts(css(".problem > *")) == usual
}

test "Fix adds a wash that's missing, and says so" {
  set_time_limit(120s)
  tab = open_tab("/")
  usual = tab.texts(css(".problem > *"))
  tab.press_in(css("#job-19"), "delete")
  expect tab.is_visible("9 problems")
  expect tab.texts(css(".problem > *"))[..2] == ["10:00", "Silo 1 passes its 36 h limit"]
  tab.click("Fix: Silo 1 passes its 36 h limit")
  expect tab.is_visible("Silo 1 is now washed at 04:00.")
  expect tab.texts(css(".problem > *")) == usual
}

test "a problem that no single change ends is left alone" {
  tab = open_with(plan_of([delivery(60, 21_000)]))
  tab.click("Fix: North overflows")
  expect tab.has_text(css(".toast"), "No simple change") and tab.is_disabled("Undo")
}

test "a tanker that's moved in front of a wash isn't poured away unnoticed" {
  set_time_limit(120s)
  tab = open_tab("/")
  tab.click("Fix: Silo 2 can't be washed")
  for _ in 0..3 { tab.press_in(css("#job-6"), "shift+left") }
  expect tab.texts(css(".problem > *"))[6..]
    == ["15:00", "Silo 2 is poured away", "Its wash sends 22,400 L down the drain."]
  expect tab.texts(css("#tank-2 .flag")) == ["Drained 15:00"]
}

test "selecting a job doesn't move the problems, with one day or several" {
  set_time_limit(120s)
  tab = open_with(each(example_plan(), example_plan().with_empty_day()))
  tab.resize(1440, 900)
  top = tab.bounding_box(css(".problems")).y
  tab.click(css("li:first-child > .problem"))
  expect tab.is_visible("Delete job") and tab.bounding_box(css(".problems")).y == top
}

test "Fix leaves the other problems alone if an unfinished entry ends its own" {
  set_time_limit(120s)
  tab = open_sized(1440, 900)
  tab.click(css("#job-5"))
  tab.type("Liters", "12000")
  tab.click("Fix: Silo 1 overflows")
  expect summary(tab, 16).ends_with("10:30–15:45") and tab.is_visible("3 problems")
  expect balance(tab) == ["61,000 L", "145,000 L", "63,650 L", "140,850 L", "1,500 L"]
}

test "Fix still mends a problem that outlasts an unfinished entry" {
  set_time_limit(120s)
  tab = open_sized(1440, 900)
  tab.click(css("#job-5"))
  tab.type("Liters", "20000")
  tab.click("Fix: Silo 1 overflows")
  expect summary(tab, 5).starts_with("Elm Co-op, 20,000 L, Silo 3,")
}

// Returns the plan with the fix for this problem, if it has that problem and there's a fix.
fn mended(plan: Plan, aimed: Problem) -> Plan {
  week = Week(plan)
  problem = problems_on(week, 1).first_where(it => it.is_same_as(aimed)) else return plan
  plan.with_job(find_fix(week, 1, problem)?.job else return plan)
}

// `click` and `tap` would fail the test if the button moved from under the press, as it may here.
fn press(tab: BrowserTab, button: Str, is_finger: Bool) {
  if is_finger {
    tab.finger_down(button, 15.0, 12.0)
    tab.finger_up()
  } else {
    tab.hover(button)
    tab.pointer_down()
    tab.pointer_up()
  }
}

// These entries take a problem out of the list, put one in above the rest, and swap two.
test "whatever an entry does to the list, Fix acts on the problem beside it or on none" {
  set_time_limit(120s)
  (job, field, text) = each((5, "Liters", "12000"), (1, "Liters", "60000"), (16, "Starts", "9:30"))
  is_finger = each(false, true)
  tab = open_sized(1440, 900, has_touch: is_finger)
  edit_job(tab, job)
  enter(tab, field, text)
  entered = saved_plan(tab)
  for row, aimed in problems_on(Week(example_plan()), 1) {
    tab.store(:local, "plan", json.encode(example_plan()))
    edit_job(tab, job)
    tab.type(field, text)
    button = css(".problems li:nth-child({row + 1}) > .small")
    press(tab, button, is_finger)
    is_as_aimed = [entered, mended(entered, aimed)].has(saved_plan(tab))
    expect (aimed.trouble, is_as_aimed) == (aimed.trouble, true)
  }
}
