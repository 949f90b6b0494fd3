// The figures here are worked out by hand from the example day.
import test_tabs { BrowserTab, css, open_tab }
import ./pages { balance, open_with, summary }
import ./rules/closing { close_first_day }
import ./rules/fixtures { in_bare_plant, night_jobs }

with test_tabs

test "the balance adds up" {
  tab = open_tab("/")

  // The losses are an overflow of 12,000 liters, five flushes of 200 and five of 100.
  expect balance(tab) == ["61,000 L", "157,000 L", "63,650 L", "140,850 L", "13,500 L"]
}

test "the worked example in README.md runs as shown" {
  set_time_limit(120s)
  tab = open_tab("/")
  for (problem, told) in [
    ("Silo 1 overflows", "Elm Co-op now uses Silo 3, on Bay 1."),
    ("4 L jugs runs dry", "4 L jugs now starts at 11:30."),
    ("Silo 2 can't be washed", "The wash of Silo 2 now drains 400 L first."),
  ] {
    tab.click("Fix: {problem}")
    expect tab.is_visible(told)
  }

  expect tab.is_visible("No problems") and balance(tab)[3..] == ["149,100 L", "1,900 L"]
  tab.click(css("#job-4"))
  picked_out = List.filled_by(5, i => tab.count(css("#tank-{i + 1} polygon:not(.faded)")))
  expect picked_out == [1, 0, 0, 1, 1]
  tab.click("Deliveries")
  tab.type(css(".report-search input"), "dunmore")
  expect tab.texts(css(".reports tbody :is(td, th):not(:empty)")) == [
    "Dunmore",
    "21,000 L",
    "0 L",
    "220 L",
    "20,780 L",
    "4 L jugs 10,412 L Glass bottles 10,368 L",
  ]
}

test "a second tab follows the first, whose Undo can't erase its work" {
  set_time_limit(120s)
  (first, second) = (open_tab("/"), open_tab("/"))
  first.press_in(css("#job-1"), "delete")
  second.press_in(css("#job-2"), "delete")
  expect first.count(css(".block")) == 20 and first.is_disabled("Undo")
}

type Edit = plant | field | drag

fn begin(tab: BrowserTab, kind: Edit) {
  match kind {
    :plant => {
      tab.click("Plant")
      tab.type("Raw limit, hours from milking", "39")
    }
    :field => {
      tab.click(css("#job-1"))
      tab.type("Liters", "3000")
    }
    :drag => {
      tab.point_at(css("#job-1"), 10.0, 10.0)
      tab.pointer_down()
      tab.point_at(css("#tracks"), 200.0, 19.0)
    }
  }
}

test "no edit that's under way erases what another tab saves meanwhile" {
  set_time_limit(120s)
  (first, second) = (open_tab("/"), open_tab("/"))
  kind = each(Edit.plant, Edit.field, Edit.drag)
  begin(first, kind)

  second.press_in(css("#job-1"), "down")
  for button in ["Plant", "Add a silo", "Save"] { second.click(button) }

  if kind == :drag { first.pointer_up() } else { first.press("enter") }
  expect summary(second, 1).contains("Silo 3") and second.count(css(".tank-track")) == 6
}

test "a saved plan that can't be read is reported" {
  set_time_limit(120s)
  tab = open_tab("/")
  tab.store(:local, "plan", "\{")
  tab.reload()
  expect tab.is_visible(
    "The plan that this browser had saved couldn't be read, so this is the example day."
  )
}

test "nothing sticks out sideways, on a phone or a laptop" {
  set_time_limit(120s)
  tab = if each(true, false) { open_tab("/") } else { open_with(in_bare_plant([], days: 7)) }
  tab.resize(each(360, 1280), 800)
  expect not tab.overflows_horizontally(css("html"))
    and not tab.overflows_horizontally(css("aside"))
}

test "clicking and typing at random breaks nothing" {
  set_time_limit(120s)
  open_tab("/").run_random_steps(60)
}

test "clicking and typing at random breaks nothing, with night jobs and a closed day" {
  set_time_limit(120s)
  open_with(close_first_day(in_bare_plant(night_jobs).with_copied_day().with_empty_day()))
    .run_random_steps(80)
}
