// The plan's days: which one the page shows, and adding or removing one.
import icons { Icon }
import widgets/menus { MenuItem }
import widgets/tabs
import widgets/toasts
import ./planner
import ./rules/calendar { DayNumber }

fn append_day(is_copy: Bool) {
  plan = planner.saved
  longer = (if is_copy { plan.with_copied_day() } else { plan.with_empty_day() }) catch reason {
    toasts.show(reason.message(), kind: :warning)
    return
  }

  planner.commit(longer)
  planner.show_day(longer.last_day)
}

fn remove_day() {
  last = planner.saved.last_day
  planner.commit(planner.saved.without_last_day()) catch reason {
    toasts.show(reason.message(), kind: :warning)
    return
  }

  toasts.show("Day {last} is removed, with its jobs.")
}

pub view DayBar() {
  live days = planner.plan.days()
  live last = planner.plan.last_day

  <div class="day-bar">
    <tabs.Tabs
      id="days"
      aria-label="Days"
      items={@days}
      selected={planner.shown}
      on.select={planner.show_day(value)}
    >
      view label(number) { <DayLabel number={number}/> }
    </tabs.Tabs>
    <menus.Menu class="ghost small">
      view label() { <Icon name={icons.plus}/>"Add a day" }
      <MenuItem on.click={append_day(false)}>"An empty day"</MenuItem>
      <MenuItem on.click={append_day(true)}>"A copy of day {@last}"</MenuItem>
    </menus.Menu>
    <button class="ghost small" disabled={@days.size == 1} on.click={remove_day()}>
      "Remove day {@last}"
    </button>
  </div>
}

view DayLabel(number: DayNumber) {
  count = planner.problems_by_day.get(number - planner.plan.first_day)?.size else return

  "Day {number} "
  <span class="badge" class.danger={count > 0}>
    {count}
    <span class="sr-only">
      if count == 1 { " problem" } else { " problems" }
    </span>
  </span>
}
