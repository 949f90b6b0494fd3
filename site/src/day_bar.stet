// The plan's days: which one the page shows, and adding, removing or closing one.
import icons { Icon }
import widgets/dialog
import widgets/menus { MenuItem }
import widgets/tabs
import widgets/toasts
import ./plan_menu { download_csv }
import ./planner
import ./rules/calendar { DayNumber }
import ./rules/closing { close_first_day }

fn append_day(is_copy: Bool) {
  plan = planner.saved
  longer = (if is_copy { plan.with_copied_day() } else { plan.with_empty_day() }) catch reason {
    toasts.show(reason.message(), kind: :warning)
    return
  }

  planner.commit(longer)
  planner.show_day(longer.last_day)
}

fn remove_day() {
  last = planner.saved.last_day
  planner.commit(planner.saved.without_last_day()) catch reason {
    toasts.show(reason.message(), kind: :warning)
    return
  }

  toasts.show("Day {last} is removed, with its jobs.")
}

pub view DayBar() {
  var day_to_close: DayNumber? = none
  live days = planner.plan.days()
  live last = planner.plan.last_day

  // Undo, or another tab, can change the days while the question is open.
  task drop_stale_question {
    run while @day_to_close is some(day) and (day != planner.saved.first_day or @days.size == 1)

    @day_to_close = none
  }

  <div class="day-bar">
    <tabs.Tabs
      id="days"
      aria-label="Days"
      items={@days}
      selected={planner.shown}
      on.select={planner.show_day(value)}
    >
      view label(number) { <DayLabel number={number}/> }
    </tabs.Tabs>
    <menus.Menu class="ghost small">
      view label() { <Icon name={icons.plus}/>"Add a day" }
      <MenuItem on.click={append_day(false)}>"An empty day"</MenuItem>
      <MenuItem on.click={append_day(true)}>"A copy of day {@last}"</MenuItem>
    </menus.Menu>
    <button class="ghost small" disabled={@days.size == 1} on.click={remove_day()}>
      "Remove day {@last}"
    </button>
    <button
      class="ghost small"
      disabled={@days.size == 1}
      on.click={@day_to_close = planner.saved.first_day}
    >
      "Close day {planner.plan.first_day}…"
    </button>
  </div>
  if @day_to_close is some(day) { <CloseDialog day={day} on.close={@day_to_close = none}/> }
}

view CloseDialog(day: DayNumber, on.close) {
  fn agree() {
    planner.commit(close_first_day(planner.saved))
    toasts.show("Day {day} is closed.")
    on.close()
  }

  <dialog.AlertDialog aria-label="Close day {day}?" on.close={on.close()}>
    <h2>"Close day {day}?"</h2>
    <p>
      "It will leave the plan, and a recall will leave out its runs, so download them first. "
      "Its milk is carried over. A job that's running at its midnight carries on, and can't be changed."
    </p>
    <p>
      <button on.click={download_csv()}>
        <Icon name={icons.download}/>"Download the runs as CSV"
      </button>
    </p>
    <footer>
      <button on.click={on.close()}>"Cancel"</button>
      <button class="danger" on.click={agree()}>"Close the day"</button>
    </footer>
  </dialog.AlertDialog>
}

view DayLabel(number: DayNumber) {
  count = planner.problems_by_day.get(number - planner.plan.first_day)?.size else return

  "Day {number} "
  <span class="badge" class.danger={count > 0}>
    {count}
    <span class="sr-only">
      if count == 1 { " problem" } else { " problems" }
    </span>
  </span>
}
