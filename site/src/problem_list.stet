import icons { Icon }
import widgets/toasts
import ./board/cursor
import ./explain { describe_fix, explain }
import ./planner
import ./rules/fixes { find_fix, first_day_harmed }
import ./rules/problems { Problem }
import ./words

pub view ProblemList() {
  count = planner.problems.size
  is_all_clear = planner.problems_by_day.all(problems => problems.is_empty())

  <section class="problems panel" class.all-clear={is_all_clear} aria-label="Problems">
    <h2 aria-live="polite">
      if is_all_clear {
        <Icon name={icons.circle_check}/>
        "No problems"
      } else if count == 0 {
        <Icon name={icons.triangle_alert}/>
        {@troubled_days}
      } else {
        <Icon name={icons.triangle_alert}/>
        {count.with_noun("problem", "problems")}
      }
    </h2>
    if count == 0 {
      until = if planner.plan.days().size == 1 {
        "before midnight"
      } else if is_all_clear {
        "on any day"
      } else {
        "on day {planner.shown}"
      }

      <p>"Nothing overflows, runs dry or gets too old {until}."</p>
    }
    <ol tabindex="-1">
      // A press saves an unfinished entry, which can change the list before the click ends. So each
      // row's buttons stay with their problem.
      for problem in planner.problems key problem.identity() {
        <li><ProblemItem problem={problem}/></li>
      }
    </ol>
  </section>
}

live troubled_days = {
  days = planner.plan.days()
  troubled = days.filter(day => not planner.problems_by_day[day - days[0]].is_empty())
  numbers = troubled.map(day => "{day}").join(", ")
  if troubled.size == 1 { "Trouble on day {numbers}" } else { "Trouble on days {numbers}" }
}

view ProblemItem(problem: Problem) {
  fn show() {
    cursor.pin(problem.minute())
    planner.select(problem.jobs().first())
    Window.scroll_into_view("cursor")
  }

  fn mend() {
    fix = find_fix(planner.week, planner.shown, problem) else {
      toasts.show("No simple change that was tried ends this without causing more trouble.")
      return
    }

    before = copy planner.week
    planner.commit(planner.saved.with_job(fix.job))
    planner.select(fix.job.id)
    told = describe_fix(planner.day, fix)
    match first_day_harmed(before, planner.week, planner.shown) {
      some(day) =>
        toasts.show("{told} That adds or worsens a problem on day {day}.", kind: :warning)
      none => toasts.show(told, kind: :success)
    }
  }

  explanation = explain(planner.week, planner.shown, problem)

  <button class="plain problem" on.click={show()}>
    <time>{words.clock(problem.minute())}</time>
    <strong>{explanation.headline}</strong>
    <span>{explanation.detail}</span>
  </button>
  <button
    class="small"
    aria-label="Fix: {explanation.headline}"
    data-tip="Try one small change"
    on.click={
      // A double click's second half would only repeat a search that found nothing.
      if event.click_count < 2 { mend() }
    }
  >
    "Fix"
  </button>
}
