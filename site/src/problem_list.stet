import icons { Icon }
import widgets/toasts
import ./board/cursor
import ./explain { describe_fix, explain }
import ./planner
import ./rules/fixes { find_fix }
import ./rules/problems { Problem }
import ./words

pub view ProblemList() {
  count = planner.problems.size

  <section class="problems panel" class.all-clear={count == 0} aria-label="Problems">
    <h2 aria-live="polite">
      if count == 0 {
        <Icon name={icons.circle_check}/>
        "No problems"
      } else {
        <Icon name={icons.triangle_alert}/>
        {count.with_noun("problem", "problems")}
      }
    </h2>
    if count == 0 {
      <p>"Nothing overflows, runs dry or gets too old before midnight."</p>
    }
    <ol tabindex="-1">
      for i, problem in planner.problems key i { <li><ProblemItem problem={problem}/></li> }
    </ol>
  </section>
}

view ProblemItem(problem: Problem) {
  fn show() {
    cursor.pin(problem.minute())
    planner.select(problem.jobs().first())
    Window.scroll_into_view("cursor")
  }

  fn mend() {
    fix = find_fix(planner.day, problem) else {
      toasts.show("No simple change that was tried ends this without causing more trouble.")
      return
    }

    planner.commit(planner.saved.with_job(fix.job))
    planner.select(fix.job.id)
    toasts.show(describe_fix(planner.day, fix), kind: :success)
  }

  explanation = explain(planner.day, problem)

  <button class="plain problem" on.click={show()}>
    <time>{words.clock(problem.minute())}</time>
    <strong>{explanation.headline}</strong>
    <span>{explanation.detail}</span>
  </button>
  <button
    class="small"
    aria-label="Fix: {explanation.headline}"
    data-tip="Try one small change"
    on.click={
      // A double click's second half would land on the next problem, which has moved up to here.
      if event.click_count < 2 { mend() }
    }
  >
    "Fix"
  </button>
}
