import icons { Icon }
import ./board/cursor
import ./explain { explain }
import ./planner
import ./rules/problems { Problem }
import ./words

pub view ProblemList() {
  count = planner.problems.size

  <section class="problems panel" class.all-clear={count == 0} aria-label="Problems">
    <h2 aria-live="polite">
      if count == 0 {
        <Icon name={icons.circle_check}/>
        "No problems"
      } else {
        <Icon name={icons.triangle_alert}/>
        {count.with_noun("problem", "problems")}
      }
    </h2>
    if count == 0 {
      <p>"Nothing overflows, runs dry or gets too old before midnight."</p>
    }
    <ol tabindex="-1">
      for i, problem in planner.problems key i { <li><ProblemItem problem={problem}/></li> }
    </ol>
  </section>
}

view ProblemItem(problem: Problem) {
  fn show() {
    cursor.pin(problem.minute())
    planner.select(problem.jobs().first())
  }

  explanation = explain(planner.day, problem)

  <button class="plain problem" on.click={show()}>
    <time>{words.clock(problem.minute())}</time>
    <strong>{explanation.headline}</strong>
    <span>{explanation.detail}</span>
  </button>
}
