// A dairy's planner, for up to a week.
import widgets/dialog
import widgets/shortcuts
import widgets/tabs
import widgets/toasts
import widgets/tooltips
import ./board/board { Board }
import ./commands { commands, run }
import ./day_bar { DayBar }
import ./double_clicks
import ./job_editor { JobEditor, Tips }
import ./planner
import ./problem_list { ProblemList }
import ./reports/reports { Reports }
import ./top_bar { TopBar }
import ./words

view Page() {
  var keys = shortcuts.Listener()

  <div
    class="app"
    on.mount={double_clicks.guard()}
    on.keydown={if @keys.press(event, commands) is some(chosen) { run(chosen) }}
  >
    <TopBar/>
    if planner.is_unreadable {
      <p class="alert warning" role="alert">
        "The plan that this browser had saved couldn't be read, so this is the example day."
      </p>
    }
    <DayBar/>
    <tabs.Panel id="days" class="shown-day">
      <main>
        <Balance/>
        <Board/>
        <aside class.has-days={planner.plan.days().size > 1}>
          if planner.selected is some(booking) {
            <JobEditor key={booking.job.id} booking={booking}/>
          } else {
            <Tips/>
          }
          <ProblemList/>
        </aside>
        <Reports/>
      </main>
    </tabs.Panel>
    <dialog.ConfirmDialog/>
    <tooltips.Tooltips/>
    <toasts.ToastList/>
  </div>
}

view Balance() {
  books = planner.day.balance()

  <dl class="balance panel" aria-label="The day's balance">
    <div><dt>"Opening stock"</dt><dd>{words.liters(books.opening)}</dd></div>
    <div class="plus"><dt>"Delivered"</dt><dd>{words.liters(books.delivered)}</dd></div>
    <div class="equals"><dt>"In tanks at 24:00"</dt><dd>{words.liters(books.in_tanks)}</dd></div>
    <div class="plus"><dt>"Bottled"</dt><dd>{words.liters(books.bottled)}</dd></div>
    <div class="plus"><dt>"Lost"</dt><dd>{words.liters(books.lost)}</dd></div>
  </dl>
}
