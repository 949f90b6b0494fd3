// A dairy's day planner.
import icons { Icon }
import widgets/tooltips
import ./board/board { Board }
import ./planner
import ./problem_list { ProblemList }
import ./words

view Page() {
  <div class="app">
    <header class="top-bar">
      <h1><Icon name={icons.milk}/>"Milk Silos and Runs"</h1>
    </header>
    <main>
      <Balance/>
      <Board/>
      <aside><ProblemList/></aside>
    </main>
    <tooltips.Tooltips/>
  </div>
}

view Balance() {
  books = planner.day.balance()

  <dl class="balance panel" aria-label="The day's balance">
    <div><dt>"Opening stock"</dt><dd>{words.liters(books.opening)}</dd></div>
    <div class="plus"><dt>"Delivered"</dt><dd>{words.liters(books.delivered)}</dd></div>
    <div class="equals"><dt>"In tanks at 24:00"</dt><dd>{words.liters(books.in_tanks)}</dd></div>
    <div class="plus"><dt>"Bottled"</dt><dd>{words.liters(books.bottled)}</dd></div>
    <div class="plus"><dt>"Lost"</dt><dd>{words.liters(books.lost)}</dd></div>
  </dl>
}
