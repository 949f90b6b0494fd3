// What a plan comes to, in forms that are short to write out by hand.
import ./calendar { DayNumber }
import ./day { Day }
import ./plan { Plan }
import ./problems { Trouble, problems_on }
import ./week { Week }

// Returns each problem with its first minute. They're the plan's first day's, unless `day` is
// given.
pub fn troubles(plan: Plan, day: DayNumber? = none) -> List<(Int, Trouble)> {
  problems = problems_on(Week(plan), day else plan.first_day)
  problems.map(problem => (problem.minute(), problem.trouble))
}

// Returns the day's balance, in the order that the page shows it.
pub fn figures(day: Day) -> List<Int> {
  books = day.balance()
  [books.opening, books.delivered, books.in_tanks, books.bottled, books.lost]
}
