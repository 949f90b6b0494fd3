// Stretches of the day.

// It includes the minute `from`, and not the minute `to`.
pub data Span { from: Int, to: Int }

pub fn Span.minutes(self) -> Int { @to - @from }

pub fn Span.overlap(self, other: Span) -> Span? {
  shared = Span { from: max(@from, other.from), to: min(@to, other.to) }
  if shared.minutes() > 0 { shared } else { none }
}

// Joins rising minutes into unbroken spans.
pub fn spans_of(minutes: [Int]) -> List<Span> {
  claim result.is_empty() == minutes.is_empty()

  var spans = List<Span>()
  for minute in minutes {
    if spans.last()?.to == minute {
      spans[spans.size - 1].to += 1
    } else {
      spans.push(Span { from: minute, to: minute + 1 })
    }
  }

  spans
}

expect spans_of([3, 4, 5, 9]) == [Span { from: 3, to: 6 }, Span { from: 9, to: 10 }]
expect Span { from: 0, to: 5 }.overlap(Span { from: 5, to: 9 }) is none
