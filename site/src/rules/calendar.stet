// The plan's days, which are numbered from 1, and its clock, which runs on through midnight.
import ./spans { Span }

pub const day_minutes = 1440

// Days keep their numbers for good. This is over 2,000 years, and keeps sums of times in range.
pub const highest_day = 1_000_000

pub type DayNumber = Int where 1 <= it <= highest_day

// Minutes since one day began.
pub type Minute = Int where 0 <= it <= day_minutes

// Minutes since day 1 began.
pub type Time = Int where 0 <= it <= highest_day * day_minutes

pub fn time_on(day: DayNumber, minute: Minute) -> Time { (day - 1) * day_minutes + minute }

pub fn start_of(day: DayNumber) -> Time { time_on(day, 0) }

pub fn end_of(day: DayNumber) -> Time { time_on(day, day_minutes) }

// Returns the part of a span that falls on this day, in minutes since the day began.
pub fn part_on(day: DayNumber, span: Span) -> Span? {
  part = try span.overlap(Span { from: start_of(day), to: end_of(day) })
  Span { from: part.from - start_of(day), to: part.to - start_of(day) }
}

// Midnight belongs to the day that it begins.
pub fn day_of(time: Int) -> Int { time.floor_div(day_minutes) + 1 }

pub fn minute_of(time: Int) -> Minute { time.floor_mod(day_minutes) }

expect day_of(1439) == 1 and day_of(1440) == 2 and day_of(-1) == 0
expect time_on(3, 5) == 2885 and minute_of(2885) == 5
