// A time as it's typed on a 24-hour clock. The browser's own time field won't do, since it reports
// each half-typed time as a change, and would move the job there.
import ./rules/calendar { Minute }
import ./words

pub data ClockEntry { minute: Minute }

pub ClockEntry is Shown {
  fn text(self) -> Text { words.clock(@minute) }
}

pub ClockEntry is FromText {
  misfit = "must be a time such as 14:30"

  fn read(text: Str) -> ClockEntry? {
    (hour, minute) = try hour_and_minute(text)
    if hour < 24 and minute < 60 { ClockEntry { minute: 60 * hour + minute } } else { none }
  }
}

fn hour_and_minute(text: Str) -> (Int, Int)? {
  (first, rest) = text.cut(':')
  number = try first.parse_digits(10)
  match rest {
    some(minute) => if minute.size == 2 { (number, try minute.parse_digits(10)) } else { none }
    none => if first.size <= 2 { (number, 0) } else { (number / 100, number % 100) }
  }
}

test "a time can be typed with or without its colon" {
  expect ClockEntry.read(each("7:05", "07:05", "705", "0705"))?.minute == 425
  expect ClockEntry.read("14")?.minute == 840
  expect ClockEntry.read(each("", "24:00", "7:60", "7:5", "-1", "noon")) is none
}
