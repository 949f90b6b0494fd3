// An age as it's typed, in hours. It shows any odd minutes too, or a tanker of 34 h 7 min couldn't
// be given 34 hours, since its field would say that already.
import ./rules/plant { Hours, max_hours }

pub data AgeEntry { minutes: Int }

pub AgeEntry is Shown {
  fn text(self) -> Text {
    (hours, minutes) = (@minutes / 60, @minutes % 60)
    if minutes == 0 { "{hours}" } else { "{hours}:{minutes.zero_pad(2)}" }
  }
}

pub AgeEntry is FromText {
  misfit = "must be from 0 to 240 hours, such as 3 or 3:30"

  fn read(text: Str) -> AgeEntry? {
    (first, rest) = text.cut(':')
    second = rest else "00"
    (hours, minutes) = (try Hours.of(try first.parse_digits(10)), try second.parse_digits(10))
    if second.size != 2 or minutes >= 60 or (hours == max_hours and minutes > 0) { return none }
    AgeEntry { minutes: 60 * hours + minutes }
  }
}

test "an age is typed in hours, with or without minutes" {
  (text, minutes) = each(("0", 0), ("33", 1980), ("34:07", 2047), ("240", 14_400))
  expect AgeEntry.read(text)?.minutes == minutes and AgeEntry { minutes }.text() == text
  expect AgeEntry.read(each("", "241", "240:01", "3:60", "3:5", "3.5", "-1")) is none
}
