// What's drawn on a tank's row. In its pictures, x is the minute and y is the liters of headroom.
import ../rules/day { Day }
import ../rules/calendar { Minute, day_minutes }
import ../rules/milk { Source }
import ../rules/old_milk { has_spoiled_milk, is_spoiled, is_too_old }
import ../rules/spans { Span }
import ../rules/tank_minutes { has_milk, is_washing }

pub data Band { key source: Source, points: Text }

// `outline` follows the level, and the bands under it show whose milk that is.
pub data Curve { outline: Text, bands: List<Band> }

pub fn curve_of(day: Day, position: Size) -> Curve {
  capacity = day.closing.vessels[position].capacity
  minutes = corners(day, position)
  var edge = minutes.map(minute => (minute, capacity))
  var bands = List<Band>()
  for source, shares in shares_at(day, position, minutes) {
    below = edge.reversed()
    for i, liters in shares { edge[i].1 -= liters }
    bands.push(Band { source, points: "{points_text(edge)} {points_text(below)}" })
  }

  Curve { outline: points_text(edge), bands }
}

// A mix can shift while the level holds steady, so the bands are also sampled this often.
const sample_minutes = 20

// Whole liters make steady flows vary by this much from minute to minute.
const wobble = 2

// Returns the minutes that are worth a point, which include all where the level changes course.
fn corners(day: Day, position: Size) -> List<Int> {
  levels = day.tanks_at.map(vessels => vessels[position].milk.liters)
  var minutes = List<Int>()
  for minute in 0..=day_minutes {
    is_sampled = minute % sample_minutes == 0
    if is_sampled or (levels[minute - 1] - 2 * levels[minute] + levels[minute + 1]).abs() > wobble {
      minutes.push(minute)
    }
  }

  minutes
}

// Returns each source's liters at these minutes. One that's never more than a trace is left out.
fn shares_at(day: Day, position: Size, minutes: [Int]) -> Map<Source, List<Int>> {
  var shares = Map<Source, List<Int>>()
  for i, minute in minutes {
    for portion in day.tanks_at[minute][position].milk.portions {
      if portion.liters == 0 { continue }
      edit liters = shares.get_or_insert(portion.origin.source, [])
      if liters.is_empty() { liters.grow_by(minutes.size, 0) }
      liters[i] += portion.liters
    }
  }

  shares
}

fn points_text(points: [(Int, Int)]) -> Text { points.map(((x, y)) => "{x},{y}").join(" ") }

pub table Condition | label: Str {
  fresh             | "Within the limit"
  aging             | "Last quarter of the limit"
  too_old           | "Too old"
  unwashed          | "Empty, unwashed"
  washing           | "Washing"
  clean             | "Clean"
}

pub fn condition_at(day: Day, position: Size, minute: Int) -> Condition {
  // A tank is never shown as within its limit while it has even a trace of milk that was
  // pasteurized in the plan at or past the raw limit.
  claim if 0 <= minute < day.tanks_at.size - 1
      and day.tanks_at[minute].get(position) is some(before)
      and day.tanks_at[minute + 1].get(position) is some(tank)
      and tank.grade == :pasteurized
      and tank.milk.age_when_pasteurized >= 60 * day.plan.plant.raw_limit
      and tank.milk.portions.any(portion => portion.origin.source.tank() != tank.id) {
    result != :fresh and result != :aging and if before.milk.liters > 0 { result == :too_old }
  }

  condition_of(day, position, minute, has_spoiled_milk(day, position, minute))
}

pub data Gauge { condition: Condition, shows_spoiled_milk: Bool }

// A gauge shows the milk that a tank has as a minute begins, even if a wash is about to drain it.
// At 24:00 it goes by the day's last minute.
pub fn gauge_of(day: Day, position: Size, now: Minute) -> Gauge {
  claim if day.tanks_at.get(now)?.get(position) is some(tank)
      and tank.milk.liters > 0
      and is_spoiled(tank, day.plan.plant) {
    result.condition == :too_old and result.shows_spoiled_milk
  }

  shown = day.tanks_at[now][position]
  minute = min(now, day_minutes - 1)
  shows_spoiled_milk = (shown.milk.liters > 0 and is_spoiled(shown, day.plan.plant))
    or has_spoiled_milk(day, position, minute)
  Gauge { condition: condition_of(day, position, minute, shows_spoiled_milk), shows_spoiled_milk }
}

// Spoiled milk outranks all else.
fn condition_of(day: Day, position: Size, minute: Int, shows_spoiled_milk: Bool) -> Condition {
  if shows_spoiled_milk { return :too_old }
  if is_washing(day, position, minute) { return :washing }
  after = day.tanks_at[minute + 1][position]
  age = after.age(day.time(minute)) else return :clean
  if not has_milk(day, position, minute) { return :unwashed }
  if is_too_old(day, position, minute) { return :too_old }
  if 4 * age >= 3 * 60 * day.plan.plant.age_limit(after.grade) { :aging } else { :fresh }
}

// `last_age` is the age of the oldest milk as the stretch ends, if the tank has milk during it.
pub data Stretch { span: Span, condition: Condition, last_age: Int? }

pub fn stretches_of(day: Day, position: Size) -> List<Stretch> {
  conditions = List.filled_by(day_minutes, minute => condition_at(day, position, minute))
  var stretches = List<Stretch>(), from = 0
  for to in 1..=day_minutes {
    if conditions.get(to) == conditions[from] { continue }
    last_age = if has_milk(day, position, from) {
      day.tanks_at[to][position].age(day.time(to))
    } else {
      none
    }

    stretches.push(Stretch { span: Span { from, to }, condition: conditions[from], last_age })
    from = to
  }

  stretches
}
