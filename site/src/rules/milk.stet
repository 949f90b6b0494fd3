// A body of well-stirred milk, which knows where each of its liters came from.
import json { Json }
import ./calendar { DayNumber }

// Milk comes from a tanker, or was in a tank when day 1 began. A surplus is what a dip found in a
// tank as a later day began, beyond what was carried over.
pub type Source = stock(tank: Int) | delivery(job: Int) | surplus(tank: Int, day: DayNumber)

// Returns the tank that this milk was first known in, unless a tanker brought it.
pub fn Source.tank(self) -> Int? {
  match self {
    :stock(tank) | :surplus(tank, _) => tank
    :delivery(_) => none
  }
}

// Times are minutes since day 1 began, so earlier ones are negative.
pub data Origin { source: Source, milked_at: Int }

// A portion stays when its last liter has gone. It's then a trace, which still counts toward the
// milk's age and its list of deliveries.
pub data Portion { origin: Origin, liters: Int }

pub type Milk {
  pub readonly portions: List<Portion> = [],
  pub readonly liters: Int = 0,
  pub readonly has_raw: Bool = false,
  // When the first of it was pasteurized.
  pub readonly pasteurized_at: Int? = none,
  // The greatest age, in minutes, at which any of it went through a pasteurizer.
  pub readonly age_when_pasteurized: Int = 0,
}
  claim every portion in @portions { portion.liters >= 0 }
  claim @liters == total(@portions) and @liters >= 0
  // Even a trace is raw, or has a time when it was pasteurized.
  claim @portions.is_empty() == (not @has_raw and @pasteurized_at is none)
  claim if @portions.is_empty() { @age_when_pasteurized == 0 }

pub Milk is Json

spec fn total(portions: [Portion]) -> Int { portions.sum(portion => portion.liters) }

spec fn share(portions: [Portion], source: Source) -> Int {
  portions.sum(portion => if portion.origin.source == source { portion.liters } else { 0 })
}

spec fn lists(portions: [Portion], origin: Origin) -> Bool {
  any portion in portions { portion.origin == origin }
}

pub spec fn Milk.has(self, origin: Origin) -> Bool { lists(@portions, origin) }

pub spec fn Milk.share(self, source: Source) -> Int { share(@portions, source) }

pub spec fn Milk.lists_all_of(self, other: Milk) -> Bool {
  every origin: Origin {
    if other.has(origin) { @has(origin) }
  }
}

// Whether it lists all that `other` does, and counts as no younger by any measure.
pub spec fn Milk.carries(self, other: Milk) -> Bool {
  @lists_all_of(other)
    and @age_when_pasteurized >= other.age_when_pasteurized
    and if other.pasteurized_at is some(theirs) { @pasteurized_at is some(own) and own <= theirs }
}

pub proof fn liters_are_listed(milk: Milk, source: Source) {
  claim if milk.share(source) > 0 {
    any portion in milk.portions { portion.origin.source == source and milk.has(portion.origin) }
  }
}

pub fn Milk.empty() -> Milk { Milk {} }

pub fn Milk.raw(origin: Origin, liters: Int) -> Milk {
  require liters >= 0
  claim result.has_raw and result.liters == liters and result.oldest() == origin
  claim every listed: Origin { result.has(listed) == (listed == origin) }
  claim every source: Source {
    result.share(source) == if source == origin.source { liters } else { 0 }
  }

  Milk { portions: [Portion { origin, liters }], liters, has_raw: true }
}

pub fn Milk.liters_from(self, source: Source) -> Int {
  claim result == @share(source)

  var liters = 0
  for portion in @portions {
    if portion.liters > 0 and portion.origin.source == source { liters += portion.liters }
  }

  liters
}

pub fn Milk.oldest(self) -> Origin? {
  claim (result is none) == @portions.is_empty()
  claim if result is some(oldest) {
    @has(oldest) and every portion in @portions { oldest.milked_at <= portion.origin.milked_at }
  }

  @portions.min_by(portion => portion.origin.milked_at)?.origin
}

// Returns no liters, but all of this milk's deliveries and ages.
pub fn Milk.traces(self) -> Milk {
  claim result.liters == 0 and result.has_raw == @has_raw and result.carries(self)
  claim every source: Source { result.share(source) == 0 }
  claim every origin: Origin { result.has(origin) == @has(origin) }

  Milk {
    ..self,
    portions: @portions.map(portion => if portion.liters == 0 {
      portion
    } else {
      Portion { ..portion, liters: 0 }
    }),
    liters: 0,
  }
}

// For Fix's sketch of a day: the same liters and ages, but all under the oldest milk's name.
pub fn Milk.sketched(self) -> Milk {
  origin = @oldest() else return self
  Milk { ..self, portions: [Portion { origin, liters: @liters }] }
}

pub fn Milk.mix(edit self, other: Milk) {
  claim @liters == old @liters + other.liters
  claim @has_raw == (old @has_raw or other.has_raw)
  claim every source: Source { @share(source) == old @share(source) + other.share(source) }
  claim every origin: Origin { @has(origin) == (old @has(origin) or other.has(origin)) }
  claim @carries(old self) and @carries(other)

  add_all(edit @portions, other.portions)
  @liters += other.liters
  @has_raw = @has_raw or other.has_raw
  @age_when_pasteurized = max(@age_when_pasteurized, other.age_when_pasteurized)
  if other.pasteurized_at is some(minute) {
    @pasteurized_at = min(minute, @pasteurized_at else minute)
  }
}

fn add_all(edit portions: List<Portion>, added: [Portion]) {
  proved require every portion in portions { portion.liters >= 0 }
  proved require every portion in added { portion.liters >= 0 }

  var from: Size = 0
  for done, next in added {
    invariant total(portions) == total(old portions) + total(added[..done])
    invariant every source: Source {
      share(portions, source) == share(old portions, source) + share(added[..done], source)
    }

    invariant every origin: Origin {
      lists(portions, origin) == (lists(old portions, origin) or lists(added[..done], origin))
    }

    match position_of(portions, next.origin, from) {
      some(at) => {
        // While no portion is ever changed in place, the copies of a tank can share them.
        if next.liters > 0 {
          portions[at] = Portion { ..next, liters: portions[at].liters + next.liters }
        }

        from = at + 1
      }
      none => portions.push(next)
    }
  }
}

// A week without a wash gives a tank hundreds of traces. Milk passes them on in the same order, so
// a search that starts just after the last one found is usually over at once.
fn position_of(portions: [Portion], origin: Origin, from: Size) -> Size? {
  claim if result is some(at) { at < portions.size and portions[at].origin == origin }
  claim if result is none { not lists(portions, origin) }

  for at in from..portions.size {
    found = portions[at].origin
    if found.milked_at == origin.milked_at and found.source == origin.source { return at }
  }

  portions.find_where(portion => portion.origin == origin)
}

// Takes from every portion in proportion, in whole liters.
pub fn Milk.draw(edit self, liters: Int, minute: Int) -> Milk {
  require 0 <= liters <= @liters
  claim result.liters == liters and @liters == old @liters - liters
  claim @has_raw == old @has_raw and result.has_raw == (liters > 0 and @has_raw)
  claim every source: Source { @share(source) + result.share(source) == old @share(source) }
  claim every origin: Origin { @has(origin) == old @has(origin) }
  claim every origin: Origin { result.has(origin) == (liters > 0 and old @has(origin)) }
  claim @carries(old self) and if liters > 0 { result.carries(old self) }

  if liters == 0 { return Milk {} }
  (drawn, left) = split(@portions, liters, @liters, rounding_offset(@liters, minute))
  @portions = left
  @liters -= liters
  Milk { ..self, portions: drawn, liters }
}

// Returns `part` liters out of `whole`, and what's left. Each portion's fraction of a liter is
// carried to the next, so that none goes missing.
fn split(
  portions: [Portion],
  part: Int,
  whole: Int,
  offset: Int,
) -> (List<Portion>, List<Portion>) {
  proved require every portion in portions { portion.liters >= 0 }
  proved require whole == total(portions) and 0 <= part <= whole and 0 <= offset < whole
  claim total(result.0) == part and total(result.1) == whole - part
  claim is_split(portions, result.0, result.1)
  claim every source: Source {
    share(result.0, source) + share(result.1, source) == share(portions, source)
  }

  var drawn = List<Portion>(), left = List<Portion>(), carry = offset
  for done, portion in portions {
    invariant 0 <= carry < whole
    invariant total(drawn) * whole + carry == part * total(portions[..done]) + offset
    invariant total(drawn) + total(left) == total(portions[..done])
    invariant every source: Source {
      share(drawn, source) + share(left, source) == share(portions[..done], source)
    }

    if portion.liters == 0 {
      drawn.push(portion)
      left.push(portion)
      continue
    }

    due = part * portion.liters + carry
    drawn.push(Portion { ..portion, liters: due / whole })
    left.push(Portion { ..portion, liters: portion.liters - due / whole })
    carry = due % whole
  }

  (drawn, left)
}

spec fn is_split(portions: [Portion], drawn: [Portion], left: [Portion]) -> Bool {
  drawn.size == portions.size and left.size == portions.size and every i in 0..portions.size {
    drawn[i].origin == portions[i].origin
      and drawn[i].liters >= 0
      and left[i].origin == portions[i].origin
      and left[i].liters >= 0
  }
}

// Rounding the same way every minute would favor one delivery by up to a liter a minute. Stepping
// the offset by the golden ratio spreads it evenly, so that the errors cancel.
fn rounding_offset(whole: Int, minute: Int) -> Int {
  require whole > 0
  claim 0 <= result < whole

  whole * (minute * 610).floor_mod(987) / 987
}

pub fn Milk.pasteurize(edit self, minute: Int) {
  claim not @has_raw and identical(@portions, old @portions) and @liters == old @liters
  claim every origin: Origin {
    if @has(origin) {
      @pasteurized_at == minute and @age_when_pasteurized >= minute - origin.milked_at
    }
  }

  if @oldest() is some(oldest) {
    @age_when_pasteurized = minute - oldest.milked_at
    @pasteurized_at = minute
  }

  @has_raw = false
}
