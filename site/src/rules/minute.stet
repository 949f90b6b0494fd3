// What happens on the floor in one minute.
import ./floor {
  Exit, Floor, Outlet, are_same_tanks, bottles_nothing, has_bottled, keeps_exits, keeps_milk,
  keeps_washes, records,
}
import ./calendar { Time, end_of, highest_day }
import ./job { Booking, Job }
import ./milk { Origin, Source }
import ./plant { Kind, is_dregs }
import ./vessel { Vessel }

pub type Hitch = overflow | shut_out | dry | held_back | wash_refused | poured_away

// A minute in which a job didn't go as planned, because of the tank with this id. For
// a wash, `liters` is what was in the way.
pub data Shortfall { job: Int, hitch: Hitch, tank: Int, minute: Int, liters: Int }

// The liters that tankers have brought before this minute begins.
pub spec fn delivered_by(bookings: [Booking], minute: Time) -> Int {
  bookings.sum(booking => if booking.job.kind() == :delivery { booking.due_by(minute) } else { 0 })
}

// The part of that which goes under one name.
pub spec fn delivered_from(bookings: [Booking], source: Source, minute: Time) -> Int {
  bookings.sum(booking => {
    if booking.job.kind() == :delivery and source == :delivery(booking.job.id) {
      booking.due_by(minute)
    } else {
      0
    }
  })
}

// Whether the job starts a wash of this tank in this minute, and finds it empty or drains it first.
pub spec fn washes(job: Job, vessel: Vessel, minute: Int) -> Bool {
  job.start == minute
    and job.work is :wash(_, tank, drains)
    and tank == vessel.id
    and (vessel.milk.liters == 0 or drains)
}

// No tank or run has dropped a delivery from its list, or counts as younger.
spec fn only_moves_milk(after: Floor, before: Floor) -> Bool {
  are_same_tanks(after.vessels, before.vessels)
    and keeps_milk(after.vessels, before.vessels)
    and keeps_washes(after.vessels, before.vessels)
    and keeps_exits(after.exits, before.exits)
}

// Whether this is a bottling run whose record carries all that its tank lists in `tanks`.
pub spec fn lists_its_tank(job: Job, tanks: [Vessel], exits: [Exit]) -> Bool {
  opaque
  job.work is :bottling(_, tank) and any vessel in tanks {
    vessel.id == tank
      and not vessel.is_washing()
      and records(exits, Outlet { job: job.id, fate: :bottled }, vessel.milk)
  }
}

// All the flows really happen at once. So machines get a turn before the tankers, which makes room
// in a full tank, and another after them, which passes milk through an empty one. Among jobs of a
// kind, the one that's earlier in `bookings` goes first.
pub fn play(edit floor: Floor, bookings: [Booking], minute: Time) -> List<Shortfall> {
  require minute < end_of(highest_day)
  claim floor.received.liters - old floor.received.liters
    == delivered_by(bookings, minute + 1) - delivered_by(bookings, minute)
  claim every source: Source {
    floor.received.share(source) - old floor.received.share(source)
      == delivered_from(bookings, source, minute + 1) - delivered_from(bookings, source, minute)
  }

  claim are_same_tanks(floor.vessels, old floor.vessels)
    and keeps_exits(floor.exits, old floor.exits)
  claim every i, vessel in old floor.vessels {
    floor.vessels[i].milk.carries(vessel.milk)
      or any booking in bookings { washes(booking.job, vessel, minute) }
  }

  claim every origin: Origin {
    if floor.received.has(origin) {
      old floor.received.has(origin) or any booking in bookings { booking.job.brings(origin) }
    }
  }

  claim every id: Int {
    if has_bottled(id, floor.exits, old floor.exits) {
      any booking in bookings {
        booking.job.id == id and lists_its_tank(booking.job, old floor.vessels, floor.exits)
      }
    }
  }

  claim every id: Int {
    if has_bottled(id, floor.exits, old floor.exits) {
      any booking in bookings {
        booking.job.id == id and lists_its_tank(booking.job, floor.vessels, floor.exits)
      }
    }
  }

  var turns = turns_in(bookings, minute)
  spec first_turns = turns
  var shortfalls = start_washes(edit floor, turns, minute)
  spec washed = floor
  run_machines(edit floor, edit turns, [:bottling, :pasteurizing], minute)
  shortfalls += unload_tankers(edit floor, bookings, minute)
  spec unloaded = floor
  run_machines(edit floor, edit turns, [:pasteurizing, :bottling], minute)
  proof lists_join(washed, unloaded, floor)
  spec moved = floor
  prove marks_runs(turns, moved, washed)
  prove traces_runs(first_turns, moved, washed)
  pass_on_traces(edit floor, turns, minute)
  proof lists_join(washed, moved, floor)
  prove traces_runs(first_turns, floor, washed)

  shortfalls += turns.filter_map(turn => turn.shortfall(floor, minute))
  spec traced = floor
  floor.pass_minute()
  prove every job: Job {
    if lists_its_tank(job, traced.vessels, floor.exits) {
      lists_its_tank(job, floor.vessels, floor.exits)
    }
  }

  shortfalls
}

// A job that's running, and the liters that it has yet to move this minute. It has flowed if it has
// pasteurized or bottled any of them.
type Turn { booking: read Booking, owed: Size, has_flowed: Bool = false }

spec fn Turn.has_bottled(self) -> Bool { @has_flowed and @booking.job.work is :bottling(_, _) }

fn turns_in(bookings: [Booking], minute: Time) -> List<Turn> {
  claim every turn in result {
    any booking in bookings { booking == turn.booking }
  }

  var turns = List<Turn>()
  for booking in bookings {
    if booking.is_running(minute) { turns.push(Turn { booking, owed: booking.due_in(minute) }) }
  }

  turns
}

fn start_washes(edit floor: Floor, turns: [Turn], minute: Time) -> List<Shortfall> {
  claim identical(floor.received, old floor.received)
  claim are_same_tanks(floor.vessels, old floor.vessels)
    and keeps_exits(floor.exits, old floor.exits)
  claim every i, vessel in old floor.vessels {
    identical(floor.vessels[i], vessel)
      or (floor.vessels[i].is_washing()
        and any turn in turns { washes(turn.booking.job, vessel, minute) })
  }

  claim bottles_nothing(floor.exits, old floor.exits)

  var shortfalls = List<Shortfall>()
  for turn in turns {
    job = turn.booking.job
    :wash(minutes, tank, drains) = job.work else continue
    if job.start != minute { continue }
    at = floor.position(tank)
    liters = floor.vessels[at].milk.liters
    if drains {
      _ = floor.send_out(at, Outlet { job: job.id, fate: :lost(:drained) }, liters, minute)
      if not is_dregs(liters, floor.vessels[at].capacity) {
        shortfalls.push(Shortfall { job: job.id, hitch: :poured_away, tank, minute, liters })
      }
    }

    if not floor.start_wash(at, minutes) {
      shortfalls.push(Shortfall { job: job.id, hitch: :wash_refused, tank, minute, liters })
    }
  }

  shortfalls
}

fn unload_tankers(edit floor: Floor, bookings: [Booking], minute: Time) -> List<Shortfall> {
  require minute < end_of(highest_day)
  claim floor.received.liters - old floor.received.liters
    == delivered_by(bookings, minute + 1) - delivered_by(bookings, minute)
  claim every source: Source {
    floor.received.share(source) - old floor.received.share(source)
      == delivered_from(bookings, source, minute + 1) - delivered_from(bookings, source, minute)
  }

  claim only_moves_milk(floor, old floor) and bottles_nothing(floor.exits, old floor.exits)
  claim every origin: Origin {
    if floor.received.has(origin) {
      old floor.received.has(origin) or any booking in bookings { booking.job.brings(origin) }
    }
  }

  var spills = List<Shortfall>()
  for booking in bookings {
    job = booking.job
    :delivery(_, tank, milked_at) = job.work else continue
    if not booking.is_running(minute) { continue }
    due = booking.due_in(minute)
    if due == 0 { continue }
    at = floor.position(tank)
    liters = due - floor.unload(job.id, milked_at, at, due, minute)
    hitch: Hitch = if floor.vessels[at].is_washing() { :shut_out } else { :overflow }
    if liters > 0 {
      spills.push(Shortfall { job: job.id, hitch, tank, minute, liters })
    }
  }

  spills
}

// Whatever has been bottled between these floors came from one of these turns, with its tank's
// list.
spec fn traces_runs(turns: [Turn], after: Floor, before: Floor) -> Bool {
  every id: Int {
    if has_bottled(id, after.exits, before.exits) {
      any turn in turns {
        turn.booking.job.id == id and lists_its_tank(turn.booking.job, before.vessels, after.exits)
      }
    }
  }
}

// A run that lists its tank over either half of a stretch does so over all of it.
proof fn lists_join(first: Floor, middle: Floor, last: Floor) {
  require only_moves_milk(middle, first), keeps_exits(last.exits, middle.exits)
  claim every job: Job {
    if lists_its_tank(job, first.vessels, middle.exits)
        or lists_its_tank(job, middle.vessels, last.exits) {
      lists_its_tank(job, first.vessels, last.exits)
    }
  }
}

spec fn are_same_jobs(after: [Turn], before: [Turn]) -> Bool {
  after.size == before.size and every i, turn in before {
    after[i].booking == turn.booking and if turn.has_flowed { after[i].has_flowed }
  }
}

spec fn marks_runs(turns: [Turn], after: Floor, before: Floor) -> Bool {
  every id: Int {
    if has_bottled(id, after.exits, before.exits) {
      any turn in turns { turn.booking.job.id == id and turn.has_bottled() }
    }
  }
}

fn run_machines(edit floor: Floor, edit turns: List<Turn>, order: [Kind], minute: Time) {
  proved require every kind in order { kind is :pasteurizing | :bottling }
  claim identical(floor.received, old floor.received)
  claim only_moves_milk(floor, old floor) and are_same_jobs(turns, old turns)
  claim traces_runs(old turns, floor, old floor)
  claim marks_runs(turns, floor, old floor)

  for kind in order {
    invariant only_moves_milk(floor, old floor) and are_same_jobs(turns, old turns)

    for edit turn in turns {
      invariant traces_runs(old turns, floor, old floor)

      spec before = floor
      if turn.booking.job.kind() == kind and turn.owed > 0 { turn.run(edit floor, minute) }
      proof lists_join(old floor, before, floor)
    }
  }
}

fn Turn.run(edit self, edit floor: Floor, minute: Time) {
  proved require @booking.job.kind() is :pasteurizing | :bottling
  claim identical(floor.received, old floor.received)
  claim only_moves_milk(floor, old floor)
  claim @booking == old @booking and if old @has_flowed { @has_flowed }
  claim every job: Int {
    if has_bottled(job, floor.exits, old floor.exits) { @has_bottled() }
  }

  claim every job: Int {
    if has_bottled(job, floor.exits, old floor.exits) {
      job == @booking.job.id and lists_its_tank(@booking.job, old floor.vessels, floor.exits)
    }
  }

  // A tank that gains milk is this job's own, and gains the whole list of this job's silo.
  claim every i, vessel in old floor.vessels {
    if floor.vessels[i].milk.liters > vessel.milk.liters {
      @booking.job.work is :pasteurizing(_, silo, tank)
        and tank == vessel.id
        and any from in old floor.vessels {
          from.id == silo and floor.vessels[i].milk.lists_all_of(from.milk)
        }
    }
  }

  id = @booking.job.id
  source = floor.position(@booking.job.tanks()[0])
  drain = Outlet { job: id, fate: :lost(:flush) }
  unflushed = @booking.machine.flush - floor.liters_flushed(id)
  @owed -= floor.send_out(source, drain, min(@owed, unflushed), minute)
  liters = if @booking.job.work is :pasteurizing(_, _, tank) {
    floor.pasteurize(source, floor.position(tank), @owed, minute)
  } else {
    floor.send_out(source, Outlet { job: id, fate: :bottled }, @owed, minute)
  }

  @owed -= liters
  if liters > 0 { @has_flowed = true }
}

// A machine may have had its turn before some of this minute's milk came in, and would really have
// drawn a little of that too.
fn pass_on_traces(edit floor: Floor, turns: [Turn], minute: Time) {
  claim identical(floor.received, old floor.received)
  claim only_moves_milk(floor, old floor) and bottles_nothing(floor.exits, old floor.exits)
  claim every turn in turns {
    if turn.has_bottled() { lists_its_tank(turn.booking.job, floor.vessels, floor.exits) }
  }

  for turn in turns {
    if turn.has_flowed and turn.booking.job.work is :pasteurizing(_, silo, tank) {
      floor.pasteurize_traces(floor.position(silo), floor.position(tank), minute)
    }
  }

  for done, turn in turns {
    invariant every earlier in turns[..done] {
      if earlier.has_bottled() {
        lists_its_tank(earlier.booking.job, floor.vessels, floor.exits)
      }
    }

    spec before = floor
    if turn.has_flowed and turn.booking.job.work is :bottling(_, tank) {
      floor.bottle_traces(floor.position(tank), turn.booking.job.id)
    }

    proof lists_join(before, before, floor)
  }
}

fn Turn.shortfall(self, floor: Floor, minute: Time) -> Shortfall? {
  if @owed == 0 { return none }
  (hitch, tank) = match @booking.job.work {
    :pasteurizing(_, silo, _) if floor.vessels[floor.position(silo)].milk.liters == 0 =>
      (Hitch.dry, silo)
    :pasteurizing(_, _, target) => (Hitch.held_back, target)
    :bottling(_, source) => (Hitch.dry, source)
    else => return none
  }

  Shortfall { job: @booking.job.id, hitch, tank, minute, liters: @owed }
}
