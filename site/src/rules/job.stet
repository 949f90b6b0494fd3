// The things that a scheduler places along the days.
import json { Json }
import ./calendar { DayNumber, Minute, Time, day_minutes, day_of, end_of, highest_day, start_of }
import ./milk { Origin, Source }
import ./plant { Hours, Kind, Liters, Machine, Name, Tank, max_hours, max_liters }
import ./spans { Span }

pub type Volume = Int where 1 <= it <= max_liters, "Enter from 1 to 1,000,000 liters."
pub type WashMinutes = Int where 1 <= it <= day_minutes, "Enter from 1 to 1,440 minutes."

// Minutes since day 1 began, so an earlier day's are negative.
pub type MilkingTime = Int where -60 * max_hours <= it <= highest_day * day_minutes

// A wash that `drains` first sends whatever is left in the tank down the drain.
pub type Work =
  | delivery(liters: Volume, silo: Int, milked_at: MilkingTime)
  | pasteurizing(liters: Volume, silo: Int, tank: Int)
  | bottling(liters: Volume, tank: Int)
  | wash(minutes: WashMinutes, tank: Int, drains: Bool)

pub data Job { key id: Int, name: Name, machine: Int, start: Time, work: Work }

pub Job is Json {
  version = 2
  fn upgrade(take old: JobV1) -> Job {
    work: Work = match old.work {
      :delivery(liters, silo, age) => :delivery(liters, silo, old.start - 60 * age)
      :pasteurizing(liters, silo, tank) => :pasteurizing(liters, silo, tank)
      :bottling(liters, tank) => :bottling(liters, tank)
      :wash(minutes, tank, drains) => :wash(minutes, tank, drains)
    }

    Job { id: old.id, name: old.name, machine: old.machine, start: old.start, work }
  }
}

// Earlier plans gave a delivery its age on arrival.
data JobV1 { key id: Int, name: Name, machine: Int, start: Minute, work: WorkV1 }

type WorkV1 =
  | delivery(liters: Volume, silo: Int, age: Hours)
  | pasteurizing(liters: Volume, silo: Int, tank: Int)
  | bottling(liters: Volume, tank: Int)
  | wash(minutes: WashMinutes, tank: Int, drains: Bool)

pub JobV1 is Json

pub fn Job.kind(self) -> Kind {
  match @work {
    :delivery(_, _, _) => :delivery
    :pasteurizing(_, _, _) => :pasteurizing
    :bottling(_, _) => :bottling
    :wash(_, _, _) => :wash
  }
}

// Returns the day that it starts on.
pub fn Job.day(self) -> DayNumber { day_of(@start) }

pub fn Job.liters(self) -> Liters {
  match @work {
    :delivery(liters, _, _) | :pasteurizing(liters, _, _) | :bottling(liters, _) => liters
    :wash(_, _, _) => 0
  }
}

pub fn Job.liters_brought(self) -> Int {
  if @kind() == :delivery { @liters() } else { 0 }
}

pub fn Job.milked_at(self) -> Int? {
  if @work is :delivery(_, _, milked_at) { milked_at } else { none }
}

// Whether a job that was moved has the milk that it had. A tanker can't come before its milking, so
// putting it there is the one move that changes the milking time, and only to make it earlier.
pub spec fn Job.keeps_milking_of(self, was: Job) -> Bool {
  match was.milked_at() {
    some(then) => @milked_at() is some(now) and now == if @start < then { @start } else { then }
    none => @milked_at() is none
  }
}

pub spec fn brought_from(jobs: [Job], source: Source) -> Int { jobs.sum(job => job.share(source)) }

pub spec fn Job.share(self, source: Source) -> Int {
  if source == :delivery(@id) { @liters_brought() } else { 0 }
}

pub spec fn Job.brings(self, origin: Origin) -> Bool {
  origin.source == :delivery(@id) and @milked_at() == origin.milked_at
}

// Returns the ids of the tanks that it uses, in the order that milk passes through them.
pub fn Job.tanks(self) -> List<Int> {
  match @work {
    :pasteurizing(_, silo, tank) => [silo, tank]
    :delivery(_, tank, _) | :bottling(_, tank) | :wash(_, tank, _) => [tank]
  }
}

pub fn Job.with_start(self, start: Time) -> Job {
  claim result.start == start and result.keeps_milking_of(self)

  :delivery(liters, silo, milked_at) = @work else return Job { ..self, start }
  Job { ..self, start, work: :delivery(liters, silo, min(milked_at, start)) }
}

// A tanker's copy has milk of its own, which is just as old on arrival.
pub fn Job.copied_to_next_day(self, id: Int) -> Job {
  var copied = Job { ..self, id, start: @start + day_minutes }
  if @work is :delivery(liters, silo, milked_at) {
    copied.work = :delivery(liters, silo, milked_at + day_minutes)
  }

  copied
}

// A pasteurizing run swaps whichever of its two tanks has the same grade. This doesn't ask whether
// the tank suits the job, which is for the plan to decide.
pub fn Job.with_tank(self, chosen: Tank) -> Job {
  work: Work = match @work {
    :delivery(liters, _, milked_at) => :delivery(liters, chosen.id, milked_at)
    :pasteurizing(liters, _, tank) if chosen.grade == :raw => :pasteurizing(liters, chosen.id, tank)
    :pasteurizing(liters, silo, _) => :pasteurizing(liters, silo, chosen.id)
    :bottling(liters, _) => :bottling(liters, chosen.id)
    :wash(minutes, _, drains) => :wash(minutes, chosen.id, drains)
  }

  Job { ..self, work }
}

// A wash's size is its minutes, and any other job's is its liters.
pub fn Job.with_size(self, size: Volume) -> Job {
  work: Work = match @work {
    :delivery(_, silo, milked_at) => :delivery(size, silo, milked_at)
    :pasteurizing(_, silo, tank) => :pasteurizing(size, silo, tank)
    :bottling(_, tank) => :bottling(size, tank)
    :wash(_, tank, drains) => :wash(size, tank, drains)
  }

  Job { ..self, work }
}

// What a job goes by. It has a machine's name if another job that starts that day shares its own.
pub data Label { job: Int, name: Name, start: Time, machine: Name? = none }

pub fn Label.day(self) -> DayNumber { day_of(@start) }

// A job with its machine, whose rate sets how long it takes.
pub data Booking { job: Job, machine: Machine }

pub fn Job.minutes_on(self, machine: Machine) -> Int {
  if @work is :wash(minutes, _, _) { minutes } else { machine.minutes_for(@liters()) }
}

pub fn Booking.minutes(self) -> Int { @job.minutes_on(@machine) }

pub fn Booking.end(self) -> Int { @job.start + @minutes() }

pub fn Booking.span(self) -> Span { Span { from: @job.start, to: @end() } }

pub fn Booking.is_running(self, minute: Int) -> Bool { @job.start <= minute < @end() }

pub fn Booking.is_on(self, day: DayNumber) -> Bool {
  @job.start < end_of(day) and @end() > start_of(day)
}

pub fn Booking.lies_within(self, day: DayNumber) -> Bool {
  @job.start >= start_of(day) and @end() <= end_of(day)
}

pub fn Booking.runs_into(self, day: DayNumber) -> Bool { @job.start < start_of(day) < @end() }

pub fn Booking.is_all_flush(self) -> Bool {
  @job.kind() is :pasteurizing | :bottling and @job.liters() <= @machine.flush
}

// Returns the liters that it should have moved before this minute begins.
pub fn Booking.due_by(self, minute: Time) -> Int {
  claim if minute <= @job.start { result == 0 }
  claim if minute >= @end() { result == @job.liters() }

  min(max(minute - @job.start, 0) * @machine.rate / 60, @job.liters())
}

pub fn Booking.due_in(self, minute: Time) -> Int { @due_by(minute + 1) - @due_by(minute) }

pub fn Booking.brought_on(self, day: DayNumber) -> Int {
  if @job.kind() == :delivery { @due_by(end_of(day)) - @due_by(start_of(day)) } else { 0 }
}

pub spec fn delivered_on(bookings: [Booking], source: Source, day: DayNumber) -> Int {
  bookings.sum(booking => if source == :delivery(booking.job.id) {
    booking.brought_on(day)
  } else {
    0
  })
}

pub fn running_on(bookings: [Booking], day: DayNumber) -> List<Booking> {
  bookings.filter(booking => booking.is_on(day))
}
