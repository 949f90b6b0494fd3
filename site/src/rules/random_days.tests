// Crowded, careless days, checked against a plain model that knows only levels and ages.
import ./day { Day }
import ./fixtures { bottling, buffer, delivery, north, pasteurizing, plan_of, south, wash }
import ./job { Job }
import ./plant { Kind }

// Jobs start within three hours of each other, so that most of them overlap.
type Step = Int where 0 <= it <= 18
data Sketch { kind: Kind, start: Step, size: Step, choice: Step }

fn Sketch.job(self) -> Job {
  (start, liters) = (@start * 10, 70 + @size * 450)
  silo = if @choice % 2 == 0 { north } else { south }
  match @kind {
    :delivery => delivery(start, liters, silo: silo, age: @choice * 2)
    :pasteurizing => pasteurizing(start, liters, silo: silo)
    :bottling => bottling(start, liters)
    :wash => wash(start, [north, south, buffer][@choice % 3], drains: @size % 2 == 1)
  }
}

// The arrays are indexed by a tank's id.
data Model {
  levels: [Int; 4] = [0, 6000, 0, 0],
  aging_since: [Int?; 4] = [none, -1200, none, none],
  shut_until: [Int; 4] = [0, 0, 0, 0],
  lost: Int = 0,
}

fn Model.pour(edit self, tank: Int, liters: Int, since: Int, now: Int) -> Int {
  if now < @shut_until[tank] { return 0 }
  poured = min(liters, [0, 10_000, 20_000, 5000][tank] - @levels[tank])
  @levels[tank] += poured
  if poured > 0 {
    @aging_since[tank] = min(since, @aging_since[tank] else since)
  }

  poured
}

// Returns how much of `owed` the job has done.
fn Model.work(edit self, job: Job, owed: Int, now: Int) -> Int {
  match job.work {
    :delivery(_, silo, age) => {
      poured = @pour(silo, owed, job.start - 60 * age, now)
      @lost += owed - poured
      owed
    }
    :pasteurizing(_, silo, tank) => {
      moved = @pour(tank, min(owed, @levels[silo]), now, now)
      @levels[silo] -= moved
      moved
    }
    :bottling(_, tank) => {
      moved = min(owed, @levels[tank])
      @levels[tank] -= moved
      moved
    }
    :wash(minutes, tank, drains) => {
      if now == job.start and (drains or @levels[tank] == 0) {
        @lost += replace(edit @levels[tank], 0)
        (@aging_since[tank], @shut_until[tank]) = (none, now + minutes)
      }

      0
    }
  }
}

fn owed_in(job: Job, now: Int) -> Int {
  rate = [200, 100, 50, 0][Int(job.kind())]
  if now < job.start { 0 } else { (job.liters() - rate * (now - job.start)).clamp(0, rate) }
}

test "levels, ages and totals match the model at every minute" (sketches: [Sketch; 10]) {
  set_time_limit(120s)
  jobs = sketches.map(sketch => sketch.job()).sorted_by(job => job.start)
  day = Day(plan_of(jobs))
  var model = Model {}, done = List.filled(jobs.size, 0)
  for now in 0..360 {
    var owed = jobs.map(job => owed_in(job, now))
    for kind in [Kind.wash, :bottling, :pasteurizing, :delivery, :pasteurizing, :bottling] {
      for i, job in jobs {
        moved = if job.kind() == kind { model.work(job, owed[i], now) } else { 0 }
        owed[i] -= moved
        done[i] += moved
      }
    }

    for vessel in day.tanks_at[now + 1] {
      expect vessel.milk.liters == model.levels[vessel.id]
      expect vessel.age(now) == model.aging_since[vessel.id].map(since => now - since)
    }
  }

  var bottled = 0, flushed = 0
  for i, job in jobs {
    if job.kind() != :bottling { continue }
    bottled += max(done[i] - 100, 0)
    flushed += min(done[i], 100)
  }

  expect day.balance().bottled == bottled and day.balance().lost == model.lost + flushed
}
