// The checks that each part of a plan has to pass. Each returns none if it has no objection.
import ./calendar { DayNumber, day_minutes, end_of, start_of }
import ./carry { Carry }
import ./ids { are_distinct }
import ./job { Job }
import ./plant { Grade, Plant, Tank, max_hours }
import ./refusal { Refusal }

pub fn plant_refusal(plant: Plant) -> Refusal? {
  if plant.tanks.any(tank => tank.opening_liters() > tank.capacity) { return :overfull }
  if not are_distinct(plant.tanks.map(tank => tank.id)) { return :repeated_id }
  if not are_distinct(plant.machines.map(machine => machine.id)) { return :repeated_id }
  none
}

pub fn carry_refusal(plant: Plant, jobs: [Job], first_day: DayNumber, carry: Carry) -> Refusal? {
  if first_day == 1 {
    return if carry == Carry {} { none } else { :impossible_carry }
  }

  if plant.tanks.any(tank => tank.stock is not none) { return :impossible_carry }
  for left in carry.tanks {
    tank = plant.tank(left.tank) else return :tank_has_milk
    if left.milk.liters > tank.capacity { return :too_small_for_milk(tank.name) }
    if not left.suits(tank.grade) { return :impossible_carry }
  }

  if carry.is_possible(plant, jobs, start_of(first_day)) { none } else { :impossible_carry }
}

pub fn reading_refusal(tank: Tank, first_day: DayNumber, carry: Carry) -> Refusal? {
  liters = tank.reading else return none
  if first_day == 1 { return :measured_before_closing }
  if liters > tank.capacity { return :measured_over_capacity(tank.name) }
  is_washing = carry.in_tank(tank.id) is some(left) and left.wash_minutes_left > 0
  if is_washing and liters > 0 { :measured_during_wash(tank.name) } else { none }
}

pub fn job_refusal(plant: Plant, first_day: DayNumber, last_day: DayNumber, job: Job) -> Refusal? {
  machine = plant.machine(job.machine) else return :no_such_machine
  if machine.kind != job.kind() { return :wrong_machine }
  if job.start + job.minutes_on(machine) > end_of(last_day) { return :past_last_midnight }
  if job.minutes_on(machine) > day_minutes { return :over_a_day }
  if job.start + job.minutes_on(machine) <= start_of(first_day) { return :under_way }
  if job.tanks().any(tank => grade_of(plant, tank) is none) { return :no_such_tank }
  match job.work {
    :delivery(_, silo, _) if grade_of(plant, silo) != :raw => :raw_into_pasteurized
    :delivery(_, _, milked_at) if milked_at > job.start => :not_yet_milked
    :delivery(_, _, milked_at) if job.start - milked_at > 60 * max_hours => :kept_too_long
    :pasteurizing(_, silo, _) if grade_of(plant, silo) != :raw => :not_a_silo
    :pasteurizing(_, _, tank) if grade_of(plant, tank) != :pasteurized => :not_a_silo
    :bottling(_, tank) if grade_of(plant, tank) != :pasteurized => :bottling_raw
    else => none
  }
}

fn grade_of(plant: Plant, tank: Int) -> Grade? { plant.tank(tank)?.grade }
