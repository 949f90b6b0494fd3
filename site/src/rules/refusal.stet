// Why a plan, or a change to one, is refused.

pub type Refusal =
  | raw_into_pasteurized
  | bottling_raw
  | not_a_silo
  | no_such_tank
  | no_such_machine
  | wrong_machine
  | past_last_midnight
  | over_a_day
  | too_many_days
  | only_day
  | runs_into_last_day(Text)
  | under_way
  | machine_under_way(Text)
  | tank_has_milk
  | too_small_for_milk(Text)
  | impossible_carry
  | measured_before_closing
  | measured_over_capacity(Text)
  | measured_during_wash(Text)
  | kept_too_long
  | not_yet_milked
  | overfull
  | repeated_id
  | shared_tank_name(Text)
  | shared_machine_name(Text)

pub fn Refusal.message(self) -> Text {
  match self {
    :raw_into_pasteurized => "Raw milk never enters a pasteurized tank."
    :bottling_raw => "A filler can't take raw milk. Choose a pasteurized tank."
    :not_a_silo => "A pasteurizer draws from a silo, and fills a pasteurized tank."
    :no_such_tank => "A job still uses that tank."
    :no_such_machine => "A job still uses that machine."
    :wrong_machine => "That machine can't do this kind of job."
    :past_last_midnight => "That would run a job past midnight."
    :over_a_day => "A job can't last over 24 hours."
    :too_many_days => "A plan has at most seven days."
    :only_day => "That's the plan's only day."
    :runs_into_last_day(name) => "The last day can't be removed, since “{name}” runs into it."
    :under_way => "That job began on a closed day, so it can't be changed."
    :machine_under_way(name) =>
      "“{name}” is running a job from a closed day, so its rate and flush can't be changed."
    :tank_has_milk => "A tank with carried milk can't be removed."
    :too_small_for_milk(name) => "“{name}” would be too small for its carried milk."
    :impossible_carry | :measured_before_closing =>
      "That doesn't fit what the closed days carried over."
    :measured_over_capacity(name) => "“{name}” can't be measured at more than its capacity."
    :measured_during_wash(name) =>
      "“{name}” is being washed at midnight, so it can only be measured at 0 L."
    :kept_too_long => "That would make its milk over 240 hours old on arrival."
    :not_yet_milked => "A tanker can't arrive before its milking."
    :overfull => "A tank can't begin the day with more than it holds."
    :repeated_id => "Two things in this plan have the same id."
    :shared_tank_name(name) => "Two tanks are called “{name}”."
    :shared_machine_name(name) => "Two machines are called “{name}”."
  }
}
