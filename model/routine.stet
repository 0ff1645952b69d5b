// Where a laptop is in each hour. A routine knows nothing of the update or the policy, so every
// policy is tried against the same days.

import random
import ./scenario { Habit }

pub table Presence | is_awake: Bool | is_online: Bool {
  asleep           | false          | false
  offline          | true           | false
  traveling        | true           | true
  home             | true           | true
  office           | true           | true
}

type Day = in_office | at_home | on_trip | on_leave

pub type Routine { rng: random.Rng, utc_offset: Int, today: Day }

// Some people are already away when the rollout begins, in the share that their habit settles to.
pub fn Routine.new(habit: Habit, utc_offset: Int, take rng: random.Rng) -> Routine {
  trips = habit.trips
  leave = habit.leave
  trip_weight = trips.daily_chance * F64(trips.mean_days)
  leave_weight = (1.0 - trips.daily_chance) * leave.daily_chance * F64(leave.mean_days)
  drawn = rng.float() * (trip_weight + leave_weight + 1.0)
  today: Day = if drawn < trip_weight {
    :on_trip
  } else if drawn < trip_weight + leave_weight {
    :on_leave
  } else {
    ordinary_day(habit, edit rng)
  }

  Routine { rng, utc_offset, today }
}

// Call this once for each hour, in order.
pub fn Routine.advance(edit self, habit: Habit, now: Int) -> Presence {
  since_first_shift = now + @utc_offset - habit.start_hour
  hour_of_shift = since_first_shift.floor_mod(24)
  if hour_of_shift == 0 { @today = day_after(@today, habit, edit @rng) }

  is_workday = habit.workdays[since_first_shift.floor_div(24).floor_mod(7)]
  if not is_workday or hour_of_shift >= habit.hours_per_day { return :asleep }
  if @rng.chance(habit.nap_chance) { return :asleep }

  match @today {
    :in_office => :office
    :at_home => :home
    :on_trip => if @rng.chance(habit.offline_chance) { :offline } else { :traveling }
    :on_leave => :asleep
  }
}

// `advance` in a form that claims can call. To a proof, it's none if that doesn't return.
pub fn Routine.after_hour(self, habit: Habit, now: Int) -> (Routine, Presence)? {
  var next = copy self
  presence = next.advance(habit, now)
  (next, presence)
}

fn day_after(day: Day, habit: Habit, edit rng: random.Rng) -> Day {
  match day {
    :on_trip => if rng.below(habit.trips.mean_days) != 0 { return :on_trip }
    :on_leave => if rng.below(habit.leave.mean_days) != 0 { return :on_leave }
    :in_office | :at_home => {
      if rng.chance(habit.trips.daily_chance) { return :on_trip }
      if rng.chance(habit.leave.daily_chance) { return :on_leave }
    }
  }

  ordinary_day(habit, edit rng)
}

fn ordinary_day(habit: Habit, edit rng: random.Rng) -> Day {
  if rng.chance(habit.home_chance) { :at_home } else { :in_office }
}
