// One laptop, an hour at a time.

import random
import ./health { Fate, Health }
import ./reports { Status }
import ./routine { Presence, Routine }
import ./scenario { DeviceRules, Habit }
import ./updater { Order, Updater }

pub type Laptop {
  pub readonly updater: Updater,
  pub readonly health: Health,
  pub readonly presence: Presence = :asleep,
  routine: Routine,
  // The user's answers to prompts. They have their own generator so that a policy that asks more
  // often doesn't change the routine.
  answers: random.Rng,
  next_check_in_at: Int = 0,
  last_sent: Status = :silent,
}

pub fn Laptop.new(
  take updater: Updater,
  fate: Fate,
  take routine: Routine,
  take answers: random.Rng,
) -> Laptop {
  Laptop { updater, health: Health.new(fate), routine, answers }
}

// Lives through one hour, apart from any download in an office. `order` is what it would be told
// if it checked in. Returns the status that it reports, if it checks in with something new.
pub fn Laptop.live(edit self, now: Int, order: Order, habit: Habit, rules: DeviceRules) -> Status? {
  // It hears a halt, or sends a report, only when it's connected and due to check in.
  claim if @updater.halt_heard_at != old @updater.halt_heard_at or result is not none {
    @presence.is_online and now >= old @next_check_in_at and not (old @health).is_cut_off()
  }

  // If it's connected and due, it doesn't miss a halt.
  claim if @presence.is_online and now >= old @next_check_in_at and not (old @health).is_cut_off() {
    order != :halt or @updater.halt_heard_at is not none
  }

  @presence = @routine.advance(habit, now)
  if not @presence.is_awake { return none }

  news = if @is_connected() and now >= @next_check_in_at {
    @check_in(now, order, rules)
  } else {
    none
  }

  if @updater.installed_at is not none {
    @health.use(now)
  } else if @updater.is_prompt_due(now) {
    @updater.prompt(now, @answers.chance(habit.postpone_chance), rules.postpone_hours)
  } else if @presence == :home {
    @download(habit.home_mb_per_hour)
  } else if @presence == :traveling {
    @download(habit.trip_mb_per_hour)
  }

  news
}

// Whether it takes part in its office's downloads this hour, to fetch or to share.
pub fn Laptop.is_office_peer(self) -> Bool {
  @presence == :office
    and @is_connected()
    and @updater.offer_heard_at is not none
    and @updater.halt_heard_at is none
}

pub fn Laptop.download(edit self, megabytes: Int) { _ = @updater.download(megabytes) }

fn Laptop.is_connected(self) -> Bool { @presence.is_online and not @health.is_cut_off() }

fn Laptop.check_in(edit self, now: Int, order: Order, rules: DeviceRules) -> Status? {
  @next_check_in_at = now + rules.check_in_hours
  @updater.hear(order, now)
  if @updater.installed_at is none { return none }

  status = @health.status(rules.soak_hours)
  if status == @last_sent { return none }
  @last_sent = status
  status
}
