// One laptop, an hour at a time.

import random
import ./health { Fate, Health }
import ./reports { Status }
import ./routine { Presence, Routine }
import ./scenario { DeviceRules, Habit, Scenario }
import ./updater { Order, Updater }

// All that a scenario tells every laptop to do.
pub data Settings {
  rules: DeviceRules,
  // Whether a healthy laptop says so at every check-in, and not just once.
  repeats_healthy: Bool = false,
  // The size of the rollback package, or none if a halt doesn't take the update back.
  package_mb: Int? = none,
}

pub fn Settings.new(scenario: Scenario) -> Settings {
  policy = scenario.policy
  Settings {
    rules: policy.devices,
    repeats_healthy: policy.team.healthy_for_hours > 0,
    package_mb: if policy.rolls_back { some(scenario.update.rollback_mb) } else { none },
  }
}

pub type Laptop {
  pub readonly updater: Updater,
  // Fetches and installs the rollback package. It's none until the laptop starts to roll back, and
  // is boxed because a large run's time depends on the size of a laptop.
  pub readonly rollback: Box<Updater>? = none,
  pub readonly health: Health,
  pub readonly presence: Presence = :asleep,
  pub readonly routine: Routine,
  // The user's answers to prompts. They have their own generator so that a policy that asks more
  // often doesn't change the routine.
  answers: random.Rng,
  pub readonly next_check_in_at: Int = 0,
  last_sent: Status = :silent,
  // Each status that it has reported, with the hour at which it did.
  pub readonly sent: ProofOnly<List<(Status, Int)>> = proof_only([]),
}
  // Once it has heard a halt, it never downloads or installs the update.
  claim every method {
    if old @updater.halt_heard_at is not none { @updater == old @updater }
  }
  claim every method { @health.fate == old @health.fate }
  // Only the team can find a laptop silent or lapsed.
  claim every sent in @sent { sent.0 != :silent and sent.0 != :lapsed }
  claim every method { (old @sent).is_prefix_of(@sent) }
  // Only a laptop that has installed, and has itself heard a halt, starts to roll back.
  claim if @rollback is some(rollback) {
    @updater.installed_at is not none
      and @updater.halt_heard_at is not none
      and carries_on(rollback.value)
  }
  // Once it has rolled back, it never fails. Once it's cut off, it gets no further with that.
  claim every method {
    if old @rollback?.installed_at is not none or (old @health).is_cut_off() {
      @rollback == old @rollback and @health.failed_at == old @health.failed_at
    }
  }

pub fn Laptop.new(
  take updater: Updater,
  fate: Fate,
  take routine: Routine,
  take answers: random.Rng,
) -> Laptop {
  Laptop { updater, health: Health.new(fate), routine, answers }
}

// Lives through one hour, apart from any download in an office. `order` is what it would be told
// if it checked in. Returns the status that it reports, if any.
pub fn Laptop.live(edit self, now: Int, order: Order, habit: Habit, settings: Settings) -> Status? {
  spec was = old @updater
  spec is_due = now >= old @next_check_in_at and not (old @health).is_cut_off()

  // Its day doesn't depend on its orders or the policy.
  claim (old @routine).after_hour(habit, now) is some((routine, presence))
    and identical(@routine, routine)
    and @presence == presence

  // It hears a halt, or sends a report, only when it's connected and due to check in.
  claim if @updater.halt_heard_at != old @updater.halt_heard_at or result is not none {
    is_due and @presence.is_online
  }

  // If it's connected and due, it doesn't miss a halt.
  claim if is_due and @presence.is_online { order != :halt or @updater.halt_heard_at is not none }

  // It hears an offer at its first check-in after there is one, and in no other way.
  claim @updater.offer_heard_at
    == if is_due and @presence.is_online and order == :update and was.halt_heard_at is none {
      some(was.offer_heard_at else now)
    } else {
      was.offer_heard_at
    }

  claim @next_check_in_at
    == if is_due and @presence.is_online {
      now + settings.rules.check_in_hours
    } else {
      old @next_check_in_at
    }

  // Once it has installed, each check-in reports any change, whether or not there's been a halt.
  // Only good news is ever repeated.
  spec status = if (old self).rolled_back_at() is not none {
    Status.rolled_back
  } else {
    (old @health).status(settings.rules.soak_hours)
  }

  claim result
    == if is_due
        and @presence.is_online
        and was.installed_at is not none
        and (status != old @last_sent or (settings.repeats_healthy and status == :healthy)) {
          some(status)
        } else {
          none
        }

  claim @last_sent == (result else old @last_sent)
  claim @sent == if result is some(news) { old @sent + [(news, now)] } else { old @sent }

  // Until it hears a halt, it downloads all that its connection allows, and no more.
  claim @updater.downloaded_mb
    == if carries_on(@updater) and was.downloaded_mb < was.size_mb {
      min(was.size_mb, was.downloaded_mb + own_speed(@presence, habit))
    } else {
      was.downloaded_mb
    }

  // It asks for a restart in any waking hour in which one is due, even offline.
  claim if @presence.is_awake
      and carries_on(@updater)
      and was.downloaded_mb == was.size_mb
      and was.installed_at is none
      and now >= was.next_prompt_at {
    @updater.installed_at == now or @updater.postponements == was.postponements + 1
  } else {
    @updater.installed_at == was.installed_at and @updater.postponements == was.postponements
  }

  // Only a postponement puts a restart off, and for just as long as the rules say.
  claim @updater.next_prompt_at
    == if @updater.postponements > was.postponements {
      now + settings.rules.postpone_hours
    } else {
      was.next_prompt_at
    }

  // It starts to roll back in the hour in which it hears the halt, if it has installed.
  spec can_roll_back = settings.package_mb is not none
    and was.installed_at is not none
    and not (old @health).is_cut_off()
  claim (@rollback is not none)
    == (old @rollback is not none
      or (can_roll_back and @presence.is_awake and @updater.halt_heard_at is not none))

  // It downloads all of the package that its connection allows, but none from the hour in which
  // it's cut off.
  spec held_mb = old @rollback?.downloaded_mb else 0
  claim if @rollback is some(rollback) {
    speed = if @health.is_cut_off() { 0 } else { own_speed(@presence, habit) }
    rollback.downloaded_mb == min(rollback.size_mb, held_mb + speed)
  }

  // It asks to roll back whenever that's due, even offline, and only a postponement puts that off.
  spec postponed = old @rollback?.postponements else 0
  spec due_at = old @rollback?.next_prompt_at else 0
  spec rolled_back_at = old @rollback?.installed_at
  claim if @rollback is some(rollback) {
    (if can_roll_back
        and @presence.is_awake
        and held_mb == rollback.size_mb
        and rolled_back_at is none
        and now >= due_at {
      rollback.installed_at == now or rollback.postponements == postponed + 1
    } else {
      rollback.installed_at == rolled_back_at and rollback.postponements == postponed
    })
      and rollback.next_prompt_at
        == if rollback.postponements > postponed {
          now + settings.rules.postpone_hours
        } else {
          due_at
        }
  }

  // Each waking hour after it has installed counts toward the soak and the fault, even offline, up
  // to but not including the one in which it rolls back.
  claim @health.hours_used
    == old @health.hours_used
      + if @presence.is_awake and was.installed_at is not none and @rolled_back_at() is none {
        1
      } else {
        0
      }

  @presence = @routine.advance(habit, now)
  if not @presence.is_awake { return none }

  news = if @is_connected() and now >= @next_check_in_at {
    @check_in(now, order, settings)
  } else {
    none
  }

  if @updater.installed_at is not none {
    @ask_to_roll_back(now, habit, settings)
    if @rolled_back_at() is none { @health.use(now) }
  } else if @updater.is_prompt_due(now) {
    @updater.prompt(now, @answers.chance(habit.postpone_chance), settings.rules.postpone_hours)
  }

  // This comes last, since nothing is downloaded in the hour in which the fault cuts it off.
  if @presence == :home {
    @download(habit.home_mb_per_hour)
  } else if @presence == :traveling {
    @download(habit.trip_mb_per_hour)
  }

  news
}

spec fn carries_on(updater: Updater) -> Bool {
  updater.offer_heard_at is not none and updater.halt_heard_at is none
}

// What it can download in an hour, without an office's help.
spec fn own_speed(presence: Presence, habit: Habit) -> Int {
  match presence {
    :home => habit.home_mb_per_hour
    :traveling => habit.trip_mb_per_hour
    :asleep | :offline | :office => 0
  }
}

// Whether it takes part in its office's download of the update this hour, to fetch or to share.
pub fn Laptop.is_update_peer(self) -> Bool {
  claim result == (@presence == :office and carries_on(@updater) and not @health.is_cut_off())

  @presence == :office
    and @is_connected()
    and @updater.offer_heard_at is not none
    and @updater.halt_heard_at is none
}

// The same for the rollback package, which it goes on sharing after it has rolled back.
pub fn Laptop.is_rollback_peer(self) -> Bool {
  claim result == (@presence == :office and @rollback is not none and not @health.is_cut_off())

  @presence == :office and @is_connected() and @rollback is not none
}

pub fn Laptop.rolled_back_at(self) -> Int? { @rollback?.installed_at }

pub fn Laptop.rollback_downloaded_mb(self) -> Int { @rollback?.downloaded_mb else 0 }

// It never wants both downloads, since it fetches the package only once it has installed.
pub fn Laptop.download(edit self, megabytes: Int) {
  if edit @rollback is some(rollback) {
    if not @health.is_cut_off() { _ = rollback.download(megabytes) }
  } else {
    _ = @updater.download(megabytes)
  }
}

// Starts the rollback once it has heard a halt, and asks for its restart if that's due.
fn Laptop.ask_to_roll_back(edit self, now: Int, habit: Habit, settings: Settings) {
  proved require @updater.installed_at is not none

  package_mb = settings.package_mb else return
  if @updater.halt_heard_at is none or @health.is_cut_off() { return }
  if @rollback is none {
    var started = Updater.new(package_mb, settings.rules.max_rollback_postponements)
    started.hear(:update, now)
    @rollback = Box.of(started)
  }

  if edit @rollback is some(rollback) and rollback.is_prompt_due(now) {
    rollback.prompt(now, @answers.chance(habit.postpone_chance), settings.rules.postpone_hours)
  }
}

fn Laptop.is_connected(self) -> Bool { @presence.is_online and not @health.is_cut_off() }

fn Laptop.check_in(edit self, now: Int, order: Order, settings: Settings) -> Status? {
  @next_check_in_at = now + settings.rules.check_in_hours
  @updater.hear(order, now)
  if @updater.installed_at is none { return none }

  status: Status = if @rolled_back_at() is none {
    @health.status(settings.rules.soak_hours)
  } else {
    :rolled_back
  }

  if status == @last_sent and not (settings.repeats_healthy and status == :healthy) { return none }
  @last_sent = status
  @sent = proof_only(@sent + [(status, now)])
  status
}
