// One laptop, an hour at a time.

import random
import ./health { Fate, Health }
import ./reports { Status }
import ./routine { Presence, Routine }
import ./scenario { DeviceRules, Habit, Scenario }
import ./updater { Order, Updater }

part laptop_hour

// All that a scenario tells every laptop to do.
pub data Settings {
  rules: DeviceRules,
  // Whether a healthy laptop says so at every check-in, and not just once.
  repeats_healthy: Bool = false,
  // The size of the rollback package, or none if a halt doesn't take the update back.
  package_mb: Int? = none,
}

pub fn Settings.new(scenario: Scenario) -> Settings {
  policy = scenario.policy
  Settings {
    rules: policy.devices,
    repeats_healthy: policy.team.healthy_for_hours > 0,
    package_mb: if policy.rolls_back { some(scenario.update.rollback_mb) } else { none },
  }
}

pub type Laptop {
  pub readonly updater: Updater,
  // Fetches and installs the rollback package. It's none until the laptop starts to roll back, and
  // is boxed because a large run's time depends on the size of a laptop.
  pub readonly rollback: Box<Updater>? = none,
  pub readonly health: Health,
  pub readonly presence: Presence = :asleep,
  pub readonly routine: Routine,
  // The user's answers to prompts. They have their own generator so that a policy that asks more
  // often doesn't change the routine.
  answers: random.Rng,
  pub readonly next_check_in_at: Int = 0,
  last_sent: Status = :silent,
  // Each status that it has reported, with the hour at which it did.
  pub readonly sent: ProofOnly<List<(Status, Int)>> = proof_only([]),
}
  // Once it has heard a halt, it never downloads or installs the update.
  claim every method {
    if old @updater.halt_heard_at is not none { @updater == old @updater }
  }
  claim every method { @health.fate == old @health.fate }
  // Only the team can find a laptop silent or lapsed.
  claim every sent in @sent { sent.0 != :silent and sent.0 != :lapsed }
  claim every method { (old @sent).is_prefix_of(@sent) }
  // Only a laptop that has installed, and has itself heard a halt, starts to roll back.
  claim if @rollback is some(rollback) {
    @updater.installed_at is not none
      and @updater.halt_heard_at is not none
      and carries_on(rollback.value)
  }
  // Once it has rolled back, it never fails. Once it's cut off, it gets no further with that.
  claim every method {
    if old @rollback?.installed_at is not none or (old @health).is_cut_off() {
      @rollback == old @rollback and @health.failed_at == old @health.failed_at
    }
  }

pub fn Laptop.new(
  take updater: Updater,
  fate: Fate,
  take routine: Routine,
  take answers: random.Rng,
) -> Laptop {
  Laptop { updater, health: Health.new(fate), routine, answers }
}

// Lives through one hour, apart from any download in an office. `order` is what it would be told
// if it checked in. Returns the status that it reports, if any. laptop_hour.stet spells out the
// claims.
pub fn Laptop.live(edit self, now: Int, order: Order, habit: Habit, settings: Settings) -> Status? {
  // Its day doesn't depend on its orders or the policy.
  claim (old @routine).after_hour(habit, now) is some((routine, presence))
    and identical(@routine, routine)
    and @presence == presence

  claim @checked_in_if_due(old self, now, settings.rules)
  claim @heard_halt_at_check_in(old self, now, order)
  claim @heard_offer_at_check_in(old self, now, order)
  claim result == @report_due(old self, now, settings)
  claim @remembers_report(old self, now, result)

  claim @fetched_update(old self, habit)
  claim @asked_to_install_if_due(old self, now, settings.rules)
  claim @counted_hour_of_use(old self)

  claim @started_rollback_if_halted(old self, settings)
  claim @fetched_package(old self, habit)
  claim @asked_to_roll_back_if_due(old self, now, settings)

  @presence = @routine.advance(habit, now)
  if not @presence.is_awake { return none }

  news = if @is_connected() and now >= @next_check_in_at {
    @check_in(now, order, settings)
  } else {
    none
  }

  if @updater.installed_at is not none {
    @ask_to_roll_back(now, habit, settings)
    if @rolled_back_at() is none { @health.use(now) }
  } else if @updater.is_prompt_due(now) {
    @updater.prompt(now, @answers.chance(habit.postpone_chance), settings.rules.postpone_hours)
  }

  // This comes last, since nothing is downloaded in the hour in which the fault cuts it off.
  if @presence == :home {
    @download(habit.home_mb_per_hour)
  } else if @presence == :traveling {
    @download(habit.trip_mb_per_hour)
  }

  news
}

// Whether it takes part in its office's download of the update this hour, to fetch or to share.
pub fn Laptop.is_update_peer(self) -> Bool {
  claim result == (@presence == :office and carries_on(@updater) and not @health.is_cut_off())

  @presence == :office
    and @is_connected()
    and @updater.offer_heard_at is not none
    and @updater.halt_heard_at is none
}

// The same for the rollback package, which it goes on sharing after it has rolled back.
pub fn Laptop.is_rollback_peer(self) -> Bool {
  claim result == (@presence == :office and @rollback is not none and not @health.is_cut_off())

  @presence == :office and @is_connected() and @rollback is not none
}

pub fn Laptop.rolled_back_at(self) -> Int? { @rollback?.installed_at }

pub fn Laptop.rollback_downloaded_mb(self) -> Int { @rollback?.downloaded_mb else 0 }

// It never wants both downloads, since it fetches the package only once it has installed.
pub fn Laptop.download(edit self, megabytes: Int) {
  if edit @rollback is some(rollback) {
    if not @health.is_cut_off() { _ = rollback.download(megabytes) }
  } else {
    _ = @updater.download(megabytes)
  }
}

// Starts the rollback once it has heard a halt, and asks for its restart if that's due.
fn Laptop.ask_to_roll_back(edit self, now: Int, habit: Habit, settings: Settings) {
  proved require @updater.installed_at is not none

  package_mb = settings.package_mb else return
  if @updater.halt_heard_at is none or @health.is_cut_off() { return }
  if @rollback is none {
    var started = Updater.new(package_mb, settings.rules.max_rollback_postponements)
    started.hear(:update, now)
    @rollback = Box.of(started)
  }

  if edit @rollback is some(rollback) and rollback.is_prompt_due(now) {
    rollback.prompt(now, @answers.chance(habit.postpone_chance), settings.rules.postpone_hours)
  }
}

fn Laptop.is_connected(self) -> Bool { @presence.is_online and not @health.is_cut_off() }

fn Laptop.check_in(edit self, now: Int, order: Order, settings: Settings) -> Status? {
  @next_check_in_at = now + settings.rules.check_in_hours
  @updater.hear(order, now)
  if @updater.installed_at is none { return none }

  status: Status = if @rolled_back_at() is none {
    @health.status(settings.rules.soak_hours)
  } else {
    :rolled_back
  }

  if status == @last_sent and not (settings.repeats_healthy and status == :healthy) { return none }
  @last_sent = status
  @sent = proof_only(@sent + [(status, now)])
  status
}
