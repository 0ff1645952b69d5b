// What `Laptop.live` claims of one hour. `was` is the laptop before that hour, and `self` is the
// laptop after it. Only claims use this.

part of laptop

// Checking in.

spec fn Laptop.could_check_in(self, was: Laptop, now: Int) -> Bool {
  now >= was.next_check_in_at and not was.health.is_cut_off() and @presence.is_online
}

spec fn Laptop.checked_in_if_due(self, was: Laptop, now: Int, rules: DeviceRules) -> Bool {
  @next_check_in_at
    == if @could_check_in(was, now) { now + rules.check_in_hours } else { was.next_check_in_at }
}

// It hears a halt only at a check-in, and doesn't miss one there.
spec fn Laptop.heard_halt_at_check_in(self, was: Laptop, now: Int, order: Order) -> Bool {
  if @could_check_in(was, now) {
    order != :halt or @updater.halt_heard_at is not none
  } else {
    @updater.halt_heard_at == was.updater.halt_heard_at
  }
}

// It hears an offer at its first check-in after there is one, and in no other way.
spec fn Laptop.heard_offer_at_check_in(self, was: Laptop, now: Int, order: Order) -> Bool {
  is_offered = @could_check_in(was, now) and order == :update and was.updater.halt_heard_at is none
  heard_at = was.updater.offer_heard_at
  @updater.offer_heard_at == if is_offered { some(heard_at else now) } else { heard_at }
}

// Once it has installed, each check-in reports any change, whether or not there's been a halt.
// Only good news is ever repeated.
spec fn Laptop.report_due(self, was: Laptop, now: Int, settings: Settings) -> Status? {
  if not @could_check_in(was, now) or was.updater.installed_at is none { return none }

  status = if was.rolled_back_at() is not none {
    Status.rolled_back
  } else {
    was.health.status(settings.rules.soak_hours)
  }

  is_repeated = settings.repeats_healthy and status == :healthy
  if status != was.last_sent or is_repeated { some(status) } else { none }
}

spec fn Laptop.remembers_report(self, was: Laptop, now: Int, report: Status?) -> Bool {
  @last_sent == (report else was.last_sent)
    and @sent == if report is some(news) { was.sent + [(news, now)] } else { was.sent }
}

// The update.

// Until it hears a halt, it downloads all that its connection allows, and no more.
spec fn Laptop.fetched_update(self, was: Laptop, habit: Habit) -> Bool {
  before = was.updater
  @updater.downloaded_mb
    == if carries_on(@updater) and before.downloaded_mb < before.size_mb {
      min(before.size_mb, before.downloaded_mb + own_speed(@presence, habit))
    } else {
      before.downloaded_mb
    }
}

// It asks for a restart in any waking hour in which one is due, even offline. Only a postponement
// puts that off, and for just as long as the rules say.
spec fn Laptop.asked_to_install_if_due(self, was: Laptop, now: Int, rules: DeviceRules) -> Bool {
  before = was.updater
  is_due = @presence.is_awake
    and carries_on(@updater)
    and before.downloaded_mb == before.size_mb
    and before.installed_at is none
    and now >= before.next_prompt_at
  is_postponed = @updater.postponements > before.postponements

  (if is_due {
    @updater.installed_at == now or @updater.postponements == before.postponements + 1
  } else {
    @updater.installed_at == before.installed_at and @updater.postponements == before.postponements
  })
    and @updater.next_prompt_at
      == if is_postponed { now + rules.postpone_hours } else { before.next_prompt_at }
}

// Each waking hour after it has installed counts toward the soak and the fault, even offline, up
// to but not including the one in which it rolls back.
spec fn Laptop.counted_hour_of_use(self, was: Laptop) -> Bool {
  is_in_use =
    @presence.is_awake and was.updater.installed_at is not none and @rolled_back_at() is none
  @health.hours_used == was.health.hours_used + if is_in_use { 1 } else { 0 }
}

// The rollback.

spec fn Laptop.could_roll_back(self, was: Laptop, settings: Settings) -> Bool {
  settings.package_mb is not none
    and was.updater.installed_at is not none
    and not was.health.is_cut_off()
    and @presence.is_awake
}

// It starts to roll back in the hour in which it hears the halt, if it has installed.
spec fn Laptop.started_rollback_if_halted(self, was: Laptop, settings: Settings) -> Bool {
  is_told_to = @could_roll_back(was, settings) and @updater.halt_heard_at is not none
  (@rollback is not none) == (was.rollback is not none or is_told_to)
}

// It downloads all of the package that its connection allows, but none from the hour in which it's
// cut off.
spec fn Laptop.fetched_package(self, was: Laptop, habit: Habit) -> Bool {
  rollback = @rollback else return true
  held_mb = was.rollback?.downloaded_mb else 0
  speed = if @health.is_cut_off() { 0 } else { own_speed(@presence, habit) }
  rollback.downloaded_mb == min(rollback.size_mb, held_mb + speed)
}

// It asks to roll back whenever that's due, even offline, and only a postponement puts that off.
spec fn Laptop.asked_to_roll_back_if_due(self, was: Laptop, now: Int, settings: Settings) -> Bool {
  rollback = @rollback else return true
  held_mb = was.rollback?.downloaded_mb else 0
  postponements = was.rollback?.postponements else 0
  due_at = was.rollback?.next_prompt_at else 0
  rolled_back_at = was.rollback?.installed_at
  is_due = @could_roll_back(was, settings)
    and held_mb == rollback.size_mb
    and rolled_back_at is none
    and now >= due_at
  is_postponed = rollback.postponements > postponements

  (if is_due {
    rollback.installed_at == now or rollback.postponements == postponements + 1
  } else {
    rollback.installed_at == rolled_back_at and rollback.postponements == postponements
  })
    and rollback.next_prompt_at
      == if is_postponed { now + settings.rules.postpone_hours } else { due_at }
}

// Either download.

spec fn carries_on(updater: Updater) -> Bool {
  updater.offer_heard_at is not none and updater.halt_heard_at is none
}

// What it can download in an hour, without an office's help.
spec fn own_speed(presence: Presence, habit: Habit) -> Int {
  match presence {
    :home => habit.home_mb_per_hour
    :traveling => habit.trip_mb_per_hour
    :asleep | :offline | :office => 0
  }
}
