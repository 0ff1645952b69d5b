import ./scenario { Absence }

const rules = DeviceRules {
  check_in_hours: 4,
  soak_hours: 6,
  max_postponements: 2,
  postpone_hours: 3,
  max_rollback_postponements: 1,
}

// Works from 9 to 17 every day, and needs three hours to download the update.
fn home_worker() -> Habit {
  Habit {
    name: "home",
    workdays: [true; 7],
    start_hour: 9,
    hours_per_day: 8,
    home_chance: 1.0,
    home_mb_per_hour: 40,
  }
}

data Week { laptop: Laptop, sent: List<(Int, Status)> }

fn new_laptop(habit: Habit, fate: Fate) -> Laptop {
  updater = Updater.new(100, rules.max_postponements)
  Laptop.new(updater, fate, Routine.new(habit, 0, random.new(1)), random.new(2))
}

// It rolls back only if it's given a `package_mb`.
fn week(
  habit: Habit,
  fate: Fate = :sound,
  offer_at: Int = 0,
  halt_at: Int = 1000,
  repeats_healthy: Bool = false,
  package_mb: Int? = none,
) -> Week {
  var laptop = new_laptop(habit, fate), sent = List<(Int, Status)>()
  for now in 0..168 {
    order: Order = if now >= halt_at { :halt } else if now >= offer_at { :update } else { :wait }
    if laptop.live(now, order, habit, Settings { rules, repeats_healthy, package_mb })
        is some(status) {
      sent.push((now, status))
    }
  }

  Week { laptop, sent }
}

test "a laptop reports each change once, at its next check-in" {
  found = week(home_worker(), :fails_loudly(10))
  expect found.laptop.updater.installed_at == 12 and found.laptop.health.failed_at == 38
  expect found.sent == [(13, :installed), (37, :healthy), (57, :faulty)]
}

test "a download that sleep interrupts is finished the next morning" {
  found = week(Habit { ..home_worker(), home_mb_per_hour: 20 }, offer_at: 10)
  expect found.laptop.updater.offer_heard_at == 13 and found.laptop.updater.installed_at == 34
}

test "a silent fault is never reported" {
  found = week(home_worker(), :fails_silently(2), halt_at: 20)
  expect found.sent == [(13, :installed)] and found.laptop.updater.halt_heard_at is none
}

test "a laptop installs after a halt that it hasn't heard yet" {
  updater = week(home_worker(), halt_at: 10).laptop.updater
  expect updater.installed_at == 12 and updater.halt_heard_at == 13
}

test "postponing leaves time to hear a halt" {
  habit = Habit { ..home_worker(), postpone_chance: 1.0 }
  expect week(habit).laptop.updater.installed_at == 33
  expect week(habit, halt_at: 10).laptop.updater.installed_at is none
}

test "a traveler downloads at the trip's speed, and hears nothing while offline" {
  trips = Absence { daily_chance: 1.0, mean_days: 1_000_000 }
  traveler = Habit { ..home_worker(), trips, trip_mb_per_hour: 1 }
  expect week(traveler).laptop.updater.downloaded_mb == 56
  expect week(Habit { ..traveler, offline_chance: 1.0 }).laptop.updater.offer_heard_at is none
}

test "a laptop stops sharing once it has heard a halt" {
  habit = Habit { ..home_worker(), start_hour: 0, hours_per_day: 24, home_chance: 0.0 }
  expect week(habit).laptop.is_update_peer()
  expect not week(habit, halt_at: 100).laptop.is_update_peer()
}

test "a laptop that has heard a halt still reports its soak and its fault" {
  found = week(home_worker(), :fails_loudly(10), halt_at: 13)
  expect found.laptop.updater.halt_heard_at == 13
  expect found.sent == [(13, :installed), (37, :healthy), (57, :faulty)]
}

test "a laptop repeats only that it's healthy, at every check-in, even after a halt" {
  found = week(home_worker(), :fails_loudly(20), halt_at: each(13, 1000), repeats_healthy: true)
  expect found.sent
    == [(13, :installed), (37, :healthy), (57, :healthy), (61, :healthy), (81, :faulty)]
}

// Never sleeps, and is on one long trip, with a connection only in the hours that are listed.
fn trip(
  online_hours: [Int],
  trip_mb_per_hour: Int,
  fate: Fate = :sound,
  halt_at: Int = 1000,
  package_mb: Int? = none,
) -> Week {
  trips = Absence { daily_chance: 1.0, mean_days: 1_000_000 }
  var habit = Habit { ..home_worker(), hours_per_day: 24, trips, trip_mb_per_hour }
  var laptop = new_laptop(habit, fate), sent = List<(Int, Status)>()
  for now in 0..168 {
    habit.offline_chance = if online_hours.has(now) { 0.0 } else { 1.0 }
    order: Order = if now >= halt_at { :halt } else { :update }
    if laptop.live(now, order, habit, Settings { rules, package_mb }) is some(status) {
      sent.push((now, status))
    }
  }

  Week { laptop, sent }
}

test "a laptop that has been offered the update downloads nothing while offline" {
  expect trip([0, 50], 30).laptop.updater.downloaded_mb == 60
}

test "a laptop restarts, soaks and fails while offline, and reports when it's back" {
  found = trip([0, 8, 100], 100, :fails_loudly(10))
  expect found.laptop.updater.installed_at == 1 and found.laptop.health.failed_at == 11
  expect found.sent == [(8, :healthy), (100, :faulty)]
}

test "a laptop doesn't share from a trip, from home or in its sleep" {
  always_on = Habit { ..home_worker(), hours_per_day: 24 }
  office_worker = Habit { ..home_worker(), home_chance: 0.0 }
  weeks = [trip([0, 167], 100), trip([0], 100), week(always_on), week(office_worker)]
  expect weeks.map(found => found.laptop.presence) == [:traveling, :offline, :home, :asleep]
  for found in weeks {
    expect found.laptop.updater.offer_heard_at is not none and not found.laptop.is_update_peer()
  }
}

test "a laptop rolls back once it has the package, says so once, and then never fails" {
  fate = each(Fate.sound, Fate.fails_loudly(12), Fate.fails_silently(12))
  found = week(home_worker(), fate, halt_at: 34, repeats_healthy: true, package_mb: 100)
  expect found.laptop.updater.halt_heard_at == 37 and found.laptop.rolled_back_at() == 40
  expect found.laptop.health.failed_at is none
  expect found.sent == [(13, :installed), (37, :healthy), (57, :rolled_back)]
}

test "a fault that a laptop hadn't reported when it rolled back goes unreported" {
  found = week(home_worker(), :fails_loudly(11), halt_at: 34, package_mb: 100)
  expect found.laptop.health.failed_at == 39 and found.laptop.rolled_back_at() == 40
  expect found.sent == [(13, :installed), (37, :healthy), (57, :rolled_back)]
}

test "a laptop that hasn't installed never fetches the package, or rolls back" {
  habit = Habit { ..home_worker(), postpone_chance: 1.0 }
  found = week(habit, halt_at: 10, package_mb: each(0, 100))
  expect found.laptop.updater.downloaded_mb == 100 and found.sent.is_empty()
  expect found.laptop.rollback_downloaded_mb() == 0 and found.laptop.rolled_back_at() is none
}

test "each restart has its own allowance of postponements" {
  habit = Habit { ..home_worker(), postpone_chance: 1.0 }
  laptop = week(habit, halt_at: 34, package_mb: 0).laptop
  expect laptop.updater.postponements == 2 and laptop.updater.halt_heard_at == 37
  expect laptop.rollback?.postponements == 1 and laptop.rolled_back_at() == 40
}

test "a laptop that's cut off doesn't roll back, even with the whole package" {
  // It hears the halt and fetches the package at 37, and postpones from 38 until the next morning.
  (delay, downloaded_mb, postponements) = each((4, 0, 0), (5, 40, 1), (6, 40, 1))
  habit = Habit { ..home_worker(), postpone_chance: 1.0 }
  laptop = week(habit, :fails_silently(delay), halt_at: 34, package_mb: 40).laptop
  expect laptop.health.failed_at == 33 + delay and laptop.rolled_back_at() is none
  expect laptop.rollback_downloaded_mb() == downloaded_mb
  expect (laptop.rollback?.postponements else 0) == postponements
}

test "the package keeps its progress on a trip, and the laptop rolls back offline" {
  found = trip([0, 8, 20, 100], 100, halt_at: 5, package_mb: 150)
  expect found.laptop.rolled_back_at() == 21
  expect found.sent == [(8, :healthy), (100, :rolled_back)]
}
