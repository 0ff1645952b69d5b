import ./scenario { Absence }

fn nine_to_five() -> Habit {
  workdays = [true, true, true, true, true, false, false]
  Habit { name: "desk", workdays, start_hour: 9, hours_per_day: 8 }
}

fn never_stops() -> Habit {
  Habit { name: "kiosk", workdays: [true; 7], start_hour: 0, hours_per_day: 24 }
}

fn live(habit: Habit, hours: Size, utc_offset: Int = 0, seed: Int = 1) -> List<Presence> {
  var routine = Routine.new(habit, utc_offset, random.new(seed)), seen = List<Presence>()
  for now in 0..hours { seen.push(routine.advance(habit, now)) }
  seen
}

fn awake_hours(seen: [Presence]) -> List<Int> {
  var hours = List<Int>()
  for now, presence in seen {
    if presence.is_awake { hours.push(now) }
  }

  hours
}

fn is_near(seen: [Presence], wanted: Presence, share: F64) -> Bool {
  (F64(seen.count(presence => presence == wanted)) / F64(seen.size) - share).abs() < 0.03
}

test "a laptop sleeps through nights and weekends" {
  week = live(nine_to_five(), 168)
  expect awake_hours(week[..24]) == [9, 10, 11, 12, 13, 14, 15, 16]
  expect week.count(presence => presence == :office) == 40
  expect awake_hours(week[120..]).is_empty()
}

test "working hours are local" {
  expect awake_hours(live(nine_to_five(), 24, utc_offset: 12)) == [0, 1, 2, 3, 4, 21, 22, 23]
  expect awake_hours(live(nine_to_five(), 24, utc_offset: -8)) == [17, 18, 19, 20, 21, 22, 23]
}

test "Friday's night shift runs into Saturday, and Sunday has none to run into Monday" {
  hours = awake_hours(live(Habit { ..nine_to_five(), start_hour: 22, hours_per_day: 4 }, 168))
  expect hours.first() == 22 and hours.last() == 5 * 24 + 1
}

test "naps and days at home take their shares" {
  seen = live(Habit { ..never_stops(), nap_chance: 0.2, home_chance: 0.25 }, 48_000)
  expect is_near(seen, :asleep, 0.2) and is_near(seen, :home, 0.2) and is_near(seen, :office, 0.6)
}

test "trips and leave take the same shares in the first hour as in the long run" {
  // For each ordinary day there's one on a trip, and 0.8 * 0.25 * 10 = 2 on leave.
  habit = Habit {
    ..never_stops(),
    trips: Absence { daily_chance: 0.2, mean_days: 5 },
    offline_chance: 0.4,
    leave: Absence { daily_chance: 0.25, mean_days: 10 },
  }

  first_hours = List.filled_by(4000, seed => live(habit, 1, seed: seed)[0])
  for seen in [first_hours, live(habit, 480_000)] {
    expect is_near(seen, :office, 0.25) and is_near(seen, :asleep, 0.5)
    expect is_near(seen, :offline, 0.1) and is_near(seen, :traveling, 0.15)
  }
}

test "a day at home or on a trip lasts for a whole shift, even one that passes midnight" {
  trips = Absence { daily_chance: 0.3, mean_days: 2 }
  habit = Habit { ..never_stops(), start_hour: 20, home_chance: 0.5, trips }
  shifts = live(habit, 17 + 100 * 24, utc_offset: 3)[17..].chunks(24).map(shift => Set.of(shift))
  expect shifts.all(places => places.size == 1)
}

test "a trip's length counts days off too" {
  // Trips of one day alternate with ordinary days, so Wednesday is spent where Monday was.
  trips = Absence { daily_chance: 1.0, mean_days: 1 }
  workdays = [true, false, true, true, false, false, false]
  week = live(Habit { ..never_stops(), workdays, trips }, 168)
  expect week[0] == week[48] and week[48] != week[72]
}

test "anyone may nap, and only a traveler is ever offline" {
  trips = Absence { daily_chance: 0.3, mean_days: 2 }
  expect awake_hours(
    live(Habit { ..never_stops(), trips, home_chance: 0.5, nap_chance: 1.0 }, 2400)
  ).is_empty()
  expect not live(Habit { ..never_stops(), home_chance: 0.5, offline_chance: 1.0 }, 2400)
    .has(:offline)
}

test "someone who always works from home is there for a shift that began before hour 0" {
  expect live(Habit { ..never_stops(), start_hour: 20, home_chance: 1.0 }, 1) == [:home]
}
