// What the caller supplies. Time is in whole hours, and hour 0 is midnight UTC at the start of a
// Monday. A chance is from 0 to 1.

// A run of days away from the usual desk.
pub data Absence {
  // The chance, on an ordinary day, that one begins the next day.
  daily_chance: F64 = 0.0,
  // How long one lasts on average, counting weekends.
  mean_days: Int = 1,
}

// How one kind of person uses a laptop. Outside working hours it's asleep.
pub data Habit {
  name: Text,
  // Monday comes first. A shift that passes midnight belongs to the day on which it began.
  workdays: [Bool; 7],
  // The local hour at which work begins, from 0 to 23.
  start_hour: Int,
  hours_per_day: Int,
  // The chance that the lid stays shut for any one working hour.
  nap_chance: F64 = 0.0,
  // The chance that an ordinary day is spent at home and not in the office.
  home_chance: F64 = 0.0,
  trips: Absence = Absence {},
  // The chance that a working hour on a trip has no connection.
  offline_chance: F64 = 0.0,
  // It begins only if a trip doesn't.
  leave: Absence = Absence {},
  // The chance of putting off a restart, each time that there's a choice.
  postpone_chance: F64 = 0.0,
  home_mb_per_hour: Int = 0,
  trip_mb_per_hour: Int = 0,
}

// A number of hours that's drawn evenly from `min` to `max`, including both.
pub data HourRange { min: Int, max: Int }

// The chance that a laptop of one hardware group has the fault once it installs.
pub data Risk { hardware: Text, chance: F64 }

pub data Fault {
  // A group that isn't listed never has the fault.
  risks: List<Risk> = [],
  // The waking hours between installing and failing.
  delay: HourRange = HourRange { min: 1, max: 1 },
  // The chance that failing also cuts a laptop off, so that it never checks in or shares again.
  silence_chance: F64 = 0.0,
}

// The part of a policy that each laptop follows by itself.
pub data DeviceRules {
  // The least time between check-ins, at which a laptop hears its orders and sends its report.
  check_in_hours: Int,
  // The waking hours that a laptop has to run the update for before it reports healthy.
  soak_hours: Int,
  max_postponements: Int,
  // How long one postponement lasts, of either restart.
  postpone_hours: Int,
  // These are counted apart from the update's.
  max_rollback_postponements: Int = 0,
}

pub data Office {
  name: Text,
  // Hours ahead of UTC. Its people keep these hours at home and on trips too.
  utc_offset: Int = 0,
  // What the whole office can fetch from the server.
  uplink_mb_per_hour: Int,
  // What each laptop can copy from a neighbor.
  neighbor_mb_per_hour: Int = 0,
}

// A set of laptops that's offered the update before the rest, and what it takes to move on from it.
pub data Ring {
  laptops: Int,
  // The least time that it stays the newest ring.
  min_hours: Int,
  // The share of its laptops that have to count as healthy, from 1 to 100, whenever a later ring
  // opens.
  healthy_percent: Int,
  // Once it has been open for this long, its silent laptops are left out of that share,
  // unless more than half are silent. At 0, none is ever left out.
  patience_hours: Int = 0,
}

// What the team does with the reports that it has.
pub data TeamRules {
  // After the last of these comes a ring of all the other laptops.
  pilots: List<Ring>,
  // It halts when there are this many fault reports, and they're at least `halt_percent` of the
  // laptops that are faulty or count as healthy in that hour.
  halt_faults: Int,
  halt_percent: Int = 0,
  // If this is set, each hardware group in a ring has to reach `healthy_percent` too, and one
  // group's reports are enough for a halt.
  judges_each_group: Bool = false,
  // How long a healthy report counts for, after the hour in which it was sent. Above 0, a healthy
  // laptop says so again at every check-in. At 0 it says so once, and that never lapses.
  healthy_for_hours: Int = 0,
}

// Some laptops of one hardware group whose users have the same habit and office, given by name.
pub data Cohort { laptops: Int, habit: Text, office: Text }

pub data HardwareGroup { name: Text, cohorts: List<Cohort> }

// Laptops are numbered from 0, in the order of their groups and cohorts.
pub data Fleet { hardware: List<HardwareGroup>, habits: List<Habit>, offices: List<Office> }

pub data Update {
  size_mb: Int,
  fault: Fault = Fault {},
  // The size of the package that restores the old version.
  rollback_mb: Int = 0,
}

// How laptops are chosen for the pilot rings. The second way takes one from each hardware group in
// turn, for as long as a group has any left.
pub type Picking = at_random | evenly_by_hardware

pub data Policy {
  picking: Picking = :at_random,
  team: TeamRules,
  devices: DeviceRules,
  // Whether laptops in the same office copy their downloads from one another.
  shares_downloads: Bool = false,
  // Whether a laptop that has installed restores the old version once it hears a halt.
  rolls_back: Bool = false,
}

pub data Scenario {
  seed: Int,
  // How long to simulate.
  hours: Int,
  fleet: Fleet,
  update: Update,
  policy: Policy,
  // How long a report takes to reach the team after it has left its laptop.
  report_delay: HourRange,
}
