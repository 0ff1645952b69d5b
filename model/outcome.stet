// What a run gives back: the truth, beside what the team knew.

import ./laptop { Laptop }
import ./member { Member }
import ./reports { Report, Status }
import ./team { Team }

// How many laptops are really in each state.
pub data Truth {
  awake: Int = 0,
  // These two are only about the update, and leave out the laptops that have heard a halt.
  downloading: Int = 0,
  awaiting_restart: Int = 0,
  installed: Int = 0,
  // Those that have installed and have the fault, whether or not it has struck yet.
  exposed: Int = 0,
  failed: Int = 0,
  heard_halt: Int = 0,
  // These stay in `installed`, `exposed` and `failed`.
  rolled_back: Int = 0,
  cut_off: Int = 0,
  // These two leave out the laptops that have rolled back.
  still_exposed: Int = 0,
  still_failed: Int = 0,
}

// What the team's reports add up to.
pub data Known {
  // The laptops in the rings that have been opened. Each is either silent or known to be installed.
  offered: Int = 0,
  silent: Int = 0,
  // This includes the healthy, the faulty, the lapsed and those that have rolled back.
  installed: Int = 0,
  healthy: Int = 0,
  faulty: Int = 0,
  // Those with no fault or rollback report, whose healthy reports are all too old to count.
  lapsed: Int = 0,
  // These are no longer healthy, faulty or lapsed.
  rolled_back: Int = 0,
}

// The end of one hour, after that hour's decision.
pub data Snapshot {
  ring: Int,
  is_halted: Bool,
  truth: Truth,
  known: Known,
  // The totals so far, of the update and the rollback package, by where they came from.
  server_mb: Int,
  neighbor_mb: Int,
}

// What happened to one laptop.
pub data History {
  // The position of its hardware group.
  group: Size,
  ring: Int,
  // Whether it has the fault, or would have if it installed.
  is_at_risk: Bool,
  offer_heard_at: Int?,
  halt_heard_at: Int?,
  downloaded_mb: Int,
  postponements: Int,
  installed_at: Int?,
  failed_at: Int?,
  // What the team made of its reports in the last hour.
  known: Status,
  // How much of the rollback package it has fetched.
  rollback_mb: Int,
  rollback_postponements: Int,
  rolled_back_at: Int?,
  is_cut_off: Bool,
}

pub data Outcome {
  // One for each hour, from hour 0.
  timeline: List<Snapshot>,
  halted_at: Int?,
  laptops: List<History>,
  // Those that reached the team, in the order in which they did.
  reports: List<Report>,
}

pub fn snapshot(laptops: [Laptop], team: Team, neighbor_mb: Int) -> Snapshot {
  claim result.known.rolled_back <= team.members.count(member => member.status == :rolled_back)

  var truth = Truth {}, known = Known {}, downloaded_mb = 0
  for laptop in laptops {
    truth.add(laptop)
    downloaded_mb += laptop.updater.downloaded_mb + laptop.rollback_downloaded_mb()
  }

  for member in team.members {
    if team.has_opened(member.seat.ring) { known.add(member.status) }
  }

  is_halted = team.halted_at is not none
  Snapshot {
    ring: team.ring(),
    is_halted,
    truth,
    known,
    server_mb: downloaded_mb - neighbor_mb,
    neighbor_mb,
  }
}

fn Truth.add(edit self, laptop: Laptop) {
  updater = laptop.updater
  if laptop.presence.is_awake { @awake += 1 }
  if updater.wanted_mb() > 0 { @downloading += 1 }
  if updater.awaits_restart() { @awaiting_restart += 1 }
  if updater.halt_heard_at is not none { @heard_halt += 1 }
  if updater.installed_at is none { return }

  @installed += 1
  has_rolled_back = laptop.rolled_back_at() is not none
  if has_rolled_back { @rolled_back += 1 }
  if laptop.health.fate == :sound { return }

  @exposed += 1
  if not has_rolled_back { @still_exposed += 1 }
  if laptop.health.failed_at is none { return }

  @failed += 1
  if not has_rolled_back { @still_failed += 1 }
  if laptop.health.is_cut_off() { @cut_off += 1 }
}

fn Known.add(edit self, status: Status) {
  @offered += 1
  if status == :silent { @silent += 1 } else { @installed += 1 }
  if status == :healthy { @healthy += 1 }
  if status == :faulty { @faulty += 1 }
  if status == :lapsed { @lapsed += 1 }
  if status == :rolled_back { @rolled_back += 1 }
}

pub fn history(laptop: Laptop, member: Member) -> History {
  updater = laptop.updater
  History {
    group: member.seat.group,
    ring: member.seat.ring,
    is_at_risk: laptop.health.fate != :sound,
    offer_heard_at: updater.offer_heard_at,
    halt_heard_at: updater.halt_heard_at,
    downloaded_mb: updater.downloaded_mb,
    postponements: updater.postponements,
    installed_at: updater.installed_at,
    failed_at: laptop.health.failed_at,
    known: member.status,
    rollback_mb: laptop.rollback_downloaded_mb(),
    rollback_postponements: laptop.rollback?.postponements else 0,
    rolled_back_at: laptop.rolled_back_at(),
    is_cut_off: laptop.health.is_cut_off(),
  }
}
