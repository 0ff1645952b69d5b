// The agent on one laptop, which downloads the update and restarts to install it. It can't see the
// team, so all that it knows of the rollout is what it's told by `hear`. A laptop has a second
// one for the rollback package, which is just an update to the old version.

// What a laptop is told when it checks in.
pub type Order = wait | update | halt

pub type Updater {
  // The size of what it fetches, which is the update or the package.
  pub readonly size_mb: Int,
  pub readonly max_postponements: Int,
  pub readonly offer_heard_at: Int? = none,
  pub readonly halt_heard_at: Int? = none,
  pub readonly downloaded_mb: Int = 0,
  pub readonly postponements: Int = 0,
  pub readonly next_prompt_at: Int = 0,
  pub readonly installed_at: Int? = none,
}
  claim 0 <= @downloaded_mb <= @size_mb
  claim if @offer_heard_at is none { @downloaded_mb == 0 and @installed_at is none }
  // No laptop installs an incomplete download, or gets more postponements than allowed.
  claim if @installed_at is not none { @downloaded_mb == @size_mb }
  claim 0 <= @postponements <= @max_postponements
  // Nothing puts a restart off without being counted as a postponement.
  claim if @postponements == 0 { @next_prompt_at == 0 }
  claim every method except [prompt] {
    @next_prompt_at == old @next_prompt_at and @postponements == old @postponements
  }
  claim every method {
    @size_mb == old @size_mb and @max_postponements == old @max_postponements
  }
  // Once it has heard a halt, nothing more happens to it.
  claim every method {
    if old @halt_heard_at is not none { self == old self }
  }
  // Only hearing a halt can stop it.
  claim every method except [hear] { @halt_heard_at == old @halt_heard_at }

pub fn Updater.new(size_mb: Int, max_postponements: Int) -> Updater {
  require size_mb >= 0, max_postponements >= 0

  Updater { size_mb, max_postponements }
}

pub fn Updater.hear(edit self, order: Order, now: Int) {
  claim if old @halt_heard_at is none {
    @halt_heard_at == if order == :halt { some(now) } else { none }
  }

  if @halt_heard_at is not none { return }
  match order {
    :wait => {}
    :update => if @offer_heard_at is none { @offer_heard_at = now }
    :halt => @halt_heard_at = now
  }
}

// Whether it has been offered the update, and hasn't yet installed it or heard a halt.
fn Updater.is_under_way(self) -> Bool {
  @offer_heard_at is not none and @halt_heard_at is none and @installed_at is none
}

pub fn Updater.wanted_mb(self) -> Int {
  if @is_under_way() { @size_mb - @downloaded_mb } else { 0 }
}

pub fn Updater.awaits_restart(self) -> Bool { @is_under_way() and @downloaded_mb == @size_mb }

// Carries on from wherever the download stopped, and returns how much of `available_mb` it took.
pub fn Updater.download(edit self, available_mb: Int) -> Int {
  require available_mb >= 0
  claim @downloaded_mb == old @downloaded_mb + result
  claim if old @offer_heard_at is not none and old @halt_heard_at is none {
    result == min(available_mb, @size_mb - old @downloaded_mb)
  } else {
    result == 0
  }

  taken = min(available_mb, @wanted_mb())
  @downloaded_mb += taken
  taken
}

pub fn Updater.is_prompt_due(self, now: Int) -> Bool {
  @awaits_restart() and now >= @next_prompt_at
}

// Asks the user to restart, if it's time to. One who has no postponements left gets no choice.
pub fn Updater.prompt(edit self, now: Int, wants_to_postpone: Bool, postpone_hours: Int) {
  spec is_due = old @offer_heard_at is not none
    and old @halt_heard_at is none
    and old @installed_at is none
    and old @downloaded_mb == old @size_mb
    and now >= old @next_prompt_at
  spec is_postponed = is_due and wants_to_postpone and old @postponements < old @max_postponements

  claim @postponements == old @postponements + if is_postponed { 1 } else { 0 }
  claim @next_prompt_at == if is_postponed { now + postpone_hours } else { old @next_prompt_at }
  claim @installed_at == if is_due and not is_postponed { some(now) } else { old @installed_at }

  if not @is_prompt_due(now) { return }
  if wants_to_postpone and @postponements < @max_postponements {
    @postponements += 1
    @next_prompt_at = now + postpone_hours
  } else {
    @installed_at = now
  }
}
