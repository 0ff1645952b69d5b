// How the update behaves on one laptop after it's installed, and what the laptop can say about it.

import random
import ./reports { Status }
import ./scenario { Fault, HardwareGroup }

// The hidden truth about a laptop. It's drawn before the rollout begins, so that the same laptops
// are at risk under every policy.
pub type Fate = sound | fails_loudly(Int) | fails_silently(Int)

// Each hardware group's chance of the fault, which is 0 if the fault doesn't list it.
pub fn fault_chances(fault: Fault, hardware: [HardwareGroup]) -> List<F64> {
  listed = Map.of(fault.risks, risk => (risk.hardware, risk.chance))
  hardware.map(group => listed.get(group.name) else 0.0)
}

// `chance` is that of the laptop's hardware group.
pub fn draw_fate(fault: Fault, chance: F64, edit rng: random.Rng) -> Fate {
  if not rng.chance(chance) { return :sound }
  delay = rng.between(fault.delay.min, fault.delay.max)
  if rng.chance(fault.silence_chance) { :fails_silently(delay) } else { :fails_loudly(delay) }
}

pub type Health {
  pub readonly fate: Fate,
  pub readonly hours_used: Int = 0,
  pub readonly failed_at: Int? = none,
}
  // A fault strikes once the update has been used for its delay, and a sound laptop never fails.
  claim @hours_used >= 0
  claim (@failed_at is not none) == match @fate {
    :sound => false
    :fails_loudly(delay) | :fails_silently(delay) => 1 <= delay <= @hours_used
  }
  claim every method { @fate == old @fate }

pub fn Health.new(fate: Fate) -> Health { Health { fate } }

// Runs the installed update for one waking hour.
pub fn Health.use(edit self, now: Int) {
  @hours_used += 1
  match @fate {
    :sound => {}
    :fails_loudly(delay) | :fails_silently(delay) => if @hours_used == delay { @failed_at = now }
  }
}

pub fn Health.is_cut_off(self) -> Bool { @failed_at is not none and @fate is :fails_silently(_) }

// What a laptop that has installed would report. It can't see a fault that hasn't struck yet.
pub fn Health.status(self, soak_hours: Int) -> Status {
  // A fault that has struck is never hidden, and there's no good news before the soak is over.
  claim (result == :faulty) == (@failed_at is not none)
  claim (result == :healthy) == (@failed_at is none and @hours_used >= soak_hours)
  claim result != :silent

  if @failed_at is not none {
    :faulty
  } else if @hours_used >= soak_hours {
    :healthy
  } else {
    :installed
  }
}
