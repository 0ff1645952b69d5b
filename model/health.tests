import ./scenario { HourRange, Risk }

// Returns the status after each of five hours of use, with a soak of three.
fn statuses(fate: Fate) -> List<Status> {
  var health = Health.new(fate), seen = List<Status>()
  for now in 0..5 {
    health.use(now)
    seen.push(health.status(3))
  }

  seen
}

test "a laptop looks healthy after its soak, until its fault strikes" {
  expect statuses(:sound) == [:installed, :installed, :healthy, :healthy, :healthy]
  expect statuses(:fails_loudly(5)) == [:installed, :installed, :healthy, :healthy, :faulty]
  expect statuses(:fails_loudly(3)) == [:installed, :installed, :faulty, :faulty, :faulty]
}

test "only a silent fault cuts a laptop off, and only once it has struck" {
  var loud = Health.new(:fails_loudly(1)), quiet = Health.new(:fails_silently(2))
  loud.use(10)
  quiet.use(10)
  expect not loud.is_cut_off() and not quiet.is_cut_off()
  quiet.use(34)
  expect quiet.is_cut_off() and quiet.failed_at == 34
}

fn chances_of_old_and_new(fault: Fault) -> List<F64> {
  fault_chances(fault, ["old", "new"].map(name => HardwareGroup { name, cohorts: [] }))
}

test "fates follow the fault's chances and delays, on the listed hardware alone" {
  risks: List<Risk> = [Risk { hardware: "old", chance: 0.5 }]
  fault = Fault { risks, delay: HourRange { min: 3, max: 4 }, silence_chance: 0.2 }
  chances = chances_of_old_and_new(fault)
  var rng = random.new(1), counts = Map<Fate, Int>()
  for _ in 0..10_000 {
    counts.increment(draw_fate(fault, chances[0], edit rng))
    expect draw_fate(fault, chances[1], edit rng) == :sound
  }

  expect counts.size == 5
  for fate, count in counts {
    expected = match fate {
      :sound => 5000
      :fails_loudly(3 | 4) => 2000
      :fails_silently(3 | 4) => 500
      else => 0
    }

    expect (count - expected).abs() < 150
  }
}

test "each hardware group has its own chance of the fault" {
  risks: List<Risk> = [Risk { hardware: "new", chance: 0.0 }, Risk { hardware: "old", chance: 1.0 }]
  chances = chances_of_old_and_new(Fault { risks })
  var rng = random.new(1)
  expect draw_fate(Fault { risks }, chances[0], edit rng) == :fails_loudly(1)
  expect draw_fate(Fault { risks }, chances[1], edit rng) == :sound
}
