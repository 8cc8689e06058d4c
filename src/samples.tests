// Small departments for the tests to vary.
import random
import ./department { Delivery, Department, Instrument, Lab, Liquefier, Request, Store, Transfer }
import ./units { Hundredths, Liters, Volume }

// It holds 100 L, needs 10 L and boils off 1 L a day.
pub fn magnet(name: Str, level: Volume, cooldown: Volume = 500) -> Instrument {
  Instrument {
    name,
    lab: "A",
    role: :magnet,
    capacity: 100,
    level,
    minimum: 10,
    boil_off: 1,
    cooldown,
  }
}

// The same vessel, but warm, and it takes 20 L to cool.
pub fn experiment(name: Str, start_day: Int, days: Int, lab: Str = "A") -> Instrument {
  Instrument { ..magnet(name, 0, 20), lab, role: :experiment(Request { start_day, days }) }
}

// Two weeks with no deliveries, no losses in transfer or storage, and no recovery.
pub fn plain(store: Volume, take instruments: List<Instrument>) -> Department {
  Department {
    weeks: 2,
    store: Store { level: store, boil_off: 0 },
    transfer: Transfer { loss_per_fill: 0, loss_percent: 0 },
    liquefier: Liquefier { delay_days: 3, daily_limit: 1000, yield_percent: 100 },
    labs: [Lab { name: "A", recovery_percent: 0 }, Lab { name: "B", recovery_percent: 0 }],
    instruments,
  }
}

fn up_to(edit rng: random.Rng, liters: Int) -> Liters { Liters.units(rng.below(liters * 1000 + 1)) }

// Up to five cold magnets, and a supply that's often too small. Nothing is lost or recovered.
pub fn lossless(seed: u32) -> Department {
  var rng = random.new(seed)
  var figures = plain(up_to(edit rng, 100), [])
  for _ in 0..rng.below(3) {
    figures.deliveries.push(Delivery { day: 1 + rng.below(16), liters: up_to(edit rng, 400) })
  }

  for number in 0..=rng.below(5) {
    base = magnet("m{number}", up_to(edit rng, 35) + 5, up_to(edit rng, 100) + 1)
    figures.instruments.push(Instrument { ..base, capacity: 40, boil_off: up_to(edit rng, 6) })
  }

  figures
}

// A department with some of everything: losses, recovery, experiments and warm instruments.
pub fn varied(seed: u32) -> Department {
  var figures = lossless(seed), rng = random.new(Int(seed) + 1)
  figures.weeks = 2 + rng.below(2)
  figures.store.boil_off = up_to(edit rng, 2)
  figures.store.reserve = up_to(edit rng, 30)
  figures.transfer = Transfer {
    loss_per_fill: up_to(edit rng, 3),
    loss_percent: Hundredths.units(rng.below(2000)),
  }

  figures.liquefier = Liquefier {
    gas: up_to(edit rng, 50),
    delay_days: 1 + rng.below(8),
    daily_limit: up_to(edit rng, 30),
    yield_percent: Hundredths.units(5000 + rng.below(5001)),
  }

  for edit lab in figures.labs { lab.recovery_percent = Hundredths.units(rng.below(10_001)) }
  for number in 0..rng.below(4) {
    base = experiment("x{number}", 1 + rng.below(7), 1 + rng.below(8))
    figures.instruments.push(Instrument {
      ..base,
      level: up_to(edit rng, 40),
      boil_off: up_to(edit rng, 9),
    })
  }

  for edit each in figures.instruments {
    if rng.below(2) == 0 { each.lab = "B" }
    match rng.below(12) {
      0 | 1 => each.level = 0
      2 => each.boil_off = 0
      else => {}
    }
  }

  rng.shuffle(edit figures.instruments)
  figures
}

// Like `varied`, but each loss and rate may be nil or severe, and the vessels differ in size.
pub fn harsh(seed: u32) -> Department {
  var figures = varied(seed), rng = random.new(Int(seed) + 2)
  figures.store.level = up_to(edit rng, 300)
  figures.store.boil_off *= [0, 1, 10][rng.below(3)]
  figures.transfer.loss_per_fill *= [0, 1, 5][rng.below(3)]
  figures.transfer.loss_percent *= [0, 1, 3][rng.below(3)]
  figures.liquefier.daily_limit *= [0, 5, 100][rng.below(3)]
  if rng.below(2) == 0 { figures.liquefier.yield_percent = 100 }
  for edit lab in figures.labs {
    lab.credit = up_to(edit rng, 100) - 50
    if rng.below(2) == 0 { lab.recovery_percent = 100 }
  }

  for _ in 0..rng.below(4) {
    figures.deliveries.push(Delivery { day: 1 + rng.below(21), liters: up_to(edit rng, 100) })
  }

  for edit each in figures.instruments {
    each.capacity = max(each.level, each.minimum + each.boil_off) + up_to(edit rng, 30)
  }

  figures
}

// A test that calls this runs once with each kind.
pub fn drawn(seed: u32) -> Department {
  if each(true, false) { varied(seed) } else { harsh(seed) }
}

fn extreme_volume(edit rng: random.Rng) -> Volume {
  Liters.units([0, 1, 1000, 5_000_000_000, 10_000_000_000][rng.below(5)])
}

fn extreme_percent(edit rng: random.Rng) -> Hundredths {
  Hundredths.units([0, 1, 9999, 10_000][rng.below(4)])
}

// Valid figures from the ends of their ranges, where arithmetic might overflow or divide by 0.
pub fn extreme(seed: u32) -> Department {
  var figures = varied(seed), rng = random.new(Int(seed) + 3)
  figures.store = Store {
    level: extreme_volume(edit rng),
    boil_off: extreme_volume(edit rng),
    reserve: extreme_volume(edit rng),
  }

  figures.transfer.loss_per_fill = extreme_volume(edit rng)
  figures.transfer.loss_percent = min(extreme_percent(edit rng), 99.99)
  figures.liquefier = Liquefier {
    gas: extreme_volume(edit rng),
    delay_days: [1, 2, Int.max_value()][rng.below(3)],
    daily_limit: extreme_volume(edit rng),
    yield_percent: extreme_percent(edit rng),
  }

  for edit delivery in figures.deliveries { delivery.liters = extreme_volume(edit rng) }
  for edit lab in figures.labs { lab.recovery_percent = extreme_percent(edit rng) }
  for edit each in figures.instruments {
    capacity: Liters = max(extreme_volume(edit rng), 0.001)
    minimum: Liters = min(max(extreme_volume(edit rng), 0.001), capacity)
    each = Instrument {
      ..each,
      capacity,
      minimum,
      level: min(extreme_volume(edit rng), capacity),
      boil_off: min(extreme_volume(edit rng), capacity - minimum),
      cooldown: extreme_volume(edit rng),
    }
  }

  figures
}
