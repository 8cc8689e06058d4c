import ./src/department { Delivery, Instrument }
import ./src/model
import ./src/samples { experiment, magnet, plain }
import ./src/units { Liters }

test "carrying out the listed fills gives just what the plan says" (seed: u32) {
  figures = samples.drawn(seed)
  made = plan(figures)
  draws = made.fills().map(fill => model.Draw {
    day: fill.day,
    instrument: fill.instrument,
    liters: fill.entry.drawn,
  })

  seen = model.replay(figures, draws)
  expect made.ledger.days.map(day => day.entries.map(entry => entry.closing.units)) == seen.levels
  expect made.ledger.latest().store.units == seen.store
  expect made.warmings().map(each => (Int(each.day), Int(each.instrument))) == seen.warmings
  for account in made.accounts() {
    expect account.returned.units == (seen.returned.get(account.lab) else 0)
  }
}

test "every experiment is booked or postponed, and gets no helium for nothing" (seed: u32) {
  figures = samples.drawn(seed)
  made = plan(figures)
  for at, each in figures.instruments {
    roles =
      made.bookings.filter(booking => booking.instrument == at).map(booking => booking.request)
    if each.role is :experiment(request) {
      expect roles == [request]
    } else {
      expect roles.is_empty()
    }
  }

  for fill in made.fills() {
    booking = made.bookings.first_where(each => each.instrument == fill.instrument) else continue
    expect booking.start_day is some(start) and fill.day < start + booking.request.days
    expect made.ledger.latest().store >= figures.store.reserve
  }
}

test "no magnet loses a cold day to the experiments" (seed: u32) {
  figures = samples.drawn(seed)
  alone = magnets.plan_alone(figures, default_max_trials).schedule
  made = plan(figures)
  for n, day in alone.ledger.days {
    for at, each in figures.instruments {
      if each.is_magnet() and day.entries[at].closing > 0 {
        expect made.ledger.days[n].entries[at].closing > 0
      }
    }
  }
}

// The experiments start warm here, since gas from a cold one could change which magnets are chosen.
test "a magnet is cold whenever it would be in a department with no experiments" (seed: u32) {
  figures = samples.drawn(seed)
  protected = figures.instruments.filter(each => each.role is :magnet)
  optional = figures.instruments
    .filter(each => each.role is not :magnet)
    .map(each => Instrument { ..each, level: 0 })
  alone = plan(Department { ..figures, instruments: protected })
  together = plan(Department { ..figures, instruments: protected + optional })
  for n, day in alone.ledger.days {
    for at, entry in day.entries {
      if entry.closing > 0 { expect together.ledger.days[n].entries[at].closing > 0 }
    }
  }
}

// Cooling "off" returns gas, which pays for a fill to the brim that carries "m" through day 8. The
// newcomer only fits if fills are smaller, and that mustn't bring the warming forward.
test "neither an experiment nor a cooldown takes cold days that a magnet had by luck" {
  off = Instrument { ..magnet("off", 0, 10), lab: "B", capacity: 10, boil_off: 0 }
  var figures = plain(20, [Instrument { ..magnet("m", 13, 5), capacity: 15 }, off])
  figures.store.boil_off = 1000
  figures.deliveries = [Delivery { day: 4, liters: 1 }, Delivery { day: 13, liters: 48 }]
  figures.labs[1].recovery_percent = 100
  expect plan(figures).warmings() == [Warming { day: 9, instrument: 0 }]

  figures.instruments.push(each(experiment("x", 13, 1), magnet("late", 0, 4)))
  made = plan(figures)
  expect made.warmings()[0] == Warming { day: 9, instrument: 0 }
  expect made.ledger.days[13].entries[2].closing > 0
}

fn cold_magnets(figures: Department) -> List<Int> {
  List
    .filled_by(figures.instruments.size, at => at)
    .filter(at => figures.instruments[at].role is :magnet and figures.instruments[at].level > 0)
}

fn warms_a_magnet(figures: Department) -> Bool {
  plan(figures).warmings().any(warming => figures.instruments[warming.instrument].role is :magnet)
}

// Scales the store and the deliveries.
fn with_supply(take figures: Department, percent: Int) -> Department {
  figures.store.level = Liters.units(figures.store.level.units * percent / 100)
  for edit delivery in figures.deliveries {
    delivery.liters = Liters.units(delivery.liters.units * percent / 100)
  }

  figures
}

test "no magnet is warmed if a fill each morning would keep them all cold" (seed: u32) {
  figures = samples.drawn(seed)
  for percent in 0..=1000 by 5 {
    if not model.daily_fills_suffice(with_supply(figures, percent), cold_magnets(figures)) {
      continue
    }

    // This supply is only just enough, which is where a planner is likeliest to fail.
    expect not warms_a_magnet(with_supply(figures, percent))
    expect not warms_a_magnet(with_supply(figures, percent * 2))
    return
  }
}

test "a lone magnet isn't warmed if all that it could take each morning would do" (seed: u32) {
  whole = samples.drawn(seed)
  for at in cold_magnets(whole) {
    for percent in 0..=200 by 20 {
      figures = with_supply(Department { ..whole, instruments: [whole.instruments[at]] }, percent)
      if model.daily_fills_suffice(figures, [0], :most) { expect not warms_a_magnet(figures) }
    }
  }
}

test "a magnet that daily fills would save is only given up to save as much cooldown" (seed: u32) {
  figures = samples.drawn(seed)
  warmed = plan(figures).warmings().map(warming => Int(warming.instrument))
  saved = cold_magnets(figures)
    .filter(at => not warmed.has(at))
    .map(at => figures.instruments[at])
    .filter(each => each.level - each.boil_off * figures.last_day() < each.minimum)
  for at in cold_magnets(figures) {
    if warmed.has(at) and model.daily_fills_suffice(figures, [at]) {
      expect saved.sum(each => each.cooldown.units) >= figures.instruments[at].cooldown.units
    }
  }
}

test "cold magnets take no more of the reserve than daily fills would" (seed: u32, reserve: u16) {
  var figures = with_supply(samples.drawn(seed), each(100, 300))
  left = model.left_by_daily_fills(figures, cold_magnets(figures)) else return
  figures.store.reserve = Liters.units(each(left, Int(reserve) * 1000))
  expect plan(figures).ledger.latest().store.units >= min(left, figures.store.reserve.units)
}

test "without losses, only what the magnets can't do without comes out of the reserve" (
  seed: u32,
  reserve: u16,
) {
  var figures = with_supply(samples.lossless(seed), each(100, 300))
  figures.store.reserve = Liters.units(Int(reserve) * 1000)
  made = plan(figures)
  if made.ledger.latest().store >= figures.store.reserve { return }
  for fill in made.fills() {
    expect made.ledger.level(fill.instrument) <= figures.instruments[fill.instrument].minimum
  }
}

test "cooling a warm magnet leaves the reserve" (seed: u32) {
  figures = samples.drawn(seed)
  made = plan(figures)
  if made.fills().any(fill => fill.entry.opening == 0) {
    expect made.ledger.latest().store >= figures.store.reserve
  }
}

test "an experiment that already holds enough for its run is never postponed" (seed: u32) {
  figures = samples.drawn(seed)
  for booking in plan(figures).postponed() {
    each = figures.instruments[booking.instrument]
    last = booking.request.start_day + booking.request.days - 1
    expect each.level - each.boil_off * last < each.minimum
  }
}

test "a magnet that only daily fills can save is saved" {
  thirsty = Instrument { ..magnet("m", 10), capacity: 29, boil_off: 5 }
  var figures = plain(128, [thirsty])
  figures.weeks = 3
  figures.store.boil_off = 5
  figures.transfer.loss_per_fill = 1
  figures.liquefier.delay_days = 6
  figures.labs[0].recovery_percent = 100
  expect model.daily_fills_suffice(figures, [0]) and not warms_a_magnet(figures)
}

test "the liquefier's output isn't left to boil away while a magnet runs down" {
  var figures = plain(0, [magnet("m", 20)])
  figures.store.boil_off = 3
  figures.liquefier.gas = 20
  expect not warms_a_magnet(figures)
}

test "no magnet is warmed when one well-timed fill for each would do" {
  var figures = plain(90, [magnet("a", 10), magnet("b", 50)])
  figures.weeks = 6
  figures.instruments[1].capacity = 50
  figures.instruments[1].boil_off = 1.5
  figures.store.boil_off = 1
  figures.transfer.loss_per_fill = 3
  expect not warms_a_magnet(figures)
}

test "a magnet isn't filled to the brim out of the reserve" {
  var figures = plain(100, [magnet("a", 23), magnet("b", 24)])
  figures.store.reserve = 90
  expect plan(figures).ledger.latest().store == 99
}

test "while a magnet is warm, spare helium isn't given to an experiment" {
  made = plan(plain(400, [magnet("m", 0, 500), experiment("x", 1, 5)]))
  expect made.fills().is_empty() and made.postponed().map(each => each.start_day) == [none]
}

test "a department with no instruments has an empty plan" {
  made = plan(plain(5, []))
  expect made.fills().is_empty() and made.warmings().is_empty() and made.ledger.latest().store == 5
}

test "gas that takes forever to liquefy is never spent" {
  var figures = plain(0, [magnet("m", 20)])
  figures.liquefier.gas = 1000
  figures.liquefier.delay_days = Int.max_value()
  expect plan(figures).warmings() == [Warming { day: 11, instrument: 0 }]
}
