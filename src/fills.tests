import ./department { Delivery, Department, Instrument }
import ./model
import ./samples { experiment, lossless, magnet, plain }

fn keep_all(figures: Department, reserve: Liters = 0) -> Ledger? {
  holds = List.filled_by(figures.instruments.size, instrument => Hold {
    instrument,
    first: 1,
    last: figures.last_day(),
  })

  keep_cold(Ledger(figures), holds, reserve)
}

// Each fill's day, instrument and draw.
fn listed(found: Ledger?) -> Text {
  ledger = found else return "impossible"
  var fills = List<Text>()
  for number, day in ledger.days {
    for at, entry in day.entries {
      if not entry.is_fill() { continue }
      liters = entry.drawn.text().without_trailing_zeros()
      fills.push("{number} {ledger.department.instruments[at].name} {liters}")
    }
  }

  fills.join(", ")
}

test "with plenty, a magnet is filled to the top on the day that it's due" {
  expect listed(keep_all(plain(500, [magnet("a", 13)]))) == "4 a 90"
}

test "a reserve makes fills smaller" {
  expect listed(keep_all(plain(500, [magnet("a", 13)]), 489)) == "4 a 11"
  expect listed(keep_all(plain(500, [magnet("a", 13)]), 489.001)) == "impossible"
}

test "a short store is shared until the delivery" {
  var figures = plain(8, [magnet("a", 10), magnet("b", 12)])
  figures.deliveries = [Delivery { day: 6, liters: 18 }]
  expect listed(keep_all(figures)) == "1 a 5, 3 b 3, 6 a 9, 6 b 9"
  figures.store.level = 7.999
  expect listed(keep_all(figures)) == "impossible"
}

test "helium that would boil away in the store is moved early" {
  var figures = plain(6, [magnet("a", 20)])
  figures.store.boil_off = 1
  figures.transfer.loss_per_fill = 2
  expect listed(keep_all(figures)) == "1 a 6"
}

test "a magnet can live on its own gas" {
  var figures = plain(0, [magnet("a", 13)])
  figures.labs[0].recovery_percent = 100
  expect keep_all(figures) is not none
  figures.liquefier.delay_days = 4
  expect keep_all(figures) is none
}

test "an experiment is cooled, and gets just enough for its run" {
  opening = Ledger(plain(500, [experiment("x", 3, 5)]))
  expect listed(keep_cold(opening, [Hold { instrument: 0, first: 3, last: 7 }])) == "3 x 35"
}

test "without losses, fills are found whenever any exist" (seed: u32) {
  figures = lossless(seed)
  everyone = List.filled_by(figures.instruments.size, at => at)
  expect (keep_all(figures) is not none) == model.can_keep(figures, everyone)
}

test "if fills are free and there's room, the store's boil-off never costs a magnet" (
  seed: u32,
  boil_off: u8,
  gas: u8,
  daily_limit: u8,
) {
  var figures = lossless(seed)
  figures.liquefier.gas = Liters.units(Int(gas) * 1000)
  figures.liquefier.daily_limit = Liters.units(Int(daily_limit) * 1000)
  for edit each in figures.instruments { each.capacity = 1000 }
  is_possible = model.can_keep(figures, List.filled_by(figures.instruments.size, at => at))

  figures.store.boil_off = Liters.units(Int(boil_off) * 1000)
  expect (keep_all(figures) is not none) == is_possible
}

test "a store that pays for the fewest possible fills is enough" (
  seed: u32,
  boil_off: u8,
  loss_per_fill: u8,
) {
  var figures = Department { ..lossless(seed), weeks: each(1, 3, 6), deliveries: [] }
  figures.store.boil_off = Liters.units(Int(boil_off) * 100)
  figures.transfer.loss_per_fill = Liters.units(Int(loss_per_fill) * 100)
  figures.store.level = model.store_for_fewest_fills(figures)
  expect keep_all(figures) is not none
}

test "the largest needs don't overflow" {
  huge = Instrument { ..magnet("m", 10), capacity: 10_000_000, boil_off: 9_000_000 }
  var figures = plain(10_000_000, List.filled_by(1000, at => Instrument { ..huge, name: "m{at}" }))
  figures.weeks = 52
  figures.transfer.loss_percent = 99.99
  holds = List.filled_by(1000, instrument => Hold { instrument, first: 1, last: 364 })
  expect keep_cold(Ledger(figures), holds) is none
}
