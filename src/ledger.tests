import ./department { Delivery, Instrument }
import ./samples { experiment, magnet, plain }

test "a delivery can be used on its day, and not before" {
  var figures = plain(0, [magnet("m", 50)])
  figures.deliveries = [Delivery { day: 2, liters: 30 }]
  var ledger = Ledger(figures)
  expect ledger.record([0.001]) fails :overdrawn
  ledger.record([0])
  expect ledger.record([30.001]) fails :overdrawn
  ledger.record([30])
  expect (ledger.level(0), ledger.latest().store) == (78, 0)
}

test "gas from day 1 is liquid on day 4, after a delay of three days" {
  var figures = plain(0, [magnet("m", 50)])
  figures.labs[0].recovery_percent = 80
  figures.liquefier.yield_percent = 50
  var ledger = Ledger(figures)
  for _ in 1..=3 {
    expect ledger.record([0.001]) fails :overdrawn
    ledger.record([0])
  }

  expect ledger.record([0.401]) fails :overdrawn
  ledger.record([0.4])
  expect ledger.latest().gas == 2.4
}

test "opening gas waits too, and then queues for the liquefier" {
  var figures = plain(0, [])
  figures.liquefier.gas = 12
  figures.liquefier.daily_limit = 5
  var ledger = Ledger(figures)
  for _ in 1..=6 { ledger.record([]) }
  expect ledger.days[1..].map(day => day.liquefied) == [0, 0, 5, 5, 2, 0]
}

test "the store boils off until it's empty" {
  var figures = plain(5, [])
  figures.store.boil_off = 2
  var ledger = Ledger(figures)
  for _ in 1..=4 { ledger.record([]) }
  expect ledger.days[1..].map(day => day.store_loss) == [2, 2, 1, 0]
}

test "once an experiment has had a fill, no magnet may run out" {
  var ledger = Ledger(plain(40, [magnet("m", 12), experiment("x", 1, 5)]))
  ledger.record([0, 20])
  ledger.record([0, 0])
  expect ledger.record([0, 0]) fails :magnet_unprotected
}

test "an experiment waits until a warm magnet is cold again" {
  var ledger = Ledger(plain(1000, [magnet("m", 10), experiment("x", 1, 5)]))
  expect ledger.record([0, 20]) fails :magnet_unprotected
  ledger.record([0, 0])
  expect ledger.record([0, 20]) fails :magnet_unprotected
  ledger.record([50, 20])
  expect (ledger.level(0), ledger.level(1)) == (49, 19)
}

test "orders whose draws are too large to add up are refused" {
  huge = Instrument { ..magnet("m", 10), capacity: 10_000_000 }
  var figures = plain(60, List.filled_by(110_000, at => Instrument { ..huge, name: "m{at}" }))
  figures.transfer.loss_percent = 99.99
  var ledger = Ledger(figures)
  expect ledger.record(figures.instruments.map(each => each.capacity - each.level)) fails :overdrawn
}
