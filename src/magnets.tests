import ./department { Department, Instrument }
import ./model
import ./samples { lossless, magnet, plain }

fn given_up(figures: Department, max_trials: Int = 1000) -> List<Instrument> {
  ledger = choose(Schedule(figures), max_trials).schedule.ledger
  var warm = List<Instrument>()
  for at, each in figures.instruments {
    if ledger.level(at) == 0 { warm.push(each) }
  }

  warm
}

fn names(instruments: [Instrument]) -> Text { instruments.map(each => each.name).join(" ") }

test "one missing milliliter warms the magnet that's cheaper to cool" {
  pair = [magnet("cheap", 10, 100), magnet("dear", 10, 900)]
  expect names(given_up(plain(28, pair))) == ""
  expect names(given_up(plain(27.999, pair))) == "cheap"
  expect names(given_up(plain(0, pair))) == "cheap dear"
}

test "the search improves on the greedy choice, or says that it ran out of trials" {
  figures = plain(14, [magnet("big", 14, 500), magnet("a", 17, 300), magnet("b", 17, 300)])
  expect names(given_up(figures)) == "big"
  expect not choose(Schedule(figures), 1000).is_cut_short
  expect names(given_up(figures, 1)) == "a b"
  expect choose(Schedule(figures), 1).is_cut_short
}

test "a tie warms fewer magnets, and of two alike the one that's listed later" {
  trio = [magnet("big", 10, 600), magnet("a", 17, 300), magnet("b", 17, 300)]
  expect names(given_up(plain(14, trio))) == "big"
  expect names(given_up(plain(14, [magnet("a", 10), magnet("b", 10)]))) == "b"
}

test "without losses, no cheaper set of magnets could have been given up" (seed: u32) {
  figures = lossless(seed)
  expect given_up(figures).sum(each => each.cooldown.units) == model.cheapest_loss(figures)
}
