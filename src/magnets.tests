import ./department { Delivery, Department, Instrument }
import ./model
import ./samples { lossless, magnet, plain }

fn given_up(figures: Department, max_trials: Int = 1000) -> List<Instrument> {
  ledger = choose(Schedule(figures), max_trials).schedule.ledger
  var warm = List<Instrument>()
  for at, each in figures.instruments {
    if ledger.level(at) == 0 { warm.push(each) }
  }

  warm
}

fn names(instruments: [Instrument]) -> Text { instruments.map(each => each.name).join(" ") }

test "one missing milliliter warms the magnet that's cheaper to cool" {
  pair = [magnet("cheap", 10, 100), magnet("dear", 10, 900)]
  expect names(given_up(plain(28, pair))) == ""
  expect names(given_up(plain(27.999, pair))) == "cheap"
  expect names(given_up(plain(0, pair))) == "cheap dear"
}

test "the search improves on the greedy choice, or says that it ran out of trials" {
  figures = plain(14, [magnet("big", 14, 500), magnet("a", 17, 300), magnet("b", 17, 300)])
  expect names(given_up(figures)) == "big"
  expect not choose(Schedule(figures), 1000).is_cut_short
  expect names(given_up(figures, 1)) == "a b"
  expect choose(Schedule(figures), 1).is_cut_short
}

test "a tie warms fewer magnets, and of two alike the one that's listed later" {
  trio = [magnet("big", 10, 600), magnet("a", 17, 300), magnet("b", 17, 300)]
  expect names(given_up(plain(14, trio))) == "big"
  expect names(given_up(plain(14, [magnet("a", 10), magnet("b", 10)]))) == "b"
}

test "without losses, no cheaper set of magnets could have been given up" (seed: u32) {
  figures = lossless(seed)
  expect given_up(figures).sum(each => each.cooldown.units) == model.cheapest_loss(figures)
}

// A row for each magnet, with # for a day that it ends cold.
fn calendar(figures: Department) -> List<Text> {
  var schedule = choose(Schedule(figures), 1000).schedule
  salvage(edit schedule)
  List.filled_by(figures.instruments.size, at => {
    schedule.ledger.days[1..]
      .map(day => if day.entries[at].closing > 0 { "#" } else { "." })
      .join("")
  })
}

test "a magnet that's given up stays cold while there's helium to spare" {
  figures = plain(19.5, [magnet("cheap", 10, 100), magnet("dear", 10, 900)])
  expect calendar(figures) == ["#####.........", "##############"]
}

test "a warmed magnet is cooled again once a delivery pays for it" {
  var figures = plain(3, [magnet("m", 10, 100)])
  figures.deliveries = [Delivery { day: 10, liters: 115 }]
  expect calendar(figures) == ["###......#####"]
  figures.store.reserve = 0.001
  expect calendar(figures) == ["###.......####"]
  figures.store.reserve = 4.001
  expect calendar(figures) == ["###..........."]
}

test "a cold magnet may use the reserve" {
  var figures = plain(14, [magnet("m", 10)])
  figures.store.reserve = 14
  expect calendar(figures) == ["##############"]
}

test "a cold magnet is never given up to cool a warm one" {
  pair = [magnet("warm", 0, 100), magnet("cold", 10, 1)]
  expect calendar(plain(124.999, pair)) == ["..............", "##############"]
  expect calendar(plain(137.999, pair)) == [".#############", "##############"]
  expect calendar(plain(138, pair)) == ["##############", "##############"]
}
