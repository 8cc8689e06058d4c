import ./department { Delivery, Department, Instrument }
import ./magnets
import ./samples { experiment, magnet, plain }

fn starts(figures: Department) -> List<Int?> {
  var schedule = magnets.choose(Schedule(figures), 1000).schedule
  book_all(edit schedule).map(booking => booking.start_day)
}

test "an experiment can't have a milliliter that a magnet needs on the last day" {
  pair = [experiment("x", 1, 5), magnet("m", 23)]
  expect starts(plain(36, pair)) == [1]
  expect starts(plain(35.999, pair)) == [none]
}

test "an experiment waits for a delivery, if its run still fits" {
  var figures = plain(0, [experiment("x", 2, 5)])
  figures.deliveries = [Delivery { day: 10, liters: 35 }]
  expect starts(figures) == [10]
  figures.deliveries[0].day = 11
  expect starts(figures) == [none]
}

test "the lab that returns more gas goes first" {
  b_magnet = Instrument { ..magnet("n", 50), lab: "B" }
  var figures =
    plain(35, [magnet("m", 50), b_magnet, experiment("a", 1, 5), experiment("b", 1, 5, "B")])
  figures.labs[1].recovery_percent = 50
  expect starts(figures) == [none, 1]
  figures.labs[0].recovery_percent = 51
  expect starts(figures) == [1, none]
}

test "a lab that has spent its credit waits for its next turn" {
  var figures =
    plain(70, [experiment("a1", 1, 5), experiment("a2", 1, 5), experiment("b", 1, 5, "B")])
  figures.labs[0].credit = 34
  expect starts(figures) == [1, none, 1]
  figures.labs[0].credit = 36
  expect starts(figures) == [1, 1, none]
}

test "a tie goes to the earlier request, and then to the one that's listed first" {
  expect starts(plain(35, [experiment("a", 3, 5), experiment("b", 2, 5), experiment("c", 2, 5)]))
    == [none, 2, none]
}

test "the reserve stops fills, but not a run that needs none" {
  var figures =
    plain(40, [experiment("warm", 1, 5), Instrument { ..experiment("full", 1, 5), level: 15 }])
  figures.store.reserve = 5
  expect starts(figures) == [1, 1]
  figures.store.reserve = each(5.001, 1000)
  expect starts(figures) == [none, 1]
}

test "a waiting experiment is kept cold only if that's cheaper than cooling it again" {
  (start_day, expected) = each((3, 30), (12, 40))
  thirsty = Instrument { ..experiment("x", start_day, 1), level: 10, boil_off: 10 }
  var schedule = Schedule(plain(500, [thirsty]))
  expect not book_all(edit schedule)[0].is_postponed()
  expect drawn_by(schedule, 0).units == expected * 1000
}

test "a run that needs no fill doesn't undo the reserve that an earlier one had to leave" {
  full = Instrument { ..experiment("full", 2, 5), level: 50 }
  var figures = plain(200, [magnet("m", 10), experiment("warm", 1, 5), full])
  figures.store.reserve = 100
  var schedule = magnets.choose(Schedule(figures), 1000).schedule
  expect book_all(edit schedule).all(booking => not booking.is_postponed())
  expect schedule.ledger.latest().store == 151
}
