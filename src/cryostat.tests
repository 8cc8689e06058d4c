import ./samples { magnet }

const line = Transfer { loss_per_fill: 2, loss_percent: 20 }

test "a fill pays both transfer losses, and the lab recovers its part of the gas" {
  expect pass_day(magnet("m", 10), line, 50, 10, 40) == Entry {
    opening: 10,
    drawn: 52,
    received: 40,
    transfer_loss: 12,
    boiled_off: 1,
    recovered: 6.5,
    vented: 6.5,
    closing: 49,
  }
}

test "a warm instrument is cooled before it holds anything" {
  entry = pass_day(magnet("m", 0), line, 0, 0, 20)
  expect (entry.drawn, entry.cooling, entry.closing) == (652, 500, 19)
}

test "the minimum itself is safe, and a milliliter less isn't" {
  safe = pass_day(magnet("m", 11), line, 100, 11, 0)
  expect safe.closing == 10 and not safe.is_warming() and not safe.is_fill()
  short = pass_day(magnet("m", 11), line, 100, 10.999, 0)
  expect short.is_warming() and short.recovered == 10.999
}

test "an instrument that's already warm isn't warmed again" {
  expect not pass_day(magnet("m", 0), line, 100, 0, 0).is_warming()
}

test "losses round up" { expect draw_for(line, 0.001) == 2.002 }

test "the largest fill through the worst line doesn't overflow" {
  huge = Instrument { ..magnet("m", 0, 10_000_000), capacity: 10_000_000 }
  worst = Transfer { loss_per_fill: 10_000_000, loss_percent: 99.99 }
  expect pass_day(huge, worst, 100, 0, 10_000_000).drawn == 200_010_000_000
}
