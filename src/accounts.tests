import ./samples { experiment, magnet, plain }

test "a lab earns its own gas, and pays for experiments but not for magnets" {
  var figures = plain(100, [magnet("m", 10), experiment("x", 1, 2, "B")])
  figures.labs[0].recovery_percent = 100
  figures.labs[1].recovery_percent = 50
  figures.labs[1].credit = 5
  figures.liquefier.gas = 70
  var ledger = Ledger(figures)
  ledger.record([30, 12])
  ledger.record([0, 0])

  a = account_of(ledger, 0)
  b = account_of(ledger, 1)
  expect a == Account { lab: "A", opening: 0, returned: 2, for_magnets: 30 }
  expect b == Account { lab: "B", opening: 5, returned: 11, for_experiments: 32 }
  expect (a.credit(), b.credit()) == (2, -16)
}

test "a lab pays for its experiment's transfer losses too" {
  var figures = plain(100, [experiment("x", 1, 2)])
  figures.transfer.loss_per_fill = 2
  figures.transfer.loss_percent = 20
  var ledger = Ledger(figures)
  ledger.record([12])
  expect (account_of(ledger, 0).credit(), account_of(ledger, 1).credit()) == (-42, 0)
}
