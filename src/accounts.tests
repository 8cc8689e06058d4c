import ./samples { experiment, magnet, plain }

test "a lab earns its own gas, and pays for experiments but not for magnets" {
  var figures = plain(100, [magnet("m", 10), experiment("x", 1, 2, "B")])
  figures.labs[0].recovery_percent = 100
  figures.labs[1].recovery_percent = 50
  figures.labs[1].credit = 5
  figures.liquefier.gas = 70
  var ledger = Ledger(figures)
  ledger.record([30, 12])
  ledger.record([0, 0])

  a = account_of(ledger, 0)
  b = account_of(ledger, 1)
  expect a == Account { lab: "A", opening: 0, returned: 2, for_magnets: 30 }
  expect b == Account { lab: "B", opening: 5, returned: 11, for_experiments: 32 }
  expect (a.credit(), b.credit()) == (2, -16)
}
