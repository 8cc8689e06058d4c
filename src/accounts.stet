// Each lab's credit: it earns by returning gas, and pays for its experiments' fills.
import ./ledger { Ledger }
import ./units { Liters }

pub data Account {
  lab: Text,
  opening: Liters,
  returned: Liters = 0,
  for_magnets: Liters = 0,  // drawn from the store free of charge
  for_experiments: Liters = 0,
}

pub fn Account.credit(self) -> Liters { @opening + @returned - @for_experiments }

spec fn returned_by(ledger: Ledger, lab: Text, instrument: Int) -> Liters {
  if not 0 <= instrument < ledger.department.instruments.size { return 0 }
  if ledger.department.instruments[instrument].lab != lab { return 0 }
  ledger.days.sum(day => day.entries[instrument].recovered)
}

pub fn account_of(ledger: Ledger, lab: Size) -> Account {
  require lab < ledger.department.labs.size
  claim result.lab == ledger.department.labs[lab].name
  claim result.opening == ledger.department.labs[lab].credit

  // A lab is credited with all the gas from its own instruments, and with no other.
  claim result.returned == range_list(0, ledger.department.instruments.size)
    .sum(at => returned_by(ledger, result.lab, at))

  name = ledger.department.labs[lab].name
  var account = Account { lab: name, opening: ledger.department.labs[lab].credit }
  for at, instrument in ledger.department.instruments {
    invariant account.returned == range_list(0, at).sum(done => returned_by(ledger, name, done))

    if instrument.lab != name { continue }
    account.returned += ledger.days.sum(day => day.entries[at].recovered)
    drawn = ledger.days.sum(day => day.entries[at].drawn)
    if instrument.is_magnet() {
      account.for_magnets += drawn
    } else {
      account.for_experiments += drawn
    }
  }

  account
}
