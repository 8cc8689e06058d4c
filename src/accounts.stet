// Each lab's credit: it earns by returning gas, and pays for its experiments' fills.
import ./department { Lab }
import ./ledger { Ledger }
import ./units { Liters }

pub data Account {
  lab: Text,
  opening: Liters,
  returned: Liters = 0,
  for_magnets: Liters = 0,  // drawn from the store free of charge
  for_experiments: Liters = 0,
}

pub fn Account.credit(self) -> Liters {
  claim result + @for_experiments == @opening + @returned

  @opening + @returned - @for_experiments
}

spec fn returned_by(ledger: Ledger, lab: Text, instrument: Int) -> Liters {
  if not 0 <= instrument < ledger.department.instruments.size { return 0 }
  if ledger.department.instruments[instrument].lab != lab { return 0 }
  ledger.days.sum(day => day.entries[instrument].recovered)
}

spec fn drawn_by(ledger: Ledger, lab: Text, instrument: Int, for_magnet: Bool) -> Liters {
  if not 0 <= instrument < ledger.department.instruments.size { return 0 }
  if ledger.department.instruments[instrument].lab != lab { return 0 }
  if (ledger.department.instruments[instrument].role is :magnet) != for_magnet { return 0 }
  ledger.days.sum(day => day.entries[instrument].drawn)
}

// The account has all the gas and all the draws of the lab's own instruments, and of no other.
pub spec fn Account.is_right_for(self, lab: Lab, ledger: Ledger) -> Bool {
  instruments = range_list(0, ledger.department.instruments.size)
  @lab == lab.name
    and @opening == lab.credit
    and @returned == instruments.sum(at => returned_by(ledger, lab.name, at))
    and @for_magnets == instruments.sum(at => drawn_by(ledger, lab.name, at, for_magnet: true))
    and @for_experiments == instruments.sum(at => drawn_by(ledger, lab.name, at, for_magnet: false))
}

pub fn account_of(ledger: Ledger, lab: Size) -> Account {
  require lab < ledger.department.labs.size
  claim result.is_right_for(ledger.department.labs[lab], ledger)

  name = ledger.department.labs[lab].name
  var account = Account { lab: name, opening: ledger.department.labs[lab].credit }
  for at, instrument in ledger.department.instruments {
    invariant account.returned == range_list(0, at).sum(done => returned_by(ledger, name, done))
    invariant account.for_magnets
      == range_list(0, at).sum(done => drawn_by(ledger, name, done, for_magnet: true))
    invariant account.for_experiments
      == range_list(0, at).sum(done => drawn_by(ledger, name, done, for_magnet: false))

    if instrument.lab != name { continue }
    account.returned += ledger.days.sum(day => day.entries[at].recovered)
    drawn = ledger.days.sum(day => day.entries[at].drawn)
    if instrument.is_magnet() {
      account.for_magnets += drawn
    } else {
      account.for_experiments += drawn
    }
  }

  account
}
