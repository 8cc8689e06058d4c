// Rations a department's liquid helium. This is the library's entry point: give `plan` a
// Department, and read the Plan through its methods.
pub module

import ./src/accounts { account_of }
import ./src/cryostat
import ./src/department
import ./src/experiments
import ./src/ledger
import ./src/magnets
import ./src/units

// What the figures are made of.
pub type Department = department.Department
pub type Store = department.Store
pub type Delivery = department.Delivery
pub type Transfer = department.Transfer
pub type Liquefier = department.Liquefier
pub type Lab = department.Lab
pub type Instrument = department.Instrument
pub type Role = department.Role
pub type Request = department.Request
pub type Mistake = department.Mistake
pub type Weeks = department.Weeks
pub type Positive = department.Positive
pub type Credit = department.Credit
pub type Name = department.Name
pub type Liters = units.Liters
pub type Volume = units.Volume
pub type Hundredths = units.Hundredths
pub type Percent = units.Percent

// What a plan is made of.
pub type Ledger = ledger.Ledger
pub type Day = ledger.Day
pub type Refusal = ledger.Refusal
pub type Entry = cryostat.Entry
pub type Booking = experiments.Booking
pub type Account = accounts.Account

// Enough to finish the search for any thirteen magnets.
pub const default_max_trials = 10_000

// An `instrument` here is a position in `ledger.department.instruments`.
pub type Plan {
  pub readonly ledger: Ledger,
  pub readonly bookings: List<Booking>,
  pub readonly is_cut_short: Bool,  // the search for the cheapest magnets to warm ran out of trials
}
  claim @ledger.days.size == @ledger.department.weeks * 7 + 1
  claim experiments.books_each_once(@bookings, @ledger.department.instruments)
  // An experiment with dates starts no earlier than it asked to, and is safely cold on all of them.
  claim every booking in @bookings {
    if booking.start_day is some(start) {
      booking.request.start_day <= start
        and start + booking.request.days <= @ledger.days.size
        and booking.instrument < @ledger.department.instruments.size
        and every n in start..start + booking.request.days {
          @ledger.days[n].entries[booking.instrument].closing
            >= @ledger.department.instruments[booking.instrument].minimum
        }
    }
  }
  // An experiment gets no fill after its run, and none at all if it has no dates.
  claim every n in 1..@ledger.days.size {
    every at, entry in @ledger.days[n].entries {
      if entry.drawn > 0 {
        @ledger.department.has_magnet_at(at) or experiments.has_run_through(@bookings, at, n)
      }
    }
  }

// Fails only if the figures contradict each other. A shortage, however bad, still has a plan.
pub fn plan(department: Department, max_trials: Positive = default_max_trials) -> Plan
    fails Mistake {
  claim succeeds == department.is_consistent()
  claim if succeeds { result.ledger.department == department }

  // The experiments cost no magnet a day of the cold that it would have if none of them ran.
  claim if succeeds {
    result.ledger.keeps_cold_days_of(magnets.plan_alone(department, max_trials).schedule.ledger)
  }

  choice = magnets.plan_alone(department, max_trials)
  var schedule = choice.schedule
  bookings = experiments.book_all(edit schedule)
  Plan { ledger: schedule.ledger, bookings, is_cut_short: choice.is_cut_short }
}

pub data Fill { day: Size, instrument: Size, entry: Entry }

pub fn Plan.fills(self) -> List<Fill> {
  // Every draw on the store is listed.
  claim every n, day in @ledger.days {
    every at, entry in day.entries {
      if entry.drawn > 0 { result.has(Fill { day: n, instrument: at, entry }) }
    }
  }

  // Each fill is one that the ledger has, on a day of the plan.
  claim every fill in result {
    1 <= fill.day < @ledger.days.size
      and fill.instrument < @ledger.department.instruments.size
      and fill.entry == @ledger.days[fill.day].entries[fill.instrument]
      and fill.entry.drawn > 0
  }

  // They're in order of day and then instrument, so none is listed twice.
  claim every at, fill in result {
    every earlier in result[..at] {
      (earlier.day, earlier.instrument) < (fill.day, fill.instrument)
    }
  }

  var fills = List<Fill>()
  for day, record in @ledger.days {
    for instrument, entry in record.entries {
      if entry.is_fill() { fills.push(Fill { day, instrument, entry }) }
    }
  }

  fills
}

pub data Warming { day: Size, instrument: Size }

// It includes experiments that run dry while they're idle.
pub fn Plan.warmings(self) -> List<Warming> {
  // Whatever starts a day with liquid, and ends it below its minimum, is listed.
  claim every n in 1..@ledger.days.size {
    every at, entry in @ledger.days[n].entries {
      if entry.opening > 0 and entry.closing < @ledger.department.instruments[at].minimum {
        result.has(Warming { day: n, instrument: at })
      }
    }
  }

  // Whatever is listed held liquid that day, had too little to last it, and ends it warm.
  claim every warming in result {
    1 <= warming.day < @ledger.days.size
      and warming.instrument < @ledger.department.instruments.size
      and @ledger.days[warming.day].entries[warming.instrument].runs_out(
        @ledger.department.instruments[warming.instrument]
      )
  }

  // They're in order of day and then instrument, so none is listed twice.
  claim every at, warming in result {
    every earlier in result[..at] {
      (earlier.day, earlier.instrument) < (warming.day, warming.instrument)
    }
  }

  var warmings = List<Warming>()
  for day, record in @ledger.days {
    for instrument, entry in record.entries {
      if entry.is_warming() { warmings.push(Warming { day, instrument }) }
    }
  }

  prove every n, day in @ledger.days {
    every at, entry in day.entries {
      if entry.is_warming() { warmings.has(Warming { day: n, instrument: at }) }
    }
  }

  warmings
}

// The experiments that start late, or not at all.
pub fn Plan.postponed(self) -> List<Booking> {
  claim result == @bookings.filter(
    booking => not (booking.start_day is some(start) and start == booking.request.start_day)
  )

  // An experiment that isn't listed is safely cold on all the days that it asked for.
  claim every at, instrument in @ledger.department.instruments {
    if instrument.role is :experiment(run)
        and every booking in result { booking.instrument != at } {
      every n in run.start_day..run.start_day + run.days {
        @ledger.days[n].entries[at].closing >= instrument.minimum
      }
    }
  }

  @bookings.filter(booking => booking.is_postponed())
}

pub fn Plan.accounts(self) -> List<Account> {
  claim result.size == @ledger.department.labs.size
  claim every at, lab in @ledger.department.labs { result[at].is_right_for(lab, @ledger) }

  List.filled_by(@ledger.department.labs.size, lab => account_of(@ledger, lab))
}
