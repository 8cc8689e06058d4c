// A plan in the making, which grows by promises that it can keep.
import ./department { Department }
import ./fills { Hold, fills_only_under, is_kept, is_promised, keep_cold }
import ./ledger { Ledger }
import ./units { Liters }

pub type Schedule { pub readonly holds: List<Hold>, pub readonly ledger: Ledger, opening: Ledger }
  claim @ledger.is_complete() and @ledger.department == @opening.department
  claim every hold in @holds { is_kept(@ledger, hold) }
  claim fills_only_under(@ledger, @holds)

// A schedule with no fills. Fails if the figures contradict each other.
pub fn Schedule.new(department: Department) -> Schedule {
  claim succeeds == department.is_consistent()
  claim if succeeds {
    result.ledger.department == department and result.holds.is_empty()
  }

  opening = Ledger(department)
  ledger = keep_cold(opening, []) else panic("a ledger accepts days without fills")
  Schedule { holds: [], ledger, opening }
}

// Plans all the fills again, to keep these holds as well as the earlier ones.
pub fn Schedule.adding(self, more: [Hold], reserve: Liters = 0) -> Schedule? {
  claim if result is some(larger) {
    larger.holds == @holds + more
      and larger.ledger.department == @ledger.department
      and larger.ledger.latest().store >= reserve
  }

  holds = copy @holds + more
  ledger = try keep_cold(@opening, holds, reserve)
  Schedule { holds, ledger, opening: copy @opening }
}

// If the store ends below the reserve, looks for fills that keep the same holds and leave more.
pub fn Schedule.spare_reserve(edit self) {
  proved require @promises_cold_days()
  claim @holds == old @holds and @ledger.keeps_cold_days_of(old @ledger)
  claim @ledger.latest().store >= (old @ledger).latest().store

  while @ledger.latest().store < @ledger.department.store.reserve {
    self = @adding([], @ledger.latest().store + 0.001) else return
  }
}

pub spec fn are_for_magnets(holds: [Hold], department: Department) -> Bool {
  every hold in holds { department.has_magnet_at(hold.instrument) }
}

pub spec fn Schedule.is_for_magnets(self) -> Bool { are_for_magnets(@holds, @ledger.department) }

pub spec fn Schedule.promises_cold_days(self) -> Bool {
  every at, instrument in @ledger.department.instruments {
    every n in 1..@ledger.days.size {
      if instrument.role is :magnet and @ledger.days[n].entries[at].closing > 0 {
        is_promised(@holds, at, n)
      }
    }
  }
}

// A large fill can carry a magnet past the end of its hold, and `adding` would be free to take
// those days back. This replaces the holds with ones for all the days that magnets are now cold.
pub fn Schedule.promise_cold_days(edit self) {
  proved require @is_for_magnets()
  claim @ledger == old @ledger
  claim @promises_cold_days() and @is_for_magnets()

  prove every n in 1..@ledger.days.size {
    every at, entry in @ledger.days[n].entries {
      if entry.drawn > 0 { @ledger.department.has_magnet_at(at) and entry.closing > 0 }
    }
  }

  var holds = List<Hold>()
  for at, instrument in @ledger.department.instruments {
    invariant every done in 0..at {
      every n in 1..@ledger.days.size {
        if @ledger.department.has_magnet_at(done) and @ledger.days[n].entries[done].closing > 0 {
          is_promised(holds, done, n)
        }
      }
    }

    if instrument.is_magnet() { holds += cold_spells(@ledger, at) }
  }

  @holds = holds
}

// A hold for each unbroken run of days that the instrument ends cold.
fn cold_spells(ledger: Ledger, instrument: Size) -> List<Hold> {
  require instrument < ledger.department.instruments.size
  claim every hold in result { hold.instrument == instrument and is_kept(ledger, hold) }
  claim every n in 1..ledger.days.size {
    if ledger.days[n].entries[instrument].closing > 0 { is_promised(result, instrument, n) }
  }

  var spells = List<Hold>(), first = 1
  while first < ledger.today() {
    // A fresh search doesn't always find this invariant, or the inner loop's.
    invariant first >= 1
      and every hold in spells { hold.instrument == instrument and is_kept(ledger, hold) }
    invariant every n in 1..min(first, ledger.days.size) {
      if ledger.days[n].entries[instrument].closing > 0 { is_promised(spells, instrument, n) }
    }

    var end = first
    while end < ledger.today() and ledger.days[end].entries[instrument].closing > 0 {
      // Whatever ends a day cold is at or above its minimum.
      invariant first <= end <= ledger.days.size and every n in first..end {
        ledger.days[n].entries[instrument].closing
          >= ledger.department.instruments[instrument].minimum
      }

      end += 1
    }

    if end > first { spells.push(Hold { instrument, first, last: end - 1 }) }
    first = end + 1
  }

  spells
}
