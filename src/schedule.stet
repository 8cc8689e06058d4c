// A plan in the making, which grows by promises that it can keep.
import ./department { Department }
import ./fills { Hold, is_kept, keep_cold }
import ./ledger { Ledger }
import ./units { Liters }

pub type Schedule { pub readonly holds: List<Hold>, pub readonly ledger: Ledger, opening: Ledger }
  claim @ledger.is_complete() and @ledger.department == @opening.department
  claim every hold in @holds { is_kept(@ledger, hold) }

// A schedule with no fills. Fails if the figures contradict each other.
pub fn Schedule.new(department: Department) -> Schedule {
  claim if succeeds { result.ledger.department == department }

  opening = Ledger(department)
  ledger = keep_cold(opening, []) else panic("a ledger accepts days without fills")
  Schedule { holds: [], ledger, opening }
}

// Plans all the fills again, to keep these holds as well as the earlier ones.
pub fn Schedule.adding(self, more: [Hold], reserve: Liters = 0) -> Schedule? {
  claim if result is some(larger) {
    larger.holds == @holds + more
      and larger.ledger.department == @ledger.department
      and larger.ledger.latest().store >= reserve
  }

  holds = copy @holds + more
  ledger = try keep_cold(@opening, holds, reserve)
  Schedule { holds, ledger, opening: copy @opening }
}
