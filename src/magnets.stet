// Decides which magnets stay cold. Experiments have no part in it.
import ./department { Department }
import ./fills { Hold, shortfall }
import ./schedule { Schedule, are_for_magnets }
import ./units { Liters }

pub data Choice {
  schedule: Schedule,
  is_cut_short: Bool,  // the trials ran out, so a cheaper choice may exist
}

// The plan if every experiment is postponed. Fails if the figures contradict each other.
pub fn plan_alone(department: Department, max_trials: Int) -> Choice {
  claim succeeds == department.is_consistent()
  claim if succeeds {
    result.schedule.ledger.department == department
      and result.schedule.promises_cold_days()
      and result.schedule.is_for_magnets()
  }

  var choice = choose(Schedule(department), max_trials)
  salvage(edit choice.schedule)
  choice.schedule.spare_reserve()
  choice.schedule.promise_cold_days()
  choice
}

// A point in the search, at which the first `decided` magnets have each been kept or given up.
data Branch {
  decided: Size = 0,
  kept: List<Hold>,
  cooldown: Liters = 0,  // of those given up
  given_up: Int = 0,
}

fn Branch.beats(self, best: Branch?) -> Bool {
  other = best else return true
  (@cooldown, @given_up) < (other.cooldown, other.given_up)
}

// Keeps as many of the cold magnets as it can for the whole plan, giving up the set that costs the
// least to cool again. That's a knapsack problem, so it's a branch-and-bound search. Its first
// answer is the greedy one, which it always finishes, and it improves on that until it has tried
// `max_trials` sets.
pub fn choose(empty: Schedule, max_trials: Int) -> Choice {
  claim result.schedule.ledger.department == empty.ledger.department
  claim if empty.is_for_magnets() { result.schedule.is_for_magnets() }

  (safe, needy) = whole_plan_holds(empty)
  if empty.adding(safe + needy) is some(schedule) {
    return Choice { schedule, is_cut_short: false }
  }

  var open: List<Branch> = [Branch { kept: safe }], best: Branch? = none, trials = 0
  while best is none or trials < max_trials {
    invariant every each in open { are_for_magnets(each.kept, empty.ledger.department) }
    invariant if best is some(found) { are_for_magnets(found.kept, empty.ledger.department) }

    branch = open.pop() else break
    if not branch.beats(best) { continue }
    hold = needy.get(branch.decided) else {
      best = branch
      continue
    }

    decided = branch.decided + 1
    cooldown = branch.cooldown + empty.ledger.department.instruments[hold.instrument].cooldown
    open.push(Branch { ..branch, decided, cooldown, given_up: branch.given_up + 1 })

    kept = branch.kept + [hold]
    trials += 1
    if empty.adding(kept) is not none { open.push(Branch { ..branch, decided, kept }) }
  }

  is_cut_short = open.any(branch => branch.beats(best))
  winner = best else panic("giving up every needy magnet is always an answer")
  schedule = empty.adding(winner.kept) else panic("these holds were tried, or need no fills")
  Choice { schedule, is_cut_short }
}

// A hold for each cold magnet that needs no fill, and one for each that does. Of the latter, those
// that save the most cooldown for each liter come first.
fn whole_plan_holds(schedule: Schedule) -> (List<Hold>, List<Hold>) {
  claim are_for_magnets(result.0, schedule.ledger.department)
  claim are_for_magnets(result.1, schedule.ledger.department)

  instruments = schedule.ledger.department.instruments
  last = schedule.ledger.department.last_day()
  needs = instruments.map(each => shortfall(each, each.level, last))
  var safe = List<Hold>(), needy = List<Hold>()
  for at, each in instruments {
    if not each.is_magnet() or each.level == 0 { continue }
    hold = Hold { instrument: at, first: 1, last }
    if needs[at] == 0 { safe.push(hold) } else { needy.push(hold) }
  }

  needy.sort_by(
    hold => -F64(instruments[hold.instrument].cooldown.units) / F64(needs[hold.instrument].units)
  )
  (safe, needy)
}

// Spends what's left on the magnets that would end the plan warm, the dearest first. Each is kept
// cold for as long as it can be, since more helium may yet turn up. Then each is cooled again on
// the first day from which it can stay cold without touching the reserve.
fn salvage(edit schedule: Schedule) {
  proved require schedule.is_for_magnets()
  claim schedule.ledger.department == old schedule.ledger.department
  claim schedule.promises_cold_days() and schedule.is_for_magnets()

  for magnet in ending_warm(schedule) { prolong(edit schedule, magnet) }
  for magnet in ending_warm(schedule) { cool_again(edit schedule, magnet) }
  schedule.promise_cold_days()
}

fn ending_warm(schedule: Schedule) -> List<Size> {
  claim every at in result { schedule.ledger.department.has_magnet_at(at) }

  instruments = schedule.ledger.department.instruments
  var warm = List<Size>()
  for at, each in instruments {
    if each.is_magnet() and schedule.ledger.level(at) == 0 { warm.push(at) }
  }

  warm.sorted_by(at => -instruments[at].cooldown.units)
}

fn prolong(edit schedule: Schedule, magnet: Size) {
  proved require schedule.ledger.department.has_magnet_at(magnet), schedule.is_for_magnets()
  claim schedule.is_for_magnets()
  claim schedule.ledger.department == old schedule.ledger.department

  warm_on = schedule.ledger.first_warm_day(magnet) else return
  if warm_on == 0 { return }

  var low = warm_on - 1, high = schedule.ledger.department.last_day(), longest = schedule
  while low < high {
    last = (low + high + 1) / 2
    if schedule.adding([Hold { instrument: magnet, first: 1, last }]) is some(longer) {
      low = last
      longest = longer
    } else {
      high = last - 1
    }
  }

  schedule = longest
}

fn cool_again(edit schedule: Schedule, magnet: Size) {
  proved require schedule.ledger.department.has_magnet_at(magnet), schedule.is_for_magnets()
  claim schedule.is_for_magnets()
  claim schedule.ledger.department == old schedule.ledger.department
  claim schedule.ledger.keeps_cold_days_of(old schedule.ledger)

  schedule.promise_cold_days()
  warm_on = schedule.ledger.first_warm_day(magnet) else return
  last = schedule.ledger.department.last_day()
  reserve = schedule.ledger.department.store.reserve
  for first in warm_on + 1..=last {
    cooled = schedule.adding([Hold { instrument: magnet, first, last }], reserve) else continue
    schedule = cooled
    return
  }
}
