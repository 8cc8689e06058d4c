// Finds fills that keep chosen instruments cold on chosen days.
//
// Large fills lose the least in transfer, but can leave nothing in the store for the next
// instrument. No one size suits every shortage, so a few policies are tried in turn.
import ./cryostat { arriving_from, draw_for }
import ./department { Instrument, Positive }
import ./ledger { Ledger }
import ./units { Liters }

// A promise to keep an instrument cold from the day `first` through the day `last`.
pub data Hold { instrument: Size, first: Int, last: Int }

pub spec fn is_promised(holds: [Hold], instrument: Int, day: Int) -> Bool {
  any hold in holds {
    hold.instrument == instrument and hold.first <= day <= hold.last
  }
}

// The first three wait until the day on which an instrument would fall below its minimum.
type Policy =
  | brim              // fill a magnet to the top, and an experiment for its run
  | ration(Positive)  // fill for at most this many days
  | shared            // fill for as long as the store can carry everyone
  | early             // share out a delivery as it comes, before it can boil away in the store
  | thrifty           // fill for all of a hold, and fill everyone once that would finish the plan
  | top_up            // share out all that the store has, every morning

// Those that tend to take fewer fills come first. The last two make sure that a magnet is never
// lost if simply filling it each morning would have done.
const policies: List<Policy> = [
  :brim,
  :shared,
  :ration(28),
  :early,
  :ration(7),
  :ration(3),
  :thrifty,
  :ration(1),
  :top_up,
]

pub spec fn is_kept(ledger: Ledger, hold: Hold) -> Bool {
  hold.instrument < ledger.department.instruments.size and every n in 1..ledger.days.size {
    if hold.first <= n <= hold.last {
      ledger.days[n].entries[hold.instrument].closing
        >= ledger.department.instruments[hold.instrument].minimum
    }
  }
}

pub spec fn fills_only_under(ledger: Ledger, holds: [Hold]) -> Bool {
  every n in 1..ledger.days.size {
    every at, entry in ledger.days[n].entries {
      if entry.drawn > 0 { is_promised(holds, at, n) }
    }
  }
}

// Completes a new ledger so that it keeps every hold and ends with `reserve` in the store, or
// returns none if no policy does.
pub fn keep_cold(opening: Ledger, holds: [Hold], reserve: Liters = 0) -> Ledger? {
  require opening.today() == 1
  require holds.all(hold => hold.instrument < opening.department.instruments.size)
  claim if result is some(ledger) {
    ledger.department == opening.department
      and ledger.is_complete()
      and fills_only_under(ledger, holds)
      and ledger.latest().store >= reserve
      and every hold in holds { is_kept(ledger, hold) }
  }

  for policy in policies {
    ledger = follow(policy, opening, holds) else continue
    if ledger.latest().store >= reserve { return ledger }
  }

  none
}

fn follow(policy: Policy, opening: Ledger, holds: [Hold]) -> Ledger? {
  require opening.today() == 1
  require holds.all(hold => hold.instrument < opening.department.instruments.size)
  claim if result is some(ledger) {
    ledger.department == opening.department
      and ledger.is_complete()
      and fills_only_under(ledger, holds)
      and every hold in holds { is_kept(ledger, hold) }
  }

  var ledger = copy opening
  while not ledger.is_complete() {
    ledger.record(orders_for(policy, ledger, holds)) catch _ { return none }
  }

  ledger
}

// Today's orders are enough for the hold.
spec fn covers(orders: [Liters], ledger: Ledger, hold: Hold) -> Bool {
  at = hold.instrument
  instruments = ledger.department.instruments
  if not hold.first <= ledger.today() <= hold.last { return true }
  at < orders.size
    and at < instruments.size
    and ledger.level(at) + orders[at] - instruments[at].boil_off >= instruments[at].minimum
}

fn orders_for(policy: Policy, ledger: Ledger, holds: [Hold]) -> List<Liters> {
  claim result.size == ledger.department.instruments.size
  claim every hold in holds { covers(result, ledger, hold) }
  claim every at, order in result {
    if order > 0 { is_promised(holds, at, ledger.today()) }
  }

  var orders = first_orders(policy, ledger, holds)
  if policy is :thrifty {
    enlarge(edit orders, thrifty_wishes(ledger, holds, orders), ledger)
  }

  if policy is :top_up {
    days = reach(ledger, holds, empties_store: true)
    enlarge(edit orders, wishes_for(ledger, holds, days), ledger)
    enlarge(edit orders, wishes_for(ledger, holds, days + 1), ledger)
  }

  orders
}

// The whole order under most policies, and just enough for today under those that enlarge it.
fn first_orders(policy: Policy, ledger: Ledger, holds: [Hold]) -> List<Liters> {
  claim result.size == ledger.department.instruments.size
  claim every hold in holds { covers(result, ledger, hold) }
  claim every at, order in result {
    if order > 0 { is_promised(holds, at, ledger.today()) }
  }

  instruments = ledger.department.instruments
  today = ledger.today()
  fills_early = policy is :early and (today == 1 or ledger.department.delivered_on(today) > 0)
  var orders = List.filled(instruments.size, Liters.units(0)), common_reach: Int? = none
  for hold in holds {
    invariant orders.size == instruments.size and every order in orders { order >= 0 }
    invariant if common_reach is some(known) { known >= 1 }

    if not hold.first <= today <= hold.last { continue }
    instrument = instruments[hold.instrument]
    level = ledger.level(hold.instrument)
    if shortfall(instrument, level, 1) == 0 and not fills_early { continue }

    days_left = hold.last - today + 1
    days = match policy {
      :brim => days_left
      :thrifty | :top_up => 1
      :ration(most) => min(most, days_left)
      :shared | :early => {
        most = common_reach else reach(ledger, holds, fills_early)
        common_reach = most
        min(most, days_left)
      }
    }

    room = room_in(ledger, hold.instrument)
    to_brim = policy is :brim and instrument.is_magnet()
    orders[hold.instrument] = if to_brim {
      room
    } else {
      min(shortfall(instrument, level, days), room)
    }
  }

  orders
}

// An instrument waits until it's due, when it has the most room, unless everyone can have their
// last fill today. Then nothing that they need is left to boil away in the store.
fn thrifty_wishes(ledger: Ledger, holds: [Hold], due: [Liters]) -> List<Liters> {
  claim result.size == ledger.department.instruments.size
  claim every at, wish in result {
    if wish > 0 { is_promised(holds, at, ledger.today()) }
  }

  days = ledger.department.last_day() - ledger.today() + 1
  wishes = wishes_for(ledger, holds, days)
  all_fit = holds.all(hold => wishes[hold.instrument] <= room_in(ledger, hold.instrument))
  if all_fit and affords(ledger.available(), ledger, holds, days) { return wishes }
  List.filled_by(wishes.size, at => if due[at] > 0 { wishes[at] } else { 0 })
}

// What each instrument that's under a hold today lacks for so many more days of it.
fn wishes_for(ledger: Ledger, holds: [Hold], days: Int) -> List<Liters> {
  claim result.size == ledger.department.instruments.size
  claim every at, wish in result {
    if wish > 0 { is_promised(holds, at, ledger.today()) }
  }

  instruments = ledger.department.instruments
  var wishes = List.filled(instruments.size, Liters.units(0))
  for hold in holds {
    if not hold.first <= ledger.today() <= hold.last { continue }
    at = hold.instrument
    days_left = hold.last - ledger.today() + 1
    wishes[at] = shortfall(instruments[at], ledger.level(at), min(days, days_left))
  }

  wishes
}

// Raises the orders toward the wishes, as far as there's room and the store can pay. Small wishes
// come first, so that as few as possible need another fill.
fn enlarge(edit orders: List<Liters>, wishes: [Liters], ledger: Ledger) {
  require orders.size == wishes.size, wishes.size == ledger.department.instruments.size
  claim orders.size == wishes.size
  claim every at, order in orders {
    (old orders)[at] <= order <= max((old orders)[at], wishes[at])
  }

  var spare = ledger.available(), wanting = List<Size>()
  for at, order in orders {
    spare -= draw_of(ledger, at, order)
    if spare <= 0 { return }
    if wishes[at] > order { wanting.push(at) }
  }

  for at in wanting.sorted_by(each => wishes[each].units) {
    budget = spare + draw_of(ledger, at, orders[at])
    var larger = min(wishes[at], room_in(ledger, at))
    if draw_of(ledger, at, larger) > budget {
      larger =
        min(larger, arriving_from(ledger.department.transfer, budget) - cooling_of(ledger, at))
    }

    if larger <= orders[at] { continue }
    orders[at] = larger
    spare = budget - draw_of(ledger, at, larger)
  }
}

fn room_in(ledger: Ledger, at: Size) -> Liters {
  ledger.department.instruments[at].capacity - ledger.level(at)
}

fn cooling_of(ledger: Ledger, at: Size) -> Liters {
  if ledger.level(at) == 0 { ledger.department.instruments[at].cooldown } else { 0 }
}

// What an order would take from the store today.
fn draw_of(ledger: Ledger, at: Size, order: Liters) -> Liters {
  if order == 0 {
    0
  } else {
    draw_for(ledger.department.transfer, order + cooling_of(ledger, at))
  }
}

// What an instrument at this level lacks to stay safe for so many days.
pub fn shortfall(instrument: Instrument, level: Liters, days: Int) -> Liters {
  claim if days >= 1 { level + result - instrument.boil_off >= instrument.minimum }

  max(instrument.minimum + instrument.boil_off * days - level, 0)
}

// The most days, counting today, for which the liquid on hand should keep every hold. It's at
// least 1, and the ledger refuses the fills if even that is too many.
fn reach(ledger: Ledger, holds: [Hold], empties_store: Bool) -> Int {
  claim result >= 1

  available = ledger.available()
  store_loss: Liters = if empties_store { 0 } else { ledger.department.store.boil_off }
  var low = 1, high = ledger.department.last_day() - ledger.today() + 1
  while low < high {
    days = (low + high + 1) / 2
    budget = available - store_loss * (days - 1)
    if affords(budget, ledger, holds, days) { low = days } else { high = days - 1 }
  }

  low
}

// Stops as soon as the budget is spent, since the estimates' total could overflow.
fn affords(budget: Liters, ledger: Ledger, holds: [Hold], days: Int) -> Bool {
  var left = budget
  for hold in holds {
    left -= estimate(ledger, hold, days)
    if left < 0 { return false }
  }

  true
}

// About how much a hold will draw in the next days. It's exact if transfers lose nothing and the
// hold has begun.
fn estimate(ledger: Ledger, hold: Hold, days: Int) -> Liters {
  today = ledger.today()
  first = max(hold.first, today)
  last = min(hold.last, today + days - 1)
  if last < first { return 0 }

  instrument = ledger.department.instruments[hold.instrument]
  coasted = ledger.level(hold.instrument) - instrument.boil_off * (first - today)
  level: Liters = if first > today and coasted < instrument.minimum { 0 } else { coasted }
  lacking = shortfall(instrument, level, last - first + 1)
  if lacking == 0 { return 0 }

  transfer = ledger.department.transfer
  cooling: Liters = if level == 0 { instrument.cooldown } else { 0 }
  largest_fill = instrument.capacity - min(level, instrument.minimum)
  further_fills = lacking.units.ceil_div(largest_fill.units) - 1
  draw_for(transfer, lacking + cooling) + transfer.loss_per_fill * further_fills
}
