// The department's books, a day at a time. A planner only proposes fills, and the ledger works out
// all that follows from them, so its claims hold for any planner.
import ./cryostat { Entry, pass_day }
import ./department { Department, Instrument, Mistake }
import ./units { Liters, Percent, share }

// Gas is measured by the liquid that it came from.
pub data Day {
  delivered: Liters = 0,
  intake: Liters = 0,     // the gas that went into the liquefier
  liquefied: Liters = 0,  // the part of it that reached the store
  store_loss: Liters = 0,
  recovered: Liters,
  entries: List<Entry>,  // in the order of the department's instruments
  store: Liters,         // at the end of the day
  gas: Liters,           // at the end of the day
}

pub fn Day.in_instruments(self) -> Liters { @entries.sum(entry => entry.closing) }

pub spec fn Day.held(self) -> Liters { @store + @gas + @entries.sum(entry => entry.closing) }

pub spec fn Day.lost(self) -> Liters {
  @store_loss + (@intake - @liquefied) + @entries.sum(entry => entry.vented)
}

// The day holds the department's opening stocks, and nothing moves on it.
spec fn Day.opens(self, department: Department) -> Bool {
  @store == department.store.level
    and @gas == department.liquefier.gas
    and @recovered == @gas
    and @delivered == 0
    and @intake == 0
    and @liquefied == 0
    and @store_loss == 0
    and @entries
      == department.instruments.map(each => Entry { opening: each.level, closing: each.level })
}

// The store and the gas change by just what the day records, and neither is overdrawn.
spec fn Day.follows(self, before: Day) -> Bool {
  @store
      == before.store + @delivered + @liquefied - @entries.sum(entry => entry.drawn) - @store_loss
    and @gas == before.gas + @recovered - @intake
    and @recovered == @entries.sum(entry => entry.recovered)
    and @store >= 0
    and @store_loss >= 0
    and 0 <= @liquefied <= @intake
    and @entries.size == before.entries.size
    and every at, entry in @entries {
      entry.opening == before.entries[at].closing and entry.balances()
    }
}

// The liquefier gives its yield, rounded down, and the store boils off its rate or all that's left.
spec fn Day.has_losses_of(self, department: Department) -> Bool {
  @liquefied.units == @intake.units * department.liquefier.yield_percent.units / 10_000
    and @store_loss == min(@store + @store_loss, department.store.boil_off)
}

pub fn Day.fills_experiment(self, instruments: [Instrument]) -> Bool {
  require @entries.size == instruments.size
  claim result
    == any at, entry in @entries { entry.drawn > 0 and instruments[at].role is not :magnet }

  for at, entry in @entries {
    if entry.is_fill() and not instruments[at].is_magnet() { return true }
  }

  false
}

pub fn Day.has_safe_magnets(self, instruments: [Instrument]) -> Bool {
  require @entries.size == instruments.size
  claim result == every at, instrument in instruments {
    if instrument.role is :magnet { @entries[at].closing >= instrument.minimum }
  }

  for at, instrument in instruments {
    if instrument.is_magnet() and @entries[at].closing < instrument.minimum { return false }
  }

  true
}

// days[n] is day n. Day 0 holds the opening stocks.
pub type Ledger {
  pub readonly department: Frozen<Department>,
  pub readonly days: List<Day>,
  recovery: List<Percent>,  // for each instrument, to save looking up its lab every day
  has_filled_experiment: Bool = false,
}
  claim @department.is_consistent()
  claim @days.size >= 1
  claim every day in @days {
    day.entries.size == @department.instruments.size and day.recovered >= 0
  }
  // The only helium that comes in is what the figures give.
  claim @days[0].opens(@department)
  claim every n in 1..@days.size {
    @days[n].delivered
      == @department.deliveries.filter(each => each.day == n).sum(each => each.liters)
  }
  // Every milliliter is accounted for, each day and over the whole plan.
  claim every n in 1..@days.size { @days[n].follows(@days[n - 1]) }
  claim @days[0].held() + @days.sum(day => day.delivered)
    == @days[@days.size - 1].held() + @days.sum(day => day.lost())
  // Nothing is overfilled, or cold and below its minimum.
  claim every n in 1..@days.size {
    every at, entry in @days[n].entries { entry.suits(@department.instruments[at]) }
  }
  // Each fill loses what the transfer figures say, and gas is recovered at its own lab's rate.
  claim @recovery.size == @department.instruments.size
  claim every at, instrument in @department.instruments {
    every lab in @department.labs {
      if lab.name == instrument.lab { @recovery[at] == lab.recovery_percent }
    }
  }
  claim every n in 1..@days.size {
    every at, entry in @days[n].entries {
      entry.pays(@department.transfer) and entry.recovers(@recovery[at])
    }
  }
  claim every n in 1..@days.size { @days[n].has_losses_of(@department) }
  // The liquefier takes all the gas that has waited long enough, up to its daily limit.
  claim every n in 1..@days.size {
    @days[n].intake == min(
      @days[..max(0, n + 1 - @department.liquefier.delay_days)].sum(day => day.recovered)
        - @days[..n].sum(day => day.intake),
      @department.liquefier.daily_limit,
    )
  }
  // By any day, the liquefier has only taken gas that was recovered at least its delay earlier.
  claim every n in 1..=@days.size {
    @days[..n].sum(day => day.intake)
      <= @days[..max(0, n - @department.liquefier.delay_days)].sum(day => day.recovered)
  }
  // From the day of any experiment's fill onward, every magnet is at or above its minimum.
  claim every n in 1..@days.size {
    if @days[n].fills_experiment(@department.instruments) {
      @has_filled_experiment
        and every later in n..@days.size { @days[later].has_safe_magnets(@department.instruments) }
    }
  }

// Fails if the figures contradict each other.
pub fn Ledger.new(department: Department) -> Ledger fails Mistake {
  claim succeeds == department.is_consistent()
  claim if succeeds { result.days.size == 1 and result.department == department }

  department.validate()
  opening = Day {
    recovered: department.liquefier.gas,
    entries: department.instruments.map(each => Entry { opening: each.level, closing: each.level }),
    store: department.store.level,
    gas: department.liquefier.gas,
  }

  recovery =
    department.instruments.map(each => department.labs[department.lab_of(each)].recovery_percent)
  Ledger { department: Frozen.of(department), days: [opening], recovery }
}

// The number of the next day to be recorded.
pub fn Ledger.today(self) -> Size { @days.size }

pub fn Ledger.is_complete(self) -> Bool { @today() == @department.last_day() + 1 }

pub fn Ledger.latest(self) -> read Day { @days[@days.size - 1] }

pub fn Ledger.level(self, instrument: Size) -> Liters { @latest().entries[instrument].closing }

// It's 0 for an instrument that was warm to begin with.
pub fn Ledger.first_warm_day(self, instrument: Size) -> Size? {
  @days.find_where(day => day.entries[instrument].closing == 0)
}

// Each magnet is at or above its minimum on every day that it ends cold in the other ledger.
pub spec fn Ledger.keeps_cold_days_of(self, other: Ledger) -> Bool {
  @department == other.department
    and @days.size == other.days.size
    and every at, instrument in @department.instruments {
      every n in 1..@days.size {
        if instrument.role is :magnet and other.days[n].entries[at].closing > 0 {
          @days[n].entries[at].closing >= instrument.minimum
        }
      }
    }
}

// The liquefier takes all the gas that has waited long enough, up to its daily limit.
fn Ledger.intake(self) -> Liters {
  liquefier = @department.liquefier
  waited = @days[..max(0, @today() + 1 - liquefier.delay_days)].sum(day => day.recovered)
  min(waited - @days.sum(day => day.intake), liquefier.daily_limit)
}

// What today's fills can draw on, since deliveries and the liquefier's output come first.
pub fn Ledger.available(self) -> Liters {
  @latest().store
    + @department.delivered_on(@today())
    + share(@intake(), @department.liquefier.yield_percent)
}

pub type Refusal = overdrawn | magnet_unprotected

// Records today, on which each instrument receives its item of `orders`.
pub fn Ledger.record(edit self, orders: [Liters]) fails Refusal {
  require orders.size == @department.instruments.size
  claim @department == old @department
  claim @days.size == old @days.size + (if succeeds { 1 } else { 0 })
  claim @days[..old @days.size] == old @days

  // An instrument that's given enough stays cold.
  claim if succeeds {
    every at, instrument in @department.instruments {
      if (old self).level(at) + orders[at] - instrument.boil_off >= instrument.minimum {
        @level(at) >= instrument.minimum
      }
    }
  }

  // Nothing is filled without an order.
  claim if succeeds {
    every at, entry in @latest().entries {
      if entry.drawn > 0 { orders[at] > 0 }
    }
  }

  entries = @entries_for(orders)
  left = left_after(entries, @available()) else fail Refusal.overdrawn

  intake = @intake()
  store_loss = min(left, @department.store.boil_off)
  recovered = entries.sum(entry => entry.recovered)
  day = Day {
    delivered: @department.delivered_on(@today()),
    intake,
    liquefied: share(intake, @department.liquefier.yield_percent),
    store_loss,
    recovered,
    entries,
    store: left - store_loss,
    gas: @latest().gas + recovered - intake,
  }

  has_filled_experiment = @has_filled_experiment or day.fills_experiment(@department.instruments)
  if has_filled_experiment and not day.has_safe_magnets(@department.instruments) {
    fail Refusal.magnet_unprotected
  }

  @has_filled_experiment = has_filled_experiment
  @days.push(day)
}

// What the entries' draws leave in the store, or none if it hasn't enough for them.
fn left_after(entries: [Entry], available: Liters) -> Liters? {
  require available >= 0
  proved require every entry in entries { entry.drawn >= 0 }
  spec drawn = entries.sum(entry => entry.drawn)
  claim if result is some(rest) { 0 <= rest == available - drawn } else { drawn > available }
  claim never panics

  var left = available
  for entry in entries {
    if entry.drawn > left { return none }
    left -= entry.drawn
  }

  left
}

fn Ledger.entries_for(self, orders: [Liters]) -> List<Entry> {
  require orders.size == @department.instruments.size
  spec before = @latest().entries
  claim result.size == before.size
  claim every at, entry in result {
    entry.opening == before[at].closing
      and entry.received == orders[at]
      and entry.balances()
      and entry.suits(@department.instruments[at])
      and entry.pays(@department.transfer)
      and entry.recovers(@recovery[at])
  }

  claim every at, instrument in @department.instruments {
    if before[at].closing + orders[at] - instrument.boil_off >= instrument.minimum {
      result[at].closing >= instrument.minimum
    }
  }

  claim result.sum(entry => entry.recovered) >= 0
  claim before.sum(entry => entry.closing) + result.sum(entry => entry.drawn)
    == result.sum(entry => entry.closing)
      + result.sum(entry => entry.recovered)
      + result.sum(entry => entry.vented)

  var entries = List<Entry>()
  entries.reserve(orders.size)
  for at, instrument in @department.instruments {
    invariant before[..at].sum(entry => entry.closing) + entries.sum(entry => entry.drawn)
      == entries.sum(entry => entry.closing)
        + entries.sum(entry => entry.recovered)
        + entries.sum(entry => entry.vented)

    entries.push(pass_day(instrument, @department.transfer, @recovery[at], @level(at), orders[at]))
  }

  entries
}
