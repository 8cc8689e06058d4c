// Slow and obvious answers to compare with. Nothing here calls the planner's code.
import ./department { Department }
import ./units { Liters }

// With no losses and no recovery, some plan keeps these instruments cold just if, by each day, as
// much has arrived or been liquefied as they've run short of.
pub fn can_keep(figures: Department, kept: [Int]) -> Bool {
  for day in 1..=figures.weeks * 7 {
    most = figures.liquefier.daily_limit.units * max(0, day - figures.liquefier.delay_days + 1)
    var spare = figures.store.level.units + min(figures.liquefier.gas.units, most)
    for delivery in figures.deliveries {
      if delivery.day <= day { spare += delivery.liters.units }
    }

    for at in kept {
      each = figures.instruments[at]
      spare -= max(0, each.minimum.units + each.boil_off.units * day - each.level.units)
    }

    if spare < 0 { return false }
  }

  true
}

// The least cooldown, in milliliters, of any set of magnets whose loss saves the rest.
pub fn cheapest_loss(figures: Department) -> Int {
  var cheapest = Int.max_value()
  for subset in 0..1 << figures.instruments.size {
    var kept = List<Int>(), cost = 0
    for at, each in figures.instruments {
      if ((subset >> at) & 1) == 1 { kept.push(at) } else { cost += each.cooldown.units }
    }

    if can_keep(figures, kept) { cheapest = min(cheapest, cost) }
  }

  cheapest
}

// A store that keeps every instrument cold with no other supply, if only whole fills have a loss.
// It pays for the fewest fills that the vessels allow, and boils off until the last of them fits.
pub fn store_for_fewest_fills(figures: Department) -> Liters {
  var drawn = Liters.units(0), last_fill = 1
  for each in figures.instruments {
    var level: Liters = each.level
    for day in 1..=figures.weeks * 7 {
      enough = each.minimum + each.boil_off * (figures.weeks * 7 - day + 1)
      if level >= enough { break }
      if enough <= each.capacity or level - each.boil_off < each.minimum {
        drawn += min(enough, each.capacity) - level + figures.transfer.loss_per_fill
        level = min(enough, each.capacity)
        last_fill = max(last_fill, day)
      }

      level -= each.boil_off
    }
  }

  drawn + figures.store.boil_off * (last_fill - 1)
}

// Each morning, an instrument gets just what it lacks for the day, or all that the store can give.
pub type Habit = least | most

// Whether these cold instruments would last if each was filled every morning, and nothing else got
// a fill. That takes no planning, and pays a fill's loss as often as it can be paid.
pub fn daily_fills_suffice(figures: Department, kept: [Int], habit: Habit = :least) -> Bool {
  left_by_daily_fills(figures, kept, habit) is not none
}

// The milliliters that the store then ends with, or none if it runs out.
pub fn left_by_daily_fills(figures: Department, kept: [Int], habit: Habit = :least) -> Int? {
  (transfer, liquefier) = (figures.transfer, figures.liquefier)
  var store = figures.store.level.units, levels = figures.instruments.map(each => each.level.units)
  var ready = 0, returned_on: List<Int> = [liquefier.gas.units]
  for day in 1..=figures.weeks * 7 {
    if day >= liquefier.delay_days { ready += returned_on[day - liquefier.delay_days] }
    intake = min(ready, liquefier.daily_limit.units)
    ready -= intake
    store += intake * liquefier.yield_percent.units / 10_000
    store += figures.deliveries.filter(each => each.day == day).sum(each => each.liters.units)

    returned_on.push(0)
    for at, each in figures.instruments {
      lacking = max(0, each.minimum.units + each.boil_off.units - levels[at])
      var gas = each.boil_off.units
      through = 10_000 - transfer.loss_percent.units
      on_offer = (store - transfer.loss_per_fill.units) * through / 10_000
      received = match habit {
        :least => lacking
        :most => max(lacking, min(on_offer, each.capacity.units - levels[at]))
      }

      if received > 0 and kept.has(at) {
        drawn = (received * 10_000).ceil_div(through) + transfer.loss_per_fill.units
        store -= drawn
        levels[at] += drawn
        gas += drawn - received
      } else if lacking > 0 {
        gas = levels[at]
      }

      levels[at] -= gas
      lab = figures.labs.first_where(one => one.name == each.lab) else panic("no such lab")
      returned_on[day] += gas * lab.recovery_percent.units / 10_000
    }

    if store < 0 { return none }
    store = max(0, store - figures.store.boil_off.units)
  }

  store
}

pub data Draw { day: Int, instrument: Int, liters: Liters }

// What happens to someone who carries out a list of fills. Volumes are in milliliters.
pub data Replay {
  store: Int,
  levels: List<List<Int>>,          // by day, and then by instrument
  warmings: List<(Int, Int)> = [],  // the day and the instrument
  returned: Map<Text, Int> = Map(),
}

// Pours each fill's draw by README.md's rules, with none of the ledger's code.
pub fn replay(figures: Department, fills: [Draw]) -> Replay {
  var levels = figures.instruments.map(each => each.level.units)
  var seen = Replay { store: figures.store.level.units, levels: [levels] }
  var ready = 0
  var ready_on = Map.of_pairs([(Int(figures.liquefier.delay_days), figures.liquefier.gas.units)])
  for day in 1..=figures.weeks * 7 {
    ready += ready_on.get(day) else 0
    intake = min(ready, figures.liquefier.daily_limit.units)
    ready -= intake
    seen.store += intake * figures.liquefier.yield_percent.units / 10_000
    for delivery in figures.deliveries {
      if delivery.day == day { seen.store += delivery.liters.units }
    }

    for at, each in figures.instruments {
      before = levels[at]
      drawn = fills
        .filter(fill => fill.day == day and fill.instrument == at)
        .sum(fill => fill.liters.units)
      if drawn > 0 {
        sent = drawn - figures.transfer.loss_per_fill.units
        levels[at] += sent * (10_000 - figures.transfer.loss_percent.units) / 10_000
        if before == 0 { levels[at] -= each.cooldown.units }
        seen.store -= drawn
        expect seen.store >= 0 and before < levels[at] <= each.capacity.units
      }

      levels[at] -= each.boil_off.units
      if levels[at] < each.minimum.units {
        expect drawn == 0
        if before > 0 { seen.warmings.push((day, at)) }
        levels[at] = 0
      }

      lab = figures.labs.first_where(one => one.name == each.lab) else panic("no such lab")
      returned = (before + drawn - levels[at]) * lab.recovery_percent.units / 10_000
      seen.returned.get_or_insert(lab.name, 0) += returned
      ready_on.get_or_insert(day + figures.liquefier.delay_days, 0) += returned
    }

    seen.store = max(0, seen.store - figures.store.boil_off.units)
    seen.levels.push(levels)
  }

  seen
}
