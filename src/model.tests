// Slow and obvious answers to compare with. Nothing here calls the planner's code.
import ./department { Department }

// With no losses and no recovery, some plan keeps these instruments cold just if, by each day, as
// much has arrived as they've run short of.
pub fn can_keep(figures: Department, kept: [Int]) -> Bool {
  for day in 1..=figures.weeks * 7 {
    var spare = figures.store.level.units
    for delivery in figures.deliveries {
      if delivery.day <= day { spare += delivery.liters.units }
    }

    for at in kept {
      each = figures.instruments[at]
      spare -= max(0, each.minimum.units + each.boil_off.units * day - each.level.units)
    }

    if spare < 0 { return false }
  }

  true
}

// The least cooldown, in milliliters, of any set of magnets whose loss saves the rest.
pub fn cheapest_loss(figures: Department) -> Int {
  var cheapest = Int.max_value()
  for subset in 0..1 << figures.instruments.size {
    var kept = List<Int>(), cost = 0
    for at, each in figures.instruments {
      if ((subset >> at) & 1) == 1 { kept.push(at) } else { cost += each.cooldown.units }
    }

    if can_keep(figures, kept) { cheapest = min(cheapest, cost) }
  }

  cheapest
}
