// Slow and obvious answers to compare with. Nothing here calls the planner's code.
import ./department { Department }

// With no losses and no recovery, some plan keeps these instruments cold just if, by each day, as
// much has arrived as they've run short of.
pub fn can_keep(figures: Department, kept: [Int]) -> Bool {
  for day in 1..=figures.weeks * 7 {
    var spare = figures.store.level.units
    for delivery in figures.deliveries {
      if delivery.day <= day { spare += delivery.liters.units }
    }

    for at in kept {
      each = figures.instruments[at]
      spare -= max(0, each.minimum.units + each.boil_off.units * day - each.level.units)
    }

    if spare < 0 { return false }
  }

  true
}
