// The quantities that a plan is made of.

// Three exact places, so every volume is a whole number of milliliters.
pub type Liters = Decimal(3)

// A volume that the user gives. The bound is ten times what the largest accelerator holds, and
// keeps the arithmetic from overflowing.
pub type Volume = Liters where 0 <= it <= 10_000_000

pub type Hundredths = Decimal(2)
pub type Percent = Hundredths where 0 <= it <= 100

// Rounds down to a milliliter, so that a plan never counts on helium that may not be there.
pub fn share(whole: Liters, percent: Percent) -> Liters {
  require whole >= 0
  claim 0 <= result <= whole
  claim 0 <= whole.units * percent.units - result.units * 10_000 < 10_000

  Liters.units(whole.units * percent.units / 10_000)
}

expect share(10, 85.5) == 8.55
expect share(0.001, 99.99) == 0
expect share(10_000_000, 100) == 10_000_000
