// The figures that a plan starts from. Their types refuse any that contradict each other.
// Days are numbered from 1, and rates are per day.
import json { Json }
import ./units { Liters, Percent, Volume }

pub type Weeks = Int where 1 <= it <= 52
pub type Positive = Int where it >= 1
pub type Credit = Liters where -10_000_000 <= it <= 10_000_000
pub type Name = Text where not it.is_blank(), "can't be blank"

pub data Department {
  weeks: Weeks,
  store: Store,
  deliveries: List<Delivery> = [],
  transfer: Transfer,
  liquefier: Liquefier,
  labs: List<Lab>,
  instruments: List<Instrument>,
}

pub Department is Json

// The department's shared liquid.
pub data Store {
  level: Volume,
  boil_off: Volume,
  reserve: Volume = 0,  // to be left at the end, unless a cold magnet needs it
}

pub data Delivery { day: Positive, liters: Volume }

pub data Transfer {
  loss_per_fill: Volume,  // spent on cooling the line
  loss_percent: Percent,  // of the liquid that then goes through it
} where loss_percent < 100, "loss_percent must be below 100"

pub data Liquefier {
  gas: Volume = 0,  // on hand, and counted as recovered on the day before the plan
  // from the day that gas is recovered to the first day that it can be liquid
  delay_days: Positive,
  daily_limit: Volume,  // the gas that it can take in
  yield_percent: Percent,
}

pub data Lab { name: Name, recovery_percent: Percent, credit: Credit = 0 }

pub data Instrument {
  name: Name,
  lab: Name,
  role: Role,
  capacity: Volume,
  level: Volume,  // 0 if it's warm
  minimum: Volume,
  boil_off: Volume,
  cooldown: Volume,  // what boils away in cooling it from warm
}
  where minimum > 0, "minimum must be above 0, since an empty instrument is warm",
    level <= capacity, "level is above capacity",
    minimum + boil_off <= capacity, "capacity must hold the minimum and a day's boil-off"

// A magnet is protected. An experiment can wait.
pub type Role = magnet | experiment(Request)

pub data Request { start_day: Positive, days: Positive }

pub fn Instrument.is_magnet(self) -> Bool { @role is :magnet }

pub spec fn Department.has_magnet_at(self, at: Int) -> Bool {
  0 <= at < @instruments.size and @instruments[at].role is :magnet
}

pub fn Department.last_day(self) -> Int { @weeks * 7 }

pub fn Department.delivered_on(self, day: Int) -> Liters {
  claim result >= 0
  claim result == @deliveries.filter(each => each.day == day).sum(each => each.liters)

  @deliveries.sum(delivery => if delivery.day == day { delivery.liters } else { 0 })
}

// The position of an instrument's lab, in figures that have passed `validate`.
pub fn Department.lab_of(self, instrument: Instrument) -> Size {
  claim result < @labs.size and @labs[result].name == instrument.lab

  @labs.find_where(lab => lab.name == instrument.lab) else panic("validate refuses an unknown lab")
}

// The ways in which one part of the figures can disagree with another.
pub type Mistake =
  | repeated_lab(Text)
  | repeated_instrument(Text)
  | unknown_lab(instrument: Text, lab: Text)
  | run_past_plan(Text)

pub Mistake is Shown {
  fn text(self) -> Text {
    match self {
      :repeated_lab(name) => "two labs are named {name}"
      :repeated_instrument(name) => "two instruments are named {name}"
      :unknown_lab(instrument, lab) => "{instrument} belongs to {lab}, which isn't among the labs"
      :run_past_plan(name) => "{name} asks for a run that ends after the plan does"
    }
  }
}

pub spec fn Department.has_distinct_labs(self) -> Bool {
  every at, lab in @labs {
    every earlier in 0..at { @labs[earlier].name != lab.name }
  }
}

pub spec fn Department.is_consistent(self) -> Bool {
  @has_distinct_labs() and every at, instrument in @instruments {
    (every earlier in 0..at { @instruments[earlier].name != instrument.name })
      and (any lab in @labs { lab.name == instrument.lab })
      and if instrument.role is :experiment(run) { run.start_day + run.days - 1 <= @weeks * 7 }
  }
}

pub fn Department.validate(self) fails Mistake {
  claim succeeds == @is_consistent()

  var labs = Set<Text>(), names = Set<Text>()
  for at, lab in @labs {
    invariant every name: Text {
      labs.has(name) == any earlier in 0..at { @labs[earlier].name == name }
    }

    if labs.has(lab.name) { fail Mistake.repeated_lab(lab.name) }
    labs.add(lab.name)
  }

  for at, instrument in @instruments {
    invariant every seen: Text {
      names.has(seen) == any earlier in 0..at { @instruments[earlier].name == seen }
    }

    name = instrument.name
    if names.has(name) { fail Mistake.repeated_instrument(name) }
    names.add(name)
    if not labs.has(instrument.lab) { fail Mistake.unknown_lab(name, instrument.lab) }
    if instrument.role is :experiment(run) and run.days - 1 > @last_day() - run.start_day {
      fail Mistake.run_past_plan(name)
    }
  }
}

// Unknown fields are refused, since a misspelled one would silently change the plan.
pub fn Department.from_json(text: [u8]) -> Department fails json.Error {
  json.decode_strict<Department>(text)
}
