// Fits experiments around the magnets, taking the lab with the most credit first.
import ./accounts { account_of }
import ./department { Instrument, Request }
import ./fills { Hold, is_kept }
import ./schedule { Schedule }
import ./units { Liters }

pub data Booking {
  instrument: Size,
  request: Request,
  start_day: Int? = none,  // none if it's postponed beyond the plan
}

pub fn Booking.is_postponed(self) -> Bool { @start_day != @request.start_day }

// If the booking has dates, they're in the plan, no earlier than was asked, and under a hold.
internal spec fn Booking.is_held(self, holds: [Hold], last_day: Int) -> Bool {
  start = @start_day else return true
  end = start + @request.days - 1
  @request.start_day <= start and end <= last_day and any hold in holds {
    hold.instrument == @instrument and hold.first <= start and end <= hold.last
  }
}

// The instrument has been given a run that ends on this day or later.
pub spec fn has_run_through(bookings: [Booking], instrument: Int, day: Int) -> Bool {
  any booking in bookings {
    booking.instrument == instrument
      and booking.start_day is some(start)
      and day < start + booking.request.days
  }
}

// Each experiment has one booking, for its own request, in the order of the instruments.
pub spec fn books_each_once(bookings: [Booking], instruments: [Instrument]) -> Bool {
  (every at, instrument in instruments {
    if instrument.role is not :magnet {
      any booking in bookings { booking.instrument == at }
    }
  })
    and every at, booking in bookings {
      booking.instrument < instruments.size
        and instruments[booking.instrument].role == :experiment(booking.request)
        and every earlier in 0..at { bookings[earlier].instrument < booking.instrument }
    }
}

// Credit is worked out again after each turn, so a lab that has just spent some may have to wait
// for its next.
pub fn book_all(edit schedule: Schedule) -> List<Booking> {
  spec figures = old schedule.ledger.department
  claim schedule.ledger.department == figures
  claim books_each_once(result, figures.instruments)
  claim every booking in result { booking.is_held(schedule.holds, figures.last_day()) }

  // No promise to a magnet is taken back.
  claim every hold in old schedule.holds { is_kept(schedule.ledger, hold) }

  // The only new promises are for the runs.
  claim every hold in schedule.holds {
    (old schedule.holds).has(hold) or has_run_through(result, hold.instrument, hold.last)
  }

  var bookings = List<Booking>()
  for instrument, each in schedule.ledger.department.instruments {
    if each.role is :experiment(request) { bookings.push(Booking { instrument, request }) }
  }

  var waiting = List.filled_by(bookings.size, at => at)
  while waiting.find_min_by(at => rank(schedule, bookings[at])) is some(next) {
    invariant every at in waiting { at < bookings.size and bookings[at].start_day is none }
    invariant every later in 0..waiting.size {
      every earlier in 0..later { waiting[earlier] < waiting[later] }
    }

    turn = waiting.remove(next)
    bookings[turn] = book(edit schedule, bookings[turn])
  }

  bookings
}

// The lowest goes first.
fn rank(schedule: Schedule, booking: Booking) -> (Int, Int) {
  figures = schedule.ledger.department
  account = account_of(schedule.ledger, figures.lab_of(figures.instruments[booking.instrument]))
  (-account.credit().units, booking.request.start_day)
}

// Gives the experiment the earliest start from which its whole run can be supplied.
fn book(edit schedule: Schedule, wish: Booking) -> Booking {
  claim schedule.ledger.department == old schedule.ledger.department
  claim every hold in old schedule.holds { schedule.holds.has(hold) }
  claim result.instrument == wish.instrument and result.request == wish.request
  claim result.is_held(schedule.holds, schedule.ledger.department.last_day())
  claim every hold in schedule.holds {
    (old schedule.holds).has(hold)
      or (hold.instrument == wish.instrument
        and result.start_day is some(start)
        and hold.last < start + wish.request.days)
  }

  latest_start = schedule.ledger.department.last_day() - wish.request.days + 1
  for first in wish.request.start_day..=latest_start {
    run = Hold { instrument: wish.instrument, first, last: first + wish.request.days - 1 }
    schedule = with_run(schedule, run) else continue
    return Booking { ..wish, start_day: first }
  }

  Booking { ..wish, start_day: none }
}

// A cold experiment can be kept cold until its run, or left to warm and be cooled again. This
// takes whichever draws less.
fn with_run(schedule: Schedule, run: Hold) -> Schedule? {
  require run.first >= 1
  claim if result is some(larger) {
    larger.ledger.department == schedule.ledger.department
      and (larger.holds == schedule.holds + [run]
        or larger.holds == schedule.holds + [Hold { ..run, first: 1 }])
  }

  reserve = schedule.ledger.department.store.reserve

  // A run that needs no fill can go ahead even if the reserve is already short.
  if schedule.ledger.days[run.last].entries[run.instrument].closing > 0 {
    return schedule.adding([run], min(reserve, schedule.ledger.latest().store))
  }

  left_idle = schedule.adding([run], reserve)
  if schedule.ledger.department.instruments[run.instrument].level == 0 { return left_idle }

  kept = schedule.adding([Hold { ..run, first: 1 }], reserve) else return left_idle
  idle = left_idle else return kept
  if drawn_by(idle, run.instrument) < drawn_by(kept, run.instrument) { idle } else { kept }
}

fn drawn_by(schedule: Schedule, instrument: Size) -> Liters {
  schedule.ledger.days.sum(day => day.entries[instrument].drawn)
}
