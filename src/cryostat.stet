// What one day does to one instrument: a fill in the morning, if it has one, and then boil-off.
import ./department { Instrument, Transfer }
import ./units { Liters, Percent, share }

// One instrument's day. The fill's four amounts are 0 on a day without one.
pub data Entry {
  opening: Liters,
  drawn: Liters = 0,  // from the store, and split among the next three
  received: Liters = 0,
  cooling: Liters = 0,
  transfer_loss: Liters = 0,
  boiled_off: Liters = 0,
  recovered: Liters = 0,  // the lab's part of all the gas, from cooling, transfer and boil-off
  vented: Liters = 0,     // the rest of that gas
  closing: Liters,
}

pub fn Entry.is_fill(self) -> Bool { @drawn > 0 }

pub fn Entry.is_warming(self) -> Bool { @opening + @received > 0 and @closing == 0 }

pub spec fn Entry.balances(self) -> Bool {
  @drawn == @received + @cooling + @transfer_loss
    and @opening + @received == @boiled_off + @closing
    and @cooling + @transfer_loss + @boiled_off == @recovered + @vented
    and @received >= 0
    and @cooling >= 0
    and @transfer_loss >= 0
    and @boiled_off >= 0
    and @recovered >= 0
    and @vented >= 0
    and @closing >= 0
}

// The instrument isn't overfilled, pays to be cooled if it was warm, and ends the day at a safe
// level after a whole day's boil-off. Only if it hasn't enough for that does it end warm.
pub spec fn Entry.suits(self, instrument: Instrument) -> Bool {
  @opening + @received <= instrument.capacity
    and @cooling == (if @opening == 0 and @received > 0 { instrument.cooldown } else { 0 })
    and (@closing == 0 or (@closing >= instrument.minimum and @boiled_off == instrument.boil_off))
    and (@closing > 0 or @opening + @received - instrument.boil_off < instrument.minimum)
}

pub spec fn Entry.runs_out(self, instrument: Instrument) -> Bool {
  0 < @opening + @received < instrument.minimum + instrument.boil_off and @closing == 0
}

// A fill draws just what it takes to cover both transfer losses, rounded up to a milliliter.
pub spec fn Entry.pays(self, transfer: Transfer) -> Bool {
  if @received == 0 { return @drawn == 0 }
  through_line = @drawn.units - transfer.loss_per_fill.units
  kept = 10_000 - transfer.loss_percent.units
  (through_line - 1) * kept < (@received.units + @cooling.units) * 10_000 <= through_line * kept
}

// The lab recovers its part of all the gas, rounded down to a milliliter.
pub spec fn Entry.recovers(self, percent: Percent) -> Bool {
  gas = @cooling.units + @transfer_loss.units + @boiled_off.units
  @recovered.units == gas * percent.units / 10_000
}

// The least that must leave the store for `arriving` to come out of the line.
pub fn draw_for(transfer: Transfer, arriving: Liters) -> Liters {
  require arriving >= 0
  spec through_line = (result - transfer.loss_per_fill).units
  spec kept = 10_000 - transfer.loss_percent.units
  claim result >= arriving
  claim (through_line - 1) * kept < arriving.units * 10_000 <= through_line * kept

  sent = (arriving.units * 10_000).ceil_div(10_000 - transfer.loss_percent.units)
  transfer.loss_per_fill + Liters.units(sent)
}

// The most that comes out of the line if `drawn` leaves the store.
pub fn arriving_from(transfer: Transfer, drawn: Liters) -> Liters {
  share(max(drawn - transfer.loss_per_fill, 0), 100 - transfer.loss_percent)
}

// An instrument that would end the day below its minimum is warmed instead, and all that it holds
// becomes gas.
pub fn pass_day(
  instrument: Instrument,
  transfer: Transfer,
  recovery: Percent,
  opening: Liters,
  received: Liters,
) -> Entry {
  require opening >= 0, received >= 0, opening + received <= instrument.capacity
  claim result.opening == opening and result.received == received
  claim result.balances() and result.suits(instrument)
  claim result.is_fill() == (received > 0)
  claim (result.closing == 0) == (opening + received - instrument.boil_off < instrument.minimum)
  claim result.pays(transfer) and result.recovers(recovery)

  cooling: Liters = if opening == 0 and received > 0 { instrument.cooldown } else { 0 }
  drawn: Liters = if received > 0 { draw_for(transfer, received + cooling) } else { 0 }
  transfer_loss = drawn - received - cooling
  filled = opening + received
  stays_cold = filled - instrument.boil_off >= instrument.minimum
  boiled_off: Liters = if stays_cold { instrument.boil_off } else { filled }
  gas = cooling + transfer_loss + boiled_off
  recovered = share(gas, recovery)
  Entry {
    opening,
    drawn,
    received,
    cooling,
    transfer_loss,
    boiled_off,
    recovered,
    vented: gas - recovered,
    closing: filled - boiled_off,
  }
}
