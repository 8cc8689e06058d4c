// Writes a plan out for people to read.
import unicode { Align }
import ./cryostat { Entry }
import ../helium { Plan }
import ./ledger { Day }
import ./units { Liters }

pub fn render(plan: Plan) -> Text {
  [
    summary(plan),
    warmings(plan),
    experiments(plan),
    fills(plan),
    closing_levels(plan),
    credits(plan),
    balance(plan),
  ].join("\n")
}

fn summary(plan: Plan) -> Text {
  figures = plan.ledger.department
  warmed = plan.warmings().count(each => figures.instruments[each.instrument].is_magnet())
  var text = "Plan for days 1 to {figures.last_day()}, in liters\n"
  text += "Fills: {plan.fills().size}. Magnets to warm: {warmed}. "
  text += "Experiments postponed: {plan.postponed().size}.\n"
  if plan.is_cut_short {
    text += "The search ran out of trials, so it may be cheaper to warm other magnets. See --max-trials.\n"
  }

  text
}

fn warmings(plan: Plan) -> Text {
  var rows = List<List<Text>>()
  for warming in plan.warmings() {
    instrument = plan.ledger.department.instruments[warming.instrument]
    later =
      plan.ledger.days[warming.day..].find_where(day => day.entries[warming.instrument].closing > 0)
    rows.push([
      instrument.name,
      if instrument.is_magnet() { "magnet" } else { "idle experiment" },
      "day {warming.day}",
      if later is some(wait) { "day {warming.day + wait}" } else { "after this plan" },
      "{instrument.cooldown}",
    ])
  }

  section(
    "Instruments to warm",
    ["Instrument", "Kind", "Warm on", "Cold again"],
    ["Cooldown"],
    rows,
  )
}

fn experiments(plan: Plan) -> Text {
  var rows = List<List<Text>>()
  for booking in plan.bookings {
    request = booking.request
    outcome: Text = match booking.start_day {
      none => "postponed beyond this plan"
      some(start) if booking.is_postponed() => "postponed to {dates(start, request.days)}"
      some(_) => "as asked"
    }

    rows.push([
      plan.ledger.department.instruments[booking.instrument].name,
      dates(request.start_day, request.days),
      outcome,
    ])
  }

  section("Experiments", ["Experiment", "Asked for", "Outcome"], [], rows)
}

fn dates(first: Int, days: Int) -> Text {
  if days == 1 { "day {first}" } else { "days {first}-{first + days - 1}" }
}

fn fills(plan: Plan) -> Text {
  var rows = List<List<Text>>()
  for fill in plan.fills() {
    entry = fill.entry
    labels: List<Text> = ["{fill.day}", plan.ledger.department.instruments[fill.instrument].name]
    rows.push(
      labels + cells([
        entry.drawn,
        entry.transfer_loss,
        entry.cooling,
        entry.received,
        entry.opening + entry.received,
      ])
    )
  }

  section(
    "Fills",
    ["Day", "Instrument"],
    ["Drawn", "Transfer loss", "Cooling", "Received", "Filled to"],
    rows,
  )
}

fn closing_levels(plan: Plan) -> Text {
  var rows = List<List<Text>>()
  for at, each in plan.ledger.department.instruments {
    if not each.is_magnet() { continue }
    level = plan.ledger.level(at)
    due: Text = if level == 0 {
      "warm"
    } else if each.boil_off == 0 {
      "never"
    } else {
      "day {plan.ledger.today() + (level - each.minimum).units / each.boil_off.units}"
    }

    rows.push([each.name, "{level}", "{each.minimum}", due])
  }

  section("Magnets at the end", ["Magnet"], ["Level", "Minimum", "Next fill"], rows)
}

fn credits(plan: Plan) -> Text {
  rows = plan.accounts().map(each => row(each.lab, [
    each.opening,
    each.returned,
    each.for_experiments,
    each.credit(),
    each.for_magnets,
  ]))
  section(
    "Lab credit",
    ["Lab"],
    ["Opening", "Gas returned", "Experiments", "Closing", "Magnets (free)"],
    rows,
  )
}

// Double entry: each movement leaves one place and enters another, so only deliveries change the
// total. The closing row is the ledger's own stock, and not a sum of the rows above it.
fn balance(plan: Plan) -> Text {
  (first, days, last) = (plan.ledger.days[0], plan.ledger.days[1..], plan.ledger.latest())
  liquefied = days.sum(day => day.liquefied)
  received = total(days, entry => entry.received)
  transfer_loss = total(days, entry => entry.transfer_loss)
  cooling = total(days, entry => entry.cooling)
  boiled_off = total(days, entry => entry.boiled_off)
  vented = total(days, entry => entry.vented)
  store_loss = days.sum(day => day.store_loss)
  liquefier_loss = days.sum(day => day.intake) - liquefied
  rows: List<List<Text>> = [
    row("Opening", [first.store, first.in_instruments(), first.gas, 0]),
    row("Delivered", [days.sum(day => day.delivered), 0, 0, 0]),
    row("Filled", [-received, received, 0, 0]),
    row("Transfer loss", [-transfer_loss, 0, transfer_loss, 0]),
    row("Cooling", [-cooling, 0, cooling, 0]),
    row("Boil-off", [0, -boiled_off, boiled_off, 0]),
    row("Not recovered", [0, 0, -vented, vented]),
    row("Liquefied", [liquefied, 0, -liquefied, 0]),
    row("Liquefier loss", [0, 0, -liquefier_loss, liquefier_loss]),
    row("Store boil-off", [-store_loss, 0, 0, store_loss]),
    row("Closing", [
      last.store,
      last.in_instruments(),
      last.gas,
      vented + liquefier_loss + store_loss,
    ]),
  ]
  section("Balance", [""], ["Store", "Instruments", "Gas", "Lost"], rows)
}

fn total(days: [Day], amount: fn(Entry) -> Liters) -> Liters {
  days.sum(day => day.entries.sum(entry => amount(entry)))
}

fn row(label: Str, amounts: [Liters]) -> List<Text> {
  labels: List<Text> = [label]
  labels + cells(amounts)
}

fn cells(amounts: [Liters]) -> List<Text> { amounts.map(amount => "{amount}") }

// A titled table, with the columns that are aligned left before those that are aligned right.
fn section(title: Str, left: List<Text>, right: List<Text>, take rows: List<List<Text>>) -> Text {
  if rows.is_empty() { return "{title}: none\n" }
  rows.insert(0, left + right)
  alignments = left.map(_ => Align.left) + right.map(_ => Align.right)
  "{title}\n{unicode.format_table(rows, alignments)}"
}
