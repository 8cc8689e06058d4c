import ./department { Department, Instrument }
import ./model { Draw, Replay }
import ./samples { drawn, experiment, magnet, plain }

// A printed plan, and what comes of pouring its fills. It keeps nothing of the Plan but the text.
data Reading { figures: Department, text: Text, draws: List<Draw>, seen: Replay }

// The cells of each row in a table, without its headings.
fn rows_of(text: Str, title: Str) -> List<List<Text>> {
  part = text.split_text("\n\n").first_where(each => each.starts_with(title)) else panic("no table")
  var rows = List<List<Text>>()
  if part.trim() == "{title}: none" { return rows }
  for line in part.lines()[2..] {
    rows.push(
      line.split_text("  ").filter(cell => not cell.is_blank()).map(cell => "{cell.trim()}")
    )
  }

  rows
}

fn carry_out(take figures: Department) -> Reading {
  text = render(helium.plan(figures))
  draws = rows_of(text, "Fills").map(fill => Draw {
    day: fill[0].to_int() else panic("not a day"),
    instrument: figures.instruments.find_where(each => each.name == fill[1]) else panic("unknown"),
    liters: Liters.read(fill[2]) else panic("not a volume"),
  })

  seen = model.replay(figures, draws)
  Reading { figures, text, draws, seen }
}

fn shown(milliliters: Int) -> Text { "{Liters.units(milliliters)}" }

test "each printed fill can be poured, and does what its row says" (seed: u32) {
  Reading { figures, text, draws, seen } = carry_out(drawn(seed))
  var previous = (0, 0)
  for index, fill in rows_of(text, "Fills") {
    Draw { day, instrument: at, liters } = draws[index]
    expect previous < (day, at)
    previous = (day, at)

    before = seen.levels[day - 1][at]
    filled_to = seen.levels[day][at] + figures.instruments[at].boil_off.units
    cooling = if before == 0 { figures.instruments[at].cooldown.units } else { 0 }
    received = filled_to - before
    expect fill[3..] == [liters.units - cooling - received, cooling, received, filled_to].map(shown)
  }
}

test "the printed warmings are just those that the printed fills lead to" (seed: u32) {
  Reading { figures, text, seen, .. } = carry_out(drawn(seed))
  var expected = List<List<Text>>()
  for (day, at) in seen.warmings {
    var cold_again = "after this plan"
    for later in reverse day..seen.levels.size {
      if seen.levels[later][at] > 0 { cold_again = "day {later}" }
    }

    each = figures.instruments[at]
    kind = if each.role is :magnet { "magnet" } else { "idle experiment" }
    expected.push([each.name, kind, "day {day}", cold_again, "{each.cooldown}"])
  }

  expect rows_of(text, "Instruments to warm") == expected
}

// The first and last day in a cell that ends with "day 3" or "days 3-9".
fn span(cell: Str) -> (Int, Int) {
  days = cell.replace("-", " ").words().filter_map(word => word.to_int())
  (days[0], days[days.size - 1])
}

test "each experiment is printed once, and is cold on the dates that it's given" (seed: u32) {
  Reading { figures, text, seen, .. } = carry_out(drawn(seed))
  var rows = rows_of(text, "Experiments")
  for at, each in figures.instruments {
    :experiment(run) = each.role else continue
    booking = rows.remove(0)
    (name, asked, outcome) = (booking[0], span(booking[1]), booking[2])
    expect name == each.name and asked == (run.start_day, run.start_day + run.days - 1)
    if outcome == "postponed beyond this plan" { continue }

    (first, last) = if outcome == "as asked" { asked } else { span(outcome) }
    expect outcome == "as asked" or (outcome.starts_with("postponed to") and first > run.start_day)
    expect last - first + 1 == run.days
    expect seen.levels[first..=last].all(levels => levels[at] >= each.minimum.units)
  }

  expect rows.is_empty()
}

test "the printed credits follow from the printed fills" (seed: u32) {
  Reading { figures, text, draws, seen } = carry_out(drawn(seed))
  rows = rows_of(text, "Lab credit")
  expect rows.map(account => account[0]) == figures.labs.map(lab => "{lab.name}")
  for index, lab in figures.labs {
    var free = 0, charged = 0
    for draw in draws {
      each = figures.instruments[draw.instrument]
      if each.lab != lab.name { continue }
      if each.role is :magnet { free += draw.liters.units } else { charged += draw.liters.units }
    }

    (opening, returned) = (lab.credit.units, seen.returned.get(lab.name) else 0)
    expect rows[index][1..]
      == [opening, returned, charged, opening + returned - charged, free].map(shown)
  }
}

test "the printed closing stocks are what the printed fills leave" (seed: u32) {
  Reading { figures, text, seen, .. } = carry_out(drawn(seed))
  levels = seen.levels[figures.weeks * 7]
  closing = rows_of(text, "Balance").pop() else panic("the balance is never empty")
  expect closing[1..3] == [seen.store, levels.sum()].map(shown)

  var rows = rows_of(text, "Magnets at the end")
  for at, each in figures.instruments {
    if each.role is not :magnet { continue }
    printed = rows.remove(0)
    expect printed[0] == each.name and printed[1..3] == [levels[at], each.minimum.units].map(shown)
    if levels[at] == 0 or each.boil_off == 0 {
      expect printed[3] == if levels[at] == 0 { "warm" } else { "never" }
    } else {
      unfilled = levels[at] - each.boil_off.units * (span(printed[3]).0 - figures.weeks * 7)
      expect unfilled < each.minimum.units <= unfilled + each.boil_off.units
    }
  }

  expect rows.is_empty()
}

test "the summary counts the rows of the tables" (seed: u32) {
  Reading { text, draws, .. } = carry_out(drawn(seed))
  warmed = rows_of(text, "Instruments to warm").count(warming => warming[1] == "magnet")
  postponed = rows_of(text, "Experiments").count(booking => booking[2] != "as asked")
  expect text.lines()[1]
    == "Fills: {draws.size}. Magnets to warm: {warmed}. Experiments postponed: {postponed}."
}

test "each column of the printed balance adds up to its closing figure" (seed: u32) {
  lines = balance(helium.plan(drawn(seed)))
    .lines()[2..]
    .map(line => { line.words().filter_map(word => Liters.read(word)) })

  (opening, delivered, closing) = (lines[0], lines[1], lines[lines.size - 1])
  for column in 0..4 {
    expect lines[..lines.size - 1].sum(amounts => amounts[column]) == closing[column]
  }

  expect opening.sum() + delivered.sum() == closing.sum()
}

test "a quiet plan says that there's nothing to do" {
  text = render(helium.plan(plain(0, [Instrument { ..experiment("x", 2, 1), level: 50 }])))
  expect text.contains(each("Instruments to warm: none", "Fills: none", "day 2      as asked"))
}

test "each magnet's next fill is the first day that it couldn't last" {
  dry = Instrument { ..magnet("dry", 10), boil_off: 0 }
  expect closing_levels(helium.plan(plain(0, [magnet("wet", 26.5), dry, magnet("off", 0)]))) == """
    Magnets at the end
    Magnet   Level  Minimum  Next fill
    wet     12.500   10.000     day 17
    dry     10.000   10.000      never
    off      0.000   10.000       warm

    """
}
