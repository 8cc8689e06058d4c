import ./department { Instrument }
import ./samples { experiment, magnet, plain, varied }

test "each column of the printed balance adds up to its closing figure" (seed: u32) {
  lines = balance(helium.plan(varied(seed)))
    .lines()[2..]
    .map(line => { line.words().filter_map(word => Liters.read(word)) })

  (opening, delivered, closing) = (lines[0], lines[1], lines[lines.size - 1])
  for column in 0..4 {
    expect lines[..lines.size - 1].sum(amounts => amounts[column]) == closing[column]
  }

  expect opening.sum() + delivered.sum() == closing.sum()
}

test "a quiet plan says that there's nothing to do" {
  text = render(helium.plan(plain(0, [Instrument { ..experiment("x", 2, 1), level: 50 }])))
  expect text.contains(each("Instruments to warm: none", "Fills: none", "day 2      as asked"))
}

test "each magnet's next fill is the first day that it couldn't last" {
  dry = Instrument { ..magnet("dry", 10), boil_off: 0 }
  expect closing_levels(helium.plan(plain(0, [magnet("wet", 26.5), dry, magnet("off", 0)]))) == """
    Magnets at the end
    Magnet   Level  Minimum  Next fill
    wet     12.500   10.000     day 17
    dry     10.000   10.000      never
    off      0.000   10.000       warm

    """
}
