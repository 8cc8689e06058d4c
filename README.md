# Liquid Helium Rations

A library and a command that ration a physics department's liquid helium. From each instrument's
figures, the deliveries and the gas that labs recover, it plans several weeks of fills, day by day.
Magnets come first, and experiments share what's left in order of their labs' credit for returned
gas. The plan lists every fill, the experiments postponed and the instruments to warm.

## The command

    stet build src/helium/main.stet -o tmp/helium
    tmp/helium examples/cut-delivery.json

This prints [examples/cut-delivery.txt](examples/cut-delivery.txt), which begins:

    Plan for days 1 to 28, in liters
    Fills: 14. Magnets to warm: 1. Experiments postponed: 2.

    Instruments to warm
    Instrument  Kind             Warm on  Cold again       Cooldown
    SQUID       magnet           day 6    day 15             90.000
    STM         idle experiment  day 22   after this plan    45.000

With no file, it reads standard input. It exits with 0 for a plan, even one that warms a magnet,
with 2 for bad input, and with 3 if the output couldn't be written.

## The figures

Start from [examples/cut-delivery.json](examples/cut-delivery.json). Volumes are liters of liquid
with up to three places, and gas is measured by the liquid that it came from. Days count from 1.
A field marked ? may be left out.

| Part | Fields |
|-|-|
| `weeks` | The length of the plan, from 1 to 52 |
| `store` | The shared liquid: `level`, daily `boil_off`, and a `reserve`? to leave for after the plan |
| `deliveries`? | Each has a `day` and `liters` |
| `transfer` | A fill loses `loss_per_fill`, and then `loss_percent` of the rest of what it draws |
| `liquefier` | `gas`? on hand, the `delay_days` before recovered gas can be liquid, a `daily_limit` on the gas taken in, and its `yield_percent` |
| `labs` | Each has a `name`, the `recovery_percent` of its gas that it returns, and any `credit`? from earlier plans |
| `instruments` | Each has a `name`, `lab`, `role`, `capacity`, `level` (0 if warm), safe `minimum`, daily `boil_off`, and the `cooldown` that it takes to cool from warm |
| `role` | `"magnet"`, or `{"experiment": {"start_day": 3, "days": 7}}` |

**Set a `reserve`.** A plan sees nothing past its last day, and may end with every magnet at its
minimum. Only a magnet that's already cold may use the reserve.

## The library

The entry point is [helium.stet](helium.stet), and it does no input or output. In your own project,
run `stet add THIS_FOLDER physics/helium`, and then:

```stet
import io
import physics/helium { Department }

fn main() {
  // What if the delivery came a week sooner?
  var figures = Department.from_json(io.read_stdin())
  figures.deliveries[0].day = 8

  plan = helium.plan(figures)
  for fill in plan.fills() {
    Console.print("day {fill.day}: {fill.entry.drawn} L for {figures.instruments[fill.instrument].name}")
  }
}
```

A `Department` is a plain record, which you can also build in code. A `Plan` also has
`postponed()`, `warmings()` and `accounts()`, and its `ledger.days` has each day's stocks and flows.

## What you can rely on

**Proved,** of every plan that the library returns. The proofs start from a `Department` and stop at
the `Plan` and its methods.
- The opening stocks and the deliveries equal the closing stocks and the losses, to the milliliter.
  The store, the gas and each instrument also balance on every day.
- The rates are the ones that you gave: each lab's recovery, both transfer losses, the boil-off of
  the store and the instruments, and the liquefier's limit and yield.
- The store gains only deliveries and the liquefier's output, and is never overdrawn. The liquefier
  takes only gas that has waited out its delay.
- From the day of any experiment's fill to the end of the plan, every magnet ends each day at or
  above its minimum.
- A magnet is cold on every day that it would be in this planner's plan for the magnets alone, which
  gives the experiments no fills. That plan still counts on gas from the liquid that they start with.
- No instrument is overfilled, and a warm one pays its cooldown before it holds any liquid.
- `fills()` lists every fill, and `warmings()` every time that an instrument falls below its
  minimum. Both are in order of day, and list nothing twice and nothing that doesn't happen.
- Each experiment has one booking, for its own request. With dates, it starts no earlier than it
  asked, ends each of those days at or above its minimum, and gets no fill after them. Without
  dates, it gets no fill at all. `postponed()` lists just those that don't start when they asked.
- `accounts()` has each lab once. It's credited with just the gas recovered from its own
  instruments, and charged just what its own experiments draw.
- Figures are refused if a name is repeated, a lab is unknown or a run ends after the plan, and for
  no other reason. The proof doesn't rule out a panic.

**Checked at run time.** Three of those rules hold because the ledger checks every day that it
records. It refuses fills that overdraw the store or put an experiment ahead of a magnet, and the
planner then tries others. An overfill would be a panic. Each figure's range is checked when it's
read or built.

**Only tested:**
- Reading the figures, and printing the report. On drawn figures, an independent model pours the
  printed fills, and each printed table is compared with what happens.
- That valid figures never cause a panic, including figures at the ends of their ranges.
- That experiments take turns by credit and get the earliest dates for which fills are found, and
  that a run which needs no fill goes ahead.
- That experiments and cooldowns leave the reserve, and that if a day's supply each morning would
  keep the cold magnets, they take no more of the reserve than that would.
- How good the plan is, since the proofs alone would allow one with no fills. No magnet is warmed if
  giving each just what it lacks every morning would keep them all cold, nor a lone one if giving it
  all that it can take would. With no losses and no recovery, it gives up the cheapest possible set
  of magnets, as compared with trying every set.

**With losses, a warming may be avoidable.** The planner tries nine ways to size fills, and other
fills might save a magnet or an experiment that these don't. In one trial on 265 drawn departments
of 2 to 6 magnets, keeping them all usually took within 1 L of the store that a much slower search
needed. But one in ten took at least 15 L more, and the worst took 509 L in place of 442 L. In nine
of them, a little more helium gave a worse plan.

In a shortage, 60 instruments take about two seconds for 12 weeks, and half a minute for a year, or
two minutes if the reserve keeps many experiments waiting. The search for magnets to give up stops
after `--max-trials` sets, and the plan says if it did. The default of 10,000 is enough for any 13
magnets.
