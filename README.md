# Liquid Helium Rations

A library and a command that ration a physics department's liquid helium. From each instrument's
figures, the deliveries and the gas that labs recover, it plans several weeks of fills, day by day.
Magnets come first, and experiments share what's left in order of their labs' credit for returned
gas. The plan lists every fill, the experiments postponed and the instruments to warm.

## The command

    stet build
    tmp/main examples/cut-delivery.json

This prints [examples/cut-delivery.txt](examples/cut-delivery.txt), which begins:

    Plan for days 1 to 28, in liters
    Fills: 14. Magnets to warm: 1. Experiments postponed: 2.

    Instruments to warm
    Instrument  Kind             Warm on  Cold again       Cooldown
    SQUID       magnet           day 6    day 15             90.000
    STM         idle experiment  day 22   after this plan    45.000

With no file, it reads standard input. It exits with 0 for a plan, even one that warms a magnet,
with 2 for bad input, and with 3 if the output couldn't be written.

## The figures

Start from [examples/cut-delivery.json](examples/cut-delivery.json). Volumes are liters of liquid
with up to three places, and gas is measured by the liquid that it came from. Days count from 1.
A field marked ? may be left out.

| Part | Fields |
|-|-|
| `weeks` | The length of the plan, from 1 to 52 |
| `store` | The shared liquid: `level`, daily `boil_off`, and a `reserve`? to leave for after the plan |
| `deliveries`? | Each has a `day` and `liters` |
| `transfer` | A fill loses `loss_per_fill`, and then `loss_percent` of the rest of what it draws |
| `liquefier` | `gas`? on hand, the `delay_days` before recovered gas can be liquid, a `daily_limit` on the gas taken in, and its `yield_percent` |
| `labs` | Each has a `name`, the `recovery_percent` of its gas that it returns, and any `credit`? from earlier plans |
| `instruments` | Each has a `name`, `lab`, `role`, `capacity`, `level` (0 if warm), safe `minimum`, daily `boil_off`, and the `cooldown` that it takes to cool from warm |
| `role` | `"magnet"`, or `{"experiment": {"start_day": 3, "days": 7}}` |

**Set a `reserve`.** A plan sees nothing past its last day, and may end with every magnet at its
minimum. Only a magnet that's already cold may use the reserve.

## The library

The entry point is src/helium.stet, and it does no input or output. From a module beside it:

```stet
import io
import ./department { Department }
import ./helium

fn main() {
  // What if the delivery came a week sooner?
  var figures = Department.from_json(io.read_stdin())
  figures.deliveries[0].day = 8

  plan = helium.plan(figures)
  for fill in plan.fills() {
    Console.print("day {fill.day}: {fill.entry.drawn} L for {figures.instruments[fill.instrument].name}")
  }
}
```

A `Department` is a plain record, which you can also build in code. A `Plan` also has
`postponed()`, `warmings()` and `accounts()`, and its `ledger.days` has each day's stocks and flows.

## What you can rely on

**Proved,** of every plan that the library returns:
- The opening stocks and the deliveries equal the closing stocks and the losses, to the milliliter.
  The store, the gas and each instrument also balance on every day.
- From the day of any experiment's fill to the end of the plan, every magnet ends each day at or
  above its minimum. The ledger checks this on every day that it records, and refuses other fills.
- The store gains only deliveries and the liquefier's output, and is never overdrawn. The liquefier
  gives no more than it takes, and takes only gas that has waited out its delay.
- No instrument is overfilled, and a warm one pays its cooldown before it holds any liquid.
- Every fill is listed, and so is every warming of an instrument that falls below its minimum.
- An experiment with dates starts no earlier than its booking asks, and ends each of those days at
  or above its minimum.
- A lab's returned gas is just what the ledger shows as recovered from its own instruments.

**Only tested:**
- That the right rates are applied: each lab's recovery, the transfer losses, the store's boil-off
  and the liquefier's limit and yield. An independent model replays the listed fills.
- That every experiment is booked or listed as postponed, how credit is spent and orders them, that
  they leave the reserve, and that they cost no magnet a cold day before their first fill.
- Reading the figures, printing the report, and that valid figures always get a plan.
- How good the plan is. With no losses and no recovery, it gives up the cheapest possible set of
  magnets, as compared with trying every set. Otherwise it tries six ways to size fills, so in a
  close case a cleverer plan might save a magnet or an experiment that this one doesn't.

In a shortage, 60 instruments take a second or two for 12 weeks, and about ten seconds for a year.
The search for magnets to give up stops after `--max-trials` sets, and the plan says if it did. The
default of 10,000 is enough for any 13 magnets.
