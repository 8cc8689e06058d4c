# Notes

## Open questions
- **Does "must be warmed" mean that no fills at all could save it?** Here it means that none of the
  planner's ways of sizing fills does. With losses, other fills sometimes would, and a few more
  liters can even warm a magnet that was kept. README.md has figures. An exact answer would take an
  integer-programming search, with no useful bound on its time.
- **May a magnet that's given up use the reserve?** Here it may, in case more helium turns up. So it
  can empty the store, be warmed anyway, and leave nothing for a dearer magnet that's due on the day
  after the plan. The alternative is to warm it sooner and keep the reserve.
- **Should anything be drained or warmed early to save a magnet?** Here nothing is, so a magnet
  can be warmed for lack of 1 L while an idle experiment holds 86 L. The alternative needs figures
  for taking liquid back, or leave to boil it off early for the liquefier.
- **May an experiment have helium while a magnet is warm?** SPEC.md could be read either way. We
  take the safer reading: no, not until every magnet is cold again for the rest of the plan.
- **What does a lab's credit buy?** SPEC.md doesn't say. Here it buys an earlier turn for the lab's
  experiments. It is never a claim on liquid, and it has no say over magnets.
- **How much should be left when the plan ends?** SPEC.md protects magnets only within the plan. We
  let the user set a reserve, which is 0 unless they do.
- **Do magnets count on the gas from an experiment's opening liquid?** Here they do, as it comes
  back whether or not the experiment runs. So striking a cold experiment from the figures can change
  which magnets are given up, though postponing it can't.

## Rules that must always hold
1. Every milliliter is accounted for: what we began with, plus deliveries, is what we hold, plus
   losses.
2. No experiment gets a fill that leaves a magnet below its minimum, that day or later in the plan.
3. Recovered gas is never spent before it has been liquefied again.
4. Every fill can be carried out: the store has the liquid, and the instrument has the room.
5. Nothing goes below its minimum without being listed as warmed.
6. An experiment that is given dates is cold on all of them. Any other is listed as postponed.
7. A lab is credited with exactly the gas that it returns.
8. No magnet loses a cold day to an experiment's run, or to the cooling of another magnet.
9. No magnet is warmed if giving each cold one what it lacks every morning would keep them all cold.

## Other rules
- A day runs in this order: deliveries and the liquefier's output, then fills, then boil-off.
- Transfer losses round up to a milliliter. Recovery and the liquefier's yield round down.
- Gas from transfer and cooling is recovered at the lab's rate. The store's own boil-off is lost.
- Gas on hand at the start waits the liquefier's whole delay, and is credited to no lab.
- The store has no capacity, since deliveries come in their own vessels.
- An instrument is warmed on the day that it would end below its minimum, and all that it holds
  becomes gas. Nothing is warmed early for the sake of its helium.
- The magnets given up are those with the least total cooldown that the search finds. A tie gives
  up fewer magnets, and of two alike, the one that's listed later.
- A magnet that's given up stays cold for as long as spare helium lasts, the dearest to cool first.
- If no fills that it tries for the cold magnets leave the whole reserve, the planner takes those
  that leave the most of it.
- A warm magnet is cooled on the first day from which it can stay cold to the end of the plan,
  however near that is, without harming a cold one or touching the reserve.
- A lab's credit is what it began with, plus the gas that it returns over the whole plan, less what
  its experiments draw. It can be negative. Fills for magnets are free.
- Experiments take turns by their lab's credit, which is worked out again after each turn. A tie
  goes to the earlier start, and then to the one that's listed first.
- A run is never split or shortened. It gets the earliest start from which all of it can be supplied.
- A waiting experiment is kept cold unless cooling it again draws less. It gets no fill after its run.
- A run that needs no fill goes ahead, even if a magnet is warm or the reserve is short.
- A delivery after the plan's last day is ignored. A request for a run that ends after it is refused.
- Unknown fields and repeated names are refused, as is a volume above 10,000,000 L.
- Names are compared exactly, so two that differ only in case or spaces aren't repeats.
