# Notes

## Open questions
- **May an experiment have helium while a magnet is warm?** SPEC.md could be read either way. We
  take the safer reading: no, not until every magnet is cold again for the rest of the plan.
- **What does a lab's credit buy?** SPEC.md doesn't say. Here it buys an earlier turn for the lab's
  experiments. It is never a claim on liquid, and it has no say over magnets.

## Rules that must always hold
1. Every milliliter is accounted for: what we began with, plus deliveries, is what we hold, plus
   losses.
2. No experiment gets a fill that leaves a magnet below its minimum, that day or later in the plan.
3. Recovered gas is never spent before it has been liquefied again.
4. Every fill can be carried out: the store has the liquid, and the instrument has the room.
5. Nothing goes below its minimum without being listed as warmed.
6. An experiment that is given dates is cold on all of them. Any other is listed as postponed.
7. A lab is credited with exactly the gas that it returns.
