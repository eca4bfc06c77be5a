# Notes

## Open questions
- **Which file format is a trace in?** The spec doesn't say. It's CSV, with a row for each cycle. A
  VCD or FSDB dump has to be sampled on its clock first.
- **May two ordered lines deassert in the same cycle?** Taken as no: "after" means a later cycle.
- **What does an `x` or a `z` mean?** It's neither asserted nor released, and it's never quiet. So
  the outputs have to be quiet while their reset line is unknown, even at the start of a run.
- **Is there any grace for an output as reset begins?** None. It has to be quiet from the first cycle
  in which its line is asserted, which a block with a synchronous reset may miss by one cycle.

## Rules that must always hold
1. The violation that I'm shown for a rule is the earliest: the rule fails at that cycle, and at no
   cycle before it.
2. A reset line that's held for exactly its minimum passes, and one held for a cycle less fails.
3. A rule set whose deassertion order has a loop is never saved.
4. My trace is called clean only if every rule holds at every cycle.
5. A trace that was accepted gets its report, even if the server crashes first.
6. Another team's flood of traces doesn't stall my team's one.
7. Nobody outside my team can see or change our rule sets, traces or reports.
