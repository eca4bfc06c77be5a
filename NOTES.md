# Notes

## Open questions
- **Should anyone who can reach the server be able to sign up and found teams?** They can, and turns
  and quotas are by team. So one person with seven teams can hold all the workers, and another
  team's trace then waits for a check to end, or for several if more teams flood. The longest check
  takes 6 to 8 minutes. One person's 100 teams may also store 10 TiB, and a full disk refuses
  everyone's uploads. The alternative is that an operator approves each team.
- **Which file format is a trace in?** The spec doesn't say. It's CSV, with a row for each cycle. A
  VCD or FSDB dump has to be sampled on its clock first.
- **May two ordered lines deassert in the same cycle?** Taken as no: "after" means a later cycle.
- **What does an `x` or a `z` mean?** It's neither asserted nor released, and it's never quiet. So
  the outputs have to be quiet while their reset line is unknown, even at the start of a run. And a
  line that starts as `x` and then settles at released fails its hold there, even if it's properly
  reset later. The alternative is to ignore each line until its first known value.
- **Is there any grace for an output as reset begins?** None. It has to be quiet from the first cycle
  in which its line is asserted, which a block with a synchronous reset may miss by one cycle.
- **If a line is reset again, do the lines that come after it have to be reset too?** Taken as no.
  The order is checked only where the later line leaves reset, so a trace in which the core runs on
  through a second power-on reset is clean.
- **Should a team be told when its trace's file is damaged on the disk?** It isn't. The trace stays
  `waiting` until an operator restores the file, and only the log says why.

## Rules that must always hold
1. The violation that I'm shown for a rule is the earliest: the rule fails at that cycle, and at no
   cycle before it.
2. A reset line that's held for exactly its minimum passes, and one held for a cycle less fails.
3. A rule set whose deassertion order has a loop is never saved.
4. My trace is called clean only if every rule holds at every cycle.
5. A trace that was accepted gets its report, even if the server crashes first.
6. Another team's flood of traces doesn't stall my team's one.
7. Nobody outside my team can see or change our rule sets, traces or reports.

## Other rules
- A rule set can't be edited, so that old reports keep their meaning. Save a new one instead. It
  can't be deleted while a trace uses it.
- `min_hold` is at least 1. Cycle numbers go from 0 to 2^53 - 1.
- A signal's name is one line, with no spaces around it. A header is UTF-8, and a name in it that has
  a comma or a quote is quoted, even if no rule uses that column.
- A trace with no cycles, a skipped cycle, a bad row or a missing signal is unreadable as a whole,
  and gets no results. Its spreadsheet is refused with 409, as a waiting trace's is.
- A trace may begin with a line released, as long as the line is reset later.
- Eight traces are checked at a time, at most two of them for one team, and teams take turns. A
  team's urgent trace does wait behind that same team's backlog. Deleting a trace stops its check.
- In the spreadsheet, a cycle of over 11 digits has a `'` before it, so that it isn't rounded.
- A check that fails because of the machine is tried again, and its trace stays `waiting`. That
  includes a file that has been damaged on the disk, until it's restored.
- An invitation works once, for a week. It ends if its maker stops being an owner.
- A key is revoked when the member who made it leaves the team.
- A team always has an owner. Teams and accounts can't be deleted.
- Outsiders get 404 for everything of a team's. A request that's bad in itself may get its 400 first,
  whether or not the team exists.
- Sizes: a trace has up to 1 GiB, in lines of up to 1 MiB. A rule set has up to 256 lines, 5,000
  rules and 2 MiB. A name has up to 200 bytes.
- Quotas: a team has up to 50,000 traces, 100 GiB of them, 1,000 rule sets, 100 keys, and 1,000
  members and invitations. One person founds up to 100 teams. Nothing is deleted to make room.
