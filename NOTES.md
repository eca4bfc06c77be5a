# Notes

## Open questions
- Should pressing Upload again leave one copy even after a day? The server forgets an upload's
  `Idempotency-Key` then, so a later press saves a second. Keeping keys longer would change what
  scripts' repeats do, so it's left at a day.

## Rules that must always hold
1. The violation that I'm shown for a rule is the earliest: the rule fails at that cycle, and at no
   cycle before it.
2. A reset line that's held for exactly its minimum passes, and one held for a cycle less fails.
3. A rule set whose deassertion order has a loop is never saved.
4. My trace is called clean only if every rule holds at every cycle.
5. A trace that was accepted gets its report, even if the server crashes first.
6. Another team's flood of traces doesn't stall my team's one.
7. Nobody outside my team can see or change our rule sets, traces or reports.
8. An output that goes quiet in exactly its grace passes, and one that takes a cycle longer fails at
   that cycle.
9. A saved report keeps its findings, even if the rules have changed their meaning since. A rule set
   that was saved without a grace has a grace of 0.
10. My dump gets just the findings that a CSV trace of its sampled levels would, in whatever order
    different signals change within one time.
11. The time that I'm shown is that of the violating cycle's own edge.
12. A CSV trace's report and spreadsheet have no times, and no clock or scope.
13. A dump that's within the size limits gets its verdict, however many cycles it has.
14. None of my team's ordinary traces begins its first check while an urgent one of ours is still
    waiting for its first.
15. A trace gets the same findings whether or not it's urgent.
16. A failed trace's next try waits for its team's first checks, even if it's urgent.
17. A clock edge that's written before a `$dumpoff` is checked, even if they share a time.
18. The page never shows a report other than the one that I asked for last.
19. After any lost or late reply, the page's lists come right by themselves.

## Other rules
- A trace is a VCD dump if its upload names a clock, and otherwise CSV, whatever it's called. The
  page sends the clock and scope only with a file whose name ends in `.vcd`, and asks for a clock.
- If the chosen rule set has been deleted, the page sends nothing, and chooses no other in its place.
  If pressing Upload couldn't bring the menu up to date, the trace isn't sent. The menu then catches
  up by itself, and a newer rule set that it finds still holds the next upload once, unless I've
  changed my choice since.
- An upload that gets a 5xx reply is treated as one that got none. The page then turns to the newest
  traces, and looks for the trace less and less often, for about an hour. Changing the team, rule
  set, Urgent box, clock or scope makes the next upload a new trace, even if it's changed back.
- An upload's outcome is shown even if I changed team while it was under way. "Uploaded" gives way to
  a failed refresh's message, but only once its trace is listed. The message that a report failed
  stays until I ask for another or change team.
- Pressing Report closes the open report at once. A spreadsheet that's still on its way is then
  dropped, as it is on a change of team. An upload leaves the report open.
- A CSV trace needs a clock if its first character, after any blank space, is `$`.
- A dump is malformed if it has any of these:
  - a timescale other than 1, 10 or 100 of `s`, `ms`, `us`, `ns`, `ps` or `fs`, or a second one;
  - an `$upscope` with no scope, or a declaration with words missing, left over or more than 16;
  - after its header, a section other than `$comment`, `$dumpvars`, `$dumpall`, `$dumpon` and
    `$dumpoff`, or a time within one of the last four;
  - a value for a code that wasn't declared. So that a header of any size fits in memory, that may
    be missed if the dump has codes of over three characters. The value is then ignored;
  - for the clock or a rule's signal, a value with no bits or more than were declared, or two
    widths for its code.
- An `event` is refused as a clock or a rule's signal, as a `real` or a `string` is.
- A dump's header may have sections that aren't in the standard, which are skipped, and may leave
  scopes open. Every signal is `x` after a `$dumpoff` section, whatever values it lists.
- An `x` or a `z` is neither asserted nor released, and it's never quiet.
- A line's start-up is the cycles before it's first asserted or released. Its outputs aren't checked
  then, and coming out of start-up isn't leaving reset. Those cycles don't count as held or released.
- An output isn't checked in the first `grace` cycles of each unbroken stretch, after start-up, in
  which its line isn't released. So an unknown value within a reset starts no new grace, and one
  just before a reset, after start-up, uses some of it up.
- `grace` is a whole number that's less than its line's `min_hold`, or the rule set is refused with
  400. A rule set is shown with each grace, and a rule's sentence gives one that's above 0.
- Two ordered lines that deassert in the same cycle fail.
- A later line may keep running while its earlier line is reset again.
- A rule set can't be edited, so that old reports keep their meaning. Save a new one instead. It
  can't be deleted while a trace uses it.
- `min_hold` is at least 1. Cycle numbers go from 0 to 2^53 - 1.
- A signal's name is one line, with no spaces around it. A header is UTF-8, and a name in it that has
  a comma or a quote is quoted, even if no rule uses that column.
- A trace with no cycles, a skipped cycle, a bad row or a missing signal is unreadable as a whole,
  and gets no results. Its spreadsheet is refused with 409, as a waiting trace's is.
- A trace may begin with a line released, as long as the line is reset later.
- Eight traces are checked at a time, at most two of them for one team, and teams take turns.
  Urgency changes nothing between teams. Deleting a trace stops its check.
- A team's urgent traces begin first, then its ordinary ones, and then any that are due another try.
  Within each kind, the one that was accepted first begins first. A check that's under way isn't
  stopped for an urgent trace. One that a restart cuts short goes back to its place in that order.
- `urgent` is exactly `true` or `false`, or the upload is refused with 400. It can't be changed later.
  Only an urgent trace is shown with the field. The page's box is cleared once an upload is accepted.
- In the spreadsheet, a cycle of over 11 digits has a `'` before it, so that it isn't rounded. So
  does such a time, if it has no unit.
- A check that fails because of the machine is tried again, and its trace stays `waiting`. That
  includes a file that's damaged or missing on the disk, until it's restored. From the first failed
  try until it's checked, the trace has a `problem`, which the page shows and which names no path.
  If the try couldn't write to the disk, that waits for the next try, unless the server restarts
  first. A restart isn't a failed try.
- Anyone who can reach the server may sign up and found teams, since it runs on a company's own
  network.
- An invitation works once, for a week. It ends if its maker stops being an owner.
- A key is revoked when the member who made it leaves the team.
- A team always has an owner. Teams and accounts can't be deleted.
- Outsiders get 404 for everything of a team's. A request that's bad in itself may get its 400 first,
  whether or not the team exists.
- Sizes: a trace, whether CSV or a dump, has up to 1 GiB, in lines of up to 1 MiB. A rule set has up
  to 256 lines, 5,000 rules and 2 MiB. A name has up to 200 bytes.
- Quotas: a team has up to 50,000 traces, 100 GiB of them, 1,000 rule sets, 100 keys, and 1,000
  members and invitations. One person founds up to 100 teams. Nothing is deleted to make room.
