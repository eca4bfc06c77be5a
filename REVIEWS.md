# Reviews

## 2027-01-07, at 20bb539

One small bug, on the page. No wrong finding, lost trace or leak between teams was seen.

### Tried
All on the built server. The page ran in the tests' stand-in, as there's no real browser here.
- 900 random rule sets, each with one trace as CSV and as a dump, urgent or not, against a model
  written from README.md. They had odd names and codes, and holds and graces around 64 cycles.
- Odd queries, rule sets, headers and dumps. Uploads that are cut short, or repeated under one
  `Idempotency-Key`. Outsiders, another team's key and a team's own key on its routes.
- Urgent traces behind a backlog, with a deletion, callers at once and kills. Nine restarts within
  one check. Twenty restarts while three teams uploaded and deleted, after which all 2,240 traces
  that they kept had the right report, and none was there twice.
- A stored file replaced by another trace's, data behind a link, and two servers on one folder.
- A trace of 1 GiB and a line of 1 MiB, and a byte over each. 50,000 traces, 100 keys, and lists of
  200 rule sets or traces with 5,000 rules each.

### Bugs
1. **If the reply to an upload is lost, the page doesn't list the trace.**
   - Input: log in on the page, in a team with no waiting traces. Upload any trace, and lose the reply
     after the server has accepted it. In the stand-in, have `tab.editReply` throw once.
   - Right answer: the trace appears in the list. README.md says "After a lost or late reply, its
     lists come right by themselves."
   - What it did: the page said "Failed to fetch", kept its list empty and never asked again, though
     the server had saved and checked the trace. So the upload looks as if it failed. Pressing Upload
     again saved a second copy.

### For the owner to decide
These aren't counted as bugs, but each could hurt a user. The examples have one line, `rst`, active
high with a `min_hold` of 2, unless they say otherwise.

A trace can be called clean when you might not expect it:
1. **A dump's cycles end at its last clock edge.** After a proper reset and release, the clock stops
   or goes to `x`, and `rst` is asserted until the dump ends. That's `clean`, and so is a pulse between
   two edges. README.md warns of both, but the report doesn't. Should it?
2. **`$dumpoff` at an edge's own time drops that cycle,** as when a testbench calls it on the clock. A
   dump that ends `#30 0! 1# #35 1!`, where `!` is the clock and `#` is `rst`, fails `deassert`. With
   `$dumpoff x! x# $end` after that, it's `clean`. Should the edge count?
3. **A later line may keep running while its earlier line is reset again.** With `core` after `por`,
   both like `rst`, `por` = 1,1,0,0,1,1,0 and `core` = 1,1,1,0,0,0,0 are `clean`, as NOTES.md says.
4. **An open page isn't offered a new rule set.** Save `soc` with a `min_hold` of 1, log in, and then
   save a new `soc` with 2. The page still offers just the old `soc`, so a one-cycle reset is `clean`.
   Its report doesn't name the rule set, and two of one name look alike in the menu.

A good trace can be failed or refused:

5. **A long enough reset fails `hold` if it ends by way of an `x`.** `rst` = 1,1,1,x,0 fails at 4, as
   the table of rules has it, with "rst is held for at least 2 cycles", though it was held for 3.
6. **One odd declaration makes a whole dump unreadable,** even if no rule uses it. A scope with no name
   (`$scope begin $end`) does, and so does `$var wire 1 % d (0) $end`. Should those be skipped?

An urgent trace can still wait for minutes:

7. **No check is stopped for it, and a CSV check can be long.** 1 GiB of CSV, with 8.8 million cycles
   and 4,959 rules on 57 lines, took six minutes. The same cycles as a dump took 11 s. Behind two such
   CSV traces, a small urgent one waited 341 s. It takes thousands of rules on few signals.
8. **Five flooding teams fill the workers,** and one person may found them all. Another team's small
   urgent trace then waited 28 s, for a check to end. With four flooding, it waited 0.03 s.
