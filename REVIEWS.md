# Reviews

## 2027-01-07, at 20bb539

One small bug, on the page. No wrong finding, lost trace or leak between teams was seen.

### Tried
All on the built server. The page ran in the tests' stand-in, as there's no real browser here.
- 900 random rule sets, each with one trace as CSV and as a dump, urgent or not, against a model
  written from README.md. They had odd names and codes, and holds and graces around 64 cycles.
- Odd queries, rule sets, headers and dumps. Uploads that are cut short, or repeated under one
  `Idempotency-Key`. Outsiders, another team's key and a team's own key on its routes.
- Urgent traces behind a backlog, with a deletion, callers at once and kills. Nine restarts within
  one check. Twenty restarts while three teams uploaded and deleted, after which all 2,240 traces
  that they kept had the right report, and none was there twice.
- A stored file replaced by another trace's, data behind a link, and two servers on one folder.
- A trace of 1 GiB and a line of 1 MiB, and a byte over each. 50,000 traces, 100 keys, and lists of
  200 rule sets or traces with 5,000 rules each.

### Bugs
1. **If the reply to an upload is lost, the page doesn't list the trace.**
   - Input: log in on the page, in a team with no waiting traces. Upload any trace, and lose the reply
     after the server has accepted it. In the stand-in, have `tab.editReply` throw once.
   - Right answer: the trace appears in the list. README.md says "After a lost or late reply, its
     lists come right by themselves."
   - What it did: the page said "Failed to fetch", kept its list empty and never asked again, though
     the server had saved and checked the trace. So the upload looks as if it failed. Pressing Upload
     again saved a second copy.

### For the owner to decide
These aren't counted as bugs, but each could hurt a user. The examples have one line, `rst`, active
high with a `min_hold` of 2, unless they say otherwise.

A trace can be called clean when you might not expect it:
1. **A dump's cycles end at its last clock edge.** After a proper reset and release, the clock stops
   or goes to `x`, and `rst` is asserted until the dump ends. That's `clean`, and so is a pulse between
   two edges. README.md warns of both, but the report doesn't. Should it?
2. **`$dumpoff` at an edge's own time drops that cycle,** as when a testbench calls it on the clock. A
   dump that ends `#30 0! 1# #35 1!`, where `!` is the clock and `#` is `rst`, fails `deassert`. With
   `$dumpoff x! x# $end` after that, it's `clean`. Should the edge count?
3. **A later line may keep running while its earlier line is reset again.** With `core` after `por`,
   both like `rst`, `por` = 1,1,0,0,1,1,0 and `core` = 1,1,1,0,0,0,0 are `clean`, as NOTES.md says.
4. **An open page isn't offered a new rule set.** Save `soc` with a `min_hold` of 1, log in, and then
   save a new `soc` with 2. The page still offers just the old `soc`, so a one-cycle reset is `clean`.
   Its report doesn't name the rule set, and two of one name look alike in the menu.

A good trace can be failed or refused:

5. **A long enough reset fails `hold` if it ends by way of an `x`.** `rst` = 1,1,1,x,0 fails at 4, as
   the table of rules has it, with "rst is held for at least 2 cycles", though it was held for 3.
6. **One odd declaration makes a whole dump unreadable,** even if no rule uses it. A scope with no name
   (`$scope begin $end`) does, and so does `$var wire 1 % d (0) $end`. Should those be skipped?

An urgent trace can still wait for minutes:

7. **No check is stopped for it, and a CSV check can be long.** 1 GiB of CSV, with 8.8 million cycles
   and 4,959 rules on 57 lines, took six minutes. The same cycles as a dump took 11 s. Behind two such
   CSV traces, a small urgent one waited 341 s. It takes thousands of rules on few signals.
8. **Five flooding teams fill the workers,** and one person may found them all. Another team's small
   urgent trace then waited 28 s, for a check to end. With four flooding, it waited 0.03 s.

## 2027-01-07, a second review, at bf867a9

Three small bugs, all on the page and all on a poor network. None was seen in the server.

### Tried
What the first review left out, on the built server. The page again ran only in the tests' stand-in.
- Upgrades from three earlier builds, each with 3,500 traces that were checked, waiting or failing,
  and eight kills as the new build started. Old reports, spreadsheets and files were unchanged, and
  every waiting trace got its report.
- Writes, syncs, reads and opens that fail, as on a full or failing disk. The errors were injected, so
  no real disk was filled. After 90 s of them while six teams uploaded and two deleted, all 2,960
  traces that they kept had the right `hold` cycle, and none was there twice.
- 600 slow uploads at once, one that took two minutes, and 6,700 deletions just before an upload.
- A member who is removed during an upload, and then tries their key, invitation and repeats.
  Look-alike accounts, and one team's `from` in another's lists.
- Odd file names and ranges in downloads, formulas in spreadsheets, and 5,000 violations with long
  names. Dumps written by hand in the style of Icarus, GHDL and fst2vcd, and one with 3 million signals.
- The page with replies out of order, an outage, an ended session and a change of team mid-upload.

### Bugs
For 1 and 2, the server answers at once and its reply arrives late. `tab.beforeRequest` only delays
the request, so wrap Node's `fetch` to hold a reply back.

1. **A late reply shows another trace's report, which can be `clean` for a violated run.**
   - Input: upload a clean `run.csv`, and then a violated `run.csv`. Press Report on the clean one,
     and hold its reply. Press Report on the violated one, and then let the first reply through.
   - Right answer: "run.csv: violated" stays, since that's the report that was asked for last.
   - What it did: the report changed to "run.csv: clean", and "Download violations" gave a sheet with
     no rows. Nothing in the report tells the two apart, and a script's traces often share one name.
2. **A late list takes an uploaded trace off the page.**
   - Input: log in to a team with no traces, and hold the reply to the list of traces. Upload a trace,
     wait for its verdict, and then let the first reply through.
   - Right answer: the trace stays listed, or comes back. README.md says "After a lost or late reply,
     its lists come right by themselves."
   - What it did: the list went back to empty, under "Uploaded run.csv.", and the page never asked again.
3. **The message that an upload has failed clears itself.**
   - Input: log in while a long trace is waiting. Go offline, press Upload, let one refresh fail, and
     go online for the next.
   - Right answer: the page goes on saying that the upload failed, since the trace wasn't saved and
     isn't sent again.
   - What it did: the next refresh blanked "Failed to fetch", leaving no message and no trace. When a
     later upload was lost, with no refresh failing, its message was blanked by the next refresh too.
     Those come every two seconds, so someone who looks away from a long upload never sees it.

### For the owner to decide
These go on from the first review's eight, with the same `rst`.

9. **An old report stays open after a new upload.** Open a clean `run.csv`, and then upload a violated
   one. The page shows "Uploaded run.csv." and "run.csv: clean", and only the list below has the new
   verdict. That takes no network fault. Should an upload close the report?
10. **A bus that's quiet when high means the opposite in CSV.** Take a four-bit `cs_n`. In a dump,
    `b1111` passes and `b0001` fails. In CSV, `f` and `1111` fail, and `1`, which is `b0001` in hex, is
    `clean`. README.md gives both rules, but also says that one rule set serves dumps and CSV.
11. **A dump that's cut within a code can be `clean`.** With `!` as the clock and `!a` as another
    signal, one that ended `#20 0! #22 1!a` failed `deassert`. Without its last `a` and line ending, it
    gained an edge and was `clean`. Should a last line with no ending be refused, or warned of?
12. **Retries of two damaged long traces keep both of a team's workers busy.** With a byte changed near
    the end of each stored file, their checks ran for 41 s before failing, and began again. Three small
    urgent traces in a row then waited about 40 s each. The ticket says that a trace that's waiting
    for another try holds up no other, but also that no check is stopped. Should a retry give way?
