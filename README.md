# Reset Sequence Trace Checker

An HTTP service that checks signal traces against a team's reset rules: the order in which lines
deassert, how long each is held, and which outputs stay quiet. A trace is CSV, or a simulator's VCD
dump. Traces are checked in the background, and each report gives the first violating cycle for
every rule.

## Running it

    stet build && tmp/main

It listens on http://127.0.0.1:8080 and keeps its data in data/. `HOST`, `PORT` and `DATA` change
those, and `HOSTS` lists the names that it answers to. Then, with curl and jq:

```sh
URL=http://127.0.0.1:8080
TOKEN=$(curl -s $URL/join --json '{"name": "ann", "password": "a long password"}' | jq -r .token)
api() { curl -s -H "Authorization: Bearer $TOKEN" "$@"; }
TEAM=$URL/teams/$(api $URL/teams --json '{"name": "bring-up"}' | jq -r .id)

RULES=$TEAM/rule-sets/$(api $TEAM/rule-sets --json '{"name": "soc", "resets": [
  {"signal": "por_n", "active": "low", "min_hold": 2},
  {"signal": "core_rst", "active": "high", "min_hold": 3, "after": ["por_n"],
   "quiet": [{"signal": "tx"}, {"signal": "cs_n", "level": "high"}]}]}' | jq -r .id)

# From here on, act as a nightly script does, with the team's key.
TOKEN=$(api $TEAM/keys --json '{"label": "nightly", "password": "a long password"}' | jq -r .key)
printf 'cycle,por_n,core_rst,tx,cs_n\n0,0,1,00,1\n1,0,1,08,1\n2,1,0,00,1\n' > run.csv
TRACE=$TEAM/traces/$(api -X POST -T run.csv "$RULES/traces?name=run.csv" | jq -r .id)

while [ "$(api $TRACE | jq -r .verdict)" = waiting ]; do sleep 1; done
api $TRACE/violations.csv
```

    first_violation,kind,reset,other_signal,rule
    1,quiet,core_rst,tx,tx is low while core_rst is asserted
    2,hold,core_rst,,core_rst is held for at least 3 cycles
    2,order,core_rst,por_n,core_rst deasserts after por_n

Run it on your company's own network, since anyone who can reach it may sign up and found teams.
Teams take turns on the workers, but enough teams flooding at once can delay another's trace.

## The page

A member can also log in at http://127.0.0.1:8080 in a browser, to upload traces and read reports.

Pressing Upload first brings the menu of rule sets up to date. If that finds a newer one of the
chosen name, the trace isn't sent, and the next press uses whichever is then chosen. Rule sets that
share a name are shown as `soc (newest, saved …)` and `soc (1 behind, saved …)`. A report names its
rule set, and says when that was saved and when its trace was uploaded.

If an upload fails, the page says so, with the file's name, until you upload again, change team or
log out. If it gets no reply, the trace may or may not have been saved, and the list comes to show it
if it was. Pressing Upload again within a day, with the file and the choices untouched, leaves just
one copy. After "Uploaded", or once you pick a file or change a choice, the next upload is a new trace.

## Traces

A CSV trace has a row for every cycle. The first column is `cycle`, which starts at any number
and goes up by one. The others are signals, and those that no rule names are ignored. A value is
low if all of its digits are `0`, and high if it's just `1`. Any other mix of hex digits, `x` and
`z` is neither. Only the header's cells may be quoted. Blank lines, and spaces around a cell, are
ignored.

A trace's `verdict` is `waiting`, `clean`, `violated`, or `unreadable` with a `problem` that says why.

If a check fails on the server, as when the trace's stored file is damaged or missing, the trace stays
`waiting` and is tried again. Until it's checked, it has a `problem` that says so, in its report, in
the list of traces and on the page. The server's log has the cause.

## Urgent traces

To skip your own team's backlog, add `urgent=true` to an upload, of CSV or a dump. On the page, tick
"Urgent".

```sh
api -X POST -T debug.csv "$RULES/traces?name=debug.csv&urgent=true"
```

The reply, the list and the report then have `"urgent": true`, and the findings are the same. With
`urgent=false` or no `urgent`, the trace is ordinary, and has no such field. Any other value gets 400.

A team's urgent traces begin first, and then its ordinary ones, each in the order that they were
accepted. Traces that are due another try, after a failed check, come last. No check is stopped, so
an urgent trace still waits for one of the team's two workers. It gains nothing over other teams.

## VCD dumps

An upload that names a `clock` is a VCD dump (IEEE 1364), and may also have a `scope`. On the page,
pick a `.vcd` file and fill in those two fields.

```sh
api -X POST -T run.vcd "$RULES/traces?name=run.vcd&clock=clk&scope=tb.dut"
```

A signal's full name is its scopes and its own name, joined by dots: `tb.dut.tx`. A final range such
as `[7:0]` is dropped, but a single index stays, so `tx [3]` is `tx[3]`. The clock and the rule set's
names are looked up as full names, with any `scope` and a dot before them. So one rule set serves
any testbench, and CSV too. Other signals are ignored.

- Each time at which the clock goes from 0 to 1 is a cycle, numbered from 0. From `x` to 1 isn't one.
- So is a time at which the clock has gone from 0 to 1 when a `$dumpoff` begins. The values that a
  `$dumpoff` lists make no edge, and no time is two cycles.
- A cycle sees each signal as it was just before that time, as a flip-flop does. A change at the
  edge's own time is seen by the next cycle.
- A signal is `x` until it's given a value, and again after `$dumpoff`. Apart from such an edge, only
  its last value at each time counts. Values before the first time belong to time 0.
- A value is low if all of its bits are 0, and high if all of its declared bits are 1, so `b1` on a
  bus is neither. `z`, and VHDL's `U`, `W`, `L`, `H` and `-`, count as `x`, in either case.

**A pulse between two edges isn't seen, and the clock has to run during reset.** While it's stopped
there are no cycles, so the reset isn't counted as held, and no output is checked.

In a dump's report, each rule also has a `time`: that of its violating cycle's edge, or null if it
held. It's exact text, so `#15` at a timescale of `10ps` is `150 ps`, and with none it's `15`. The
spreadsheet has it as a last column.

A dump is unreadable, with a `problem` that gives the line or the full name, if:
- it's malformed, or ends within its header, a section or a value change;
- a time goes backwards, or is above 2^63 - 1;
- the clock or a rule's signal is missing, isn't made of bits, or is declared with two codes;
- the clock is wider than a bit, never rises, or is unknown between two cycles.

## Rules

A line is *asserted* at its `active` level and *released* at the opposite one. Its *start-up* is the
cycles at the beginning of the trace before it's first either of those. It *leaves reset* at a cycle
where it stops being asserted or becomes released, but not by coming out of start-up. Each line has
the first two rules below, and one more for each entry in its `after` and its `quiet`.

| Kind | It fails at |
|-|-|
| `hold` | A cycle where the line leaves reset, unless it was asserted for all of the `min_hold` cycles just before. The last cycle, if it's never asserted |
| `deassert` | The last cycle, if the line isn't released then |
| `order` | A cycle where the line leaves reset, unless the earlier line has been asserted before, and is released in both that cycle and the one before |
| `quiet` | A cycle after start-up where the line isn't released, and the output isn't at its `level`, which is `low` by default. The first `grace` cycles of each unbroken stretch in which the line isn't released, after start-up, aren't checked |

An output that settles late takes a `grace`, as in `{"signal": "tx", "grace": 1}`. It's 0 by default,
and has to be less than its line's `min_hold`.

## Routes

Send a session's token or a team's key as a bearer token. A key works only where it says so. Lists
take `limit`, and `from`, which is the `next` of the page before. A write that repeats an
`Idempotency-Key` header isn't done twice.

| Route | Who | |
|-|-|-|
| `POST /join`, `/login`, `/logout` | Anyone | The first two take `name` and `password` |
| `POST`, `GET /teams` | Anyone signed in | Founds a team, or lists yours |
| `POST`, `DELETE /teams/:team/invitations` | Owners | Makes a `code`, or withdraws them all |
| `POST /memberships` | Anyone signed in | Joins a team by its `code` |
| `GET /teams/:team/members` | Members | |
| `PUT`, `DELETE /teams/:team/members/:id` | Owners | Sets `role` to `owner` or `member`, or removes them. Anyone may remove themselves |
| `POST`, `GET /teams/:team/keys`, `DELETE …/keys/:id` | Members | A new key takes `label` and `password` |
| `POST /teams/:team/rule-sets`, `DELETE …/rule-sets/:id` | Members | A loop gets 400 `order_loop` |
| `GET /teams/:team/rule-sets`, `…/rule-sets/:id` | Members, keys | |
| `POST /teams/:team/rule-sets/:id/traces?name=` | Members, keys | The body is the file, which may be `urgent`. A dump also takes `clock` and `scope` |
| `GET /teams/:team/traces`, `…/traces/:id` | Members, keys | Verdicts, newest first, or one report |
| `GET …/traces/:id/violations.csv`, `…/traces/:id/file` | Members, keys | The spreadsheet, or the trace |
| `DELETE /teams/:team/traces/:id` | Members | |

## What's proved, and what's tested

The proofs are against the table of rules as src/rule.stet states it, the CSV format as
src/trace_format.stet does, and a dump's cycles as src/dump_meaning.stet does.

Proved, from any saved rule set and the bytes of any CSV file:
- The rules that are checked are just those that the rule set has: each hold, deassertion, order and
  quiet output, with its own levels, minimum and grace.
- Every row of the file is checked once and in order, however the file is cut into pieces. Each
  signal is read from the column that has its name, at the level that's given above.
- The reader refuses a file exactly when it breaks the format, and then gives no findings.
- A report shows each rule beside its own first violation. The rule fails at that cycle, and at no
  earlier one.
- A rule is shown as held, and a trace as clean, exactly when there's no cycle at which it fails.
- A reset that's held for its minimum or more, and then released, passes the hold rule. One that ends
  sooner, even by one cycle, fails where it ends. A line that goes from asserted to unknown to
  released fails as it's released, however long it was held.
- An output that goes quiet within its grace, and stays quiet, passes. One that takes longer fails at
  the first cycle past the grace. After start-up, cycles in which the line is unknown just before
  a reset count toward that grace.
- An output that isn't quiet in the last cycle of a long enough reset always fails.
- None of a line's rules fails in its start-up, or as it comes out of that released, unless the trace
  ends there. A line that's never known fails `hold` and `deassert`.
- The rows that are picked for the spreadsheet are just the violations, earliest first.

Proved of a dump, once its text has been read as a list of value changes:
- Its cycles are just the times at which the clock goes from 0 to 1, and each sees its signals as
  they were just before. Swapping two signals' changes within a time alters neither.
- A `$dumpoff` loses no cycle that's written before it, even at its own time. Ending a dump with one
  adds no cycle, and alters nothing that a cycle sees.
- Each rule gets the earliest cycle at which it fails, or none if it never does. So a dump has the
  violations of any CSV trace of its sampled levels.
- Each violation has the time of its own cycle's edge, and a rule that held has none.
- It gets findings if its clock rises at least once and is never unknown between two cycles.
  Otherwise it's refused.

Those proofs cover the check itself, and don't show that it finishes without a panic. The steps
around it are only tested:
- Fetching the trace's own rule set and file, whether or not it's urgent, passing the file's bytes to
  the reader, and saving the findings under that trace. A file that's damaged on the disk gets no
  verdict.
- Reading a dump's text: its header, names, times and values, and refusing one that's malformed.
  Passing over the values that a `$dumpoff` lists. Turning a violation's time into text, by the
  timescale.
- Reading a rule set from JSON, and writing a report as JSON or as a spreadsheet.
- Dropping the spaces around a header's quoted cells.
- The sentence that describes each rule, and the one that says why a file is unreadable.

Also proved:
- A rule set is accepted exactly when it's within the limits, has only names that a header could
  have, lists nothing twice, orders only its own lines, keeps each grace below its line's `min_hold`
  and has no loop. One that's refused for a loop has one.
- The server opens a team's rule sets, traces and reports only for one of its members or keys, or to
  check one of its traces.
- The check of access lets only an owner manage members, and lets a key only read and upload. It
  gives an outsider the same 404 whatever is stored. That each route asks it for the right
  permission is only tested.
- A saved rule set, trace or report is never edited, and belongs to the team that it's saved under.
  A report is never left without its trace.
- Once a failed check has been recorded, the record stays until its trace is checked or deleted, and
  no longer.

Those take Stet's sign-in and its store on trust.

Checked on every change to the data, and not proved: only a team's members change its rule sets and
traces, apart from its keys' uploads. People join only by invitation, a team keeps an owner, a rule
set outlasts its traces, and the quotas on teams, members, rule sets and traces hold. While a trace
that's in line as urgent waits for its first check, none of its team's ordinary traces or retries
begins.

Also only tested:
- An accepted trace gets its report, through crashes, power losses and a failing disk.
- An urgent upload is put in line as urgent. Traces of one kind begin in the order that they were
  accepted, also after a restart, and one that's waiting for another try holds up no other.
  src/backlog.tests compares that with a plain list, and test/urgent.py runs the built server.
- A trace gets its `problem` when a check fails, and not for being queued or for a restart.
  test/damaged.py tries that on the built server.
- One team's flood, of short checks or long ones, doesn't stall another team's trace. Nor do
  its rule sets, traces and reports use up the server's memory, which test/memory.py tries.
- Deleting a trace frees its worker.
- No route lets one team change another's data, and no reply tells an outsider that a team has saved
  or checked anything. How long a reply takes isn't compared.
- The largest rule set, the widest trace and a 1 GiB trace work, which test/largest.py runs through
  the built server.
- A dump of 1 GiB, with 41 million cycles, gets its verdict in little memory, which
  test/largest_dump.py tries. slow/costliest_dumps.py, which is run by hand, tries such dumps against
  the largest rule sets. The slowest took under five minutes, and a check may take thirty.
- The page logs in, uploads, marks urgent traces, follows a check, says when one has failed, reaches
  every trace, shows its report with any times, and downloads the spreadsheet. test/page.sh runs its
  script against the built server, in a small stand-in for a browser on plain HTTP. That needs
  Node.js 20 or later as the command `nodejs`, and is skipped without it.
- Whichever replies are lost or late, the page sends no trace past a newer rule set that it hadn't
  offered, shows only the report that was asked for last, keeps a failed upload's message, and saves
  a repeated upload once. Its lists come right by themselves, if a lost upload is saved within about
  an hour. test/page.sh checks those at each step of 60 random walks on a poor network.

Not tested: how the page looks, or anything else that takes a real browser.
