// These tests break each rule in `State.rules` on purpose, since the routes never break most of
// them.
import sha256
import ./rule_set { HoldCycles, Reset }

// Returns whether the rules let `user_id` make this edit to the team "red". Ann owns it and Bo is a
// member, and it has an invitation, a rule set and a checked trace.
fn is_allowed(user_id: Str, make_edit: fn(edit State)) -> Bool {
  is_allowed_after(_ => {}, user_id, make_edit)
}

fn is_allowed_after(prepare: fn(edit State), user_id: Str, make_edit: fn(edit State)) -> Bool {
  var before = State {}
  found(edit before, "red", "ann")
  before.seats.put(("red", "bo"), :member)
  invite(edit before, 0)
  before.rule_sets.put(("red", "0"), a_rule_set("red"))
  before.traces.put(("red", "0"), a_trace("red"))
  before.outcomes.put(("red", "0"), an_outcome("red"))
  prepare(edit before)
  var after = copy before, tx = saved_state.fake_tx(user_id, Moment.epoch())
  make_edit(edit after)
  saved_state.run_rules(before, after, edit tx)
  tx.broken_rule is none
}

fn found(edit state: State, team: Str, founder: Str) {
  state.teams.put(team, Private(team, Team { name: "a team", founder }))
  state.seats.put((team, founder), :owner)
}

fn invite(edit state: State, number: Int) {
  invitation = Invitation { team: "red", inviter: "ann", expires_at: Moment.epoch() }
  state.invitations.put(sha256.sha256("{number}"), invitation)
}

fn a_rule_set(team: Str, min_hold: HoldCycles = 1) -> Private<SavedRuleSet> {
  rule_set = RuleSet.of([Reset { signal: "rst", active: :high, min_hold }])
  Private(team, SavedRuleSet { name: "rules", saved_at: Moment.epoch(), rule_set })
}

fn a_trace(team: Str, contents: Str = "") -> Private<Trace> {
  file = attachments.fake_file(contents)
  Private(team, Trace { name: "run", rule_set: "0", uploaded_at: Moment.epoch(), file })
}

fn an_outcome(team: Str, why: Str = "") -> Private<Outcome> {
  Private(team, Outcome.unreadable(why))
}

fn add_failed_trace(edit state: State, owner: Str = "red") {
  state.traces.put(("red", "1"), a_trace("red"))
  state.failed_checks.put(("red", "1"), Private(owner, FailedCheck {}))
}

fn add_waiting_trace(edit state: State, id: Str, place: Place, owner: Str = "red") {
  state.traces.put(("red", id), a_trace("red"))
  state.places.put(("red", id), Private(owner, place))
}

test "a row is private to the team that it's filed under" {
  team = Private("blue", Team { name: "a team", founder: "ann" })
  expect not is_allowed("ann", state => state.teams.put("red", team))
  expect not is_allowed("ann", state => state.rule_sets.put(("red", "1"), a_rule_set("blue")))
  expect not is_allowed("ann", state => state.traces.put(("red", "1"), a_trace("blue")))
  expect not is_allowed("ann", state => {
    state.traces.put(("red", "1"), a_trace("red"))
    state.outcomes.put(("red", "1"), an_outcome("blue"))
  })

  expect not is_allowed("ann", state => add_failed_trace(edit state, owner: "blue"))
  expect not is_allowed("ann", state => add_waiting_trace(edit state, "1", :urgent, owner: "blue"))
}

test "one person founds at most 100 teams" {
  expect is_allowed("ann", state => for i in 1..100 { found(edit state, "{i}", "ann") })
  expect not is_allowed("ann", state => for i in 1..101 { found(edit state, "{i}", "ann") })
}

fn accept(edit state: State, member: Str, role: Role) {
  state.invitations.remove(sha256.sha256("0"))
  state.seats.put(("red", member), role)
}

test "people join only by using up an invitation, and only as members" {
  expect is_allowed("cy", state => accept(edit state, "cy", :member))
  expect not is_allowed("cy", state => accept(edit state, "cy", :owner))
  expect not is_allowed("ann", state => accept(edit state, "cy", :member))
  expect not is_allowed("cy", state => state.seats.put(("red", "cy"), :member))
}

test "only an owner changes a seat, but anyone may leave" {
  expect is_allowed("ann", state => state.seats.put(("red", "bo"), :owner))
  expect is_allowed(each("ann", "bo"), state => state.seats.remove(("red", "bo")))
  expect not is_allowed("bo", state => state.seats.put(("red", "bo"), :owner))
  expect not is_allowed("cy", state => state.seats.remove(("red", "bo")))
}

test "a team keeps an owner" {
  expect not is_allowed("ann", state => state.seats.remove(("red", "ann")))
  expect not is_allowed("ann", state => state.seats.put(("red", "ann"), :member))
}

test "a team has at most 1,000 members and invitations" {
  expect is_allowed("ann", state => for i in 3..1_000 { invite(edit state, i) })
  expect not is_allowed("ann", state => for i in 3..1_001 { invite(edit state, i) })
}

test "only its members change a team's rule sets and traces" {
  user = each("bo", "cy", "key:0", "")
  is_member = user == "bo"
  expect is_allowed(user, state => state.rule_sets.put(("red", "1"), a_rule_set("red")))
    == is_member
  expect is_allowed(user, state => state.traces.put(("red", "1"), a_trace("red"))) == is_member
  expect is_allowed(user, state => {
    state.traces.remove(("red", "0"))
    state.outcomes.remove(("red", "0"))
  }) == is_member

  expect not is_allowed(user, state => state.rule_sets.put(("blue", "1"), a_rule_set("blue")))
  expect not is_allowed(user, state => state.traces.put(("blue", "1"), a_trace("blue")))
}

test "a saved rule set never changes" {
  expect not is_allowed("ann", state => state.rule_sets.put(("red", "0"), a_rule_set("red", 2)))
}

fn add_rule_sets(edit state: State, total: Int) {
  for i in 1..total { state.rule_sets.put(("red", "{i}"), a_rule_set("red")) }
}

test "a team has at most 1,000 rule sets" {
  expect is_allowed("ann", state => add_rule_sets(edit state, 1_000))
  expect not is_allowed("ann", state => add_rule_sets(edit state, 1_001))
}

test "a rule set is kept as long as its traces are" {
  expect not is_allowed("ann", state => state.rule_sets.remove(("red", "0")))
}

fn add_traces(edit state: State, total: Int) {
  trace = a_trace("red")
  for i in 1..total { state.traces.put(("red", "{i}"), trace) }
}

test "a team has at most 50,000 traces" {
  set_time_limit(120s)
  expect is_allowed("ann", state => add_traces(edit state, 50_000))
  expect not is_allowed("ann", state => add_traces(edit state, 50_001))
}

test "a trace and its outcome never change" {
  expect not is_allowed("ann", state => state.traces.put(("red", "0"), a_trace("red", "other")))
  expect not is_allowed(
    "ann",
    state => state.outcomes.put(("red", "0"), an_outcome("red", "other")),
  )
}

test "an outcome is kept just as long as its trace" {
  expect not is_allowed("ann", state => state.outcomes.put(("red", "1"), an_outcome("red")))
  expect not is_allowed("ann", state => state.outcomes.remove(("red", "0")))
  expect not is_allowed("ann", state => state.traces.remove(("red", "0")))
}

test "a failed check is kept just as long as its trace waits" {
  failed = Private("red", FailedCheck {})
  expect is_allowed("ann", state => add_failed_trace(edit state))
  expect not is_allowed("ann", state => state.failed_checks.put(("red", each("0", "1")), failed))

  (is_checked, is_deleted) = each((true, false), (false, true), (false, false))
  is_cleared = each(false, true)
  expect is_allowed_after(state => add_failed_trace(edit state), "ann", state => {
    if is_checked { state.outcomes.put(("red", "1"), an_outcome("red")) }
    if is_deleted { state.traces.remove(("red", "1")) }
    if is_cleared { state.failed_checks.remove(("red", "1")) }
  }) == (is_cleared == (is_checked or is_deleted))
}

test "a place is kept just as long as its trace waits" {
  expect is_allowed("ann", state => add_waiting_trace(edit state, "1", :ordinary))
  place = Private("red", Place.urgent)
  expect not is_allowed("ann", state => state.places.put(("red", each("0", "1")), place))

  (is_checked, is_deleted) = each((true, false), (false, true), (false, false))
  is_cleared = each(false, true)
  expect is_allowed_after(state => add_waiting_trace(edit state, "1", :ordinary), "ann", state => {
    if is_checked { state.outcomes.put(("red", "1"), an_outcome("red")) }
    if is_deleted { state.traces.remove(("red", "1")) }
    if is_cleared { state.places.remove(("red", "1")) }
  }) == (is_cleared == (is_checked or is_deleted))
}

// Returns whether a turn may begin trace 1, when trace 2 is at `other`.
fn may_begin(place: Place, other: Place, has_other_begun: Bool = false) -> Bool {
  is_allowed_after(
    state => {
      add_waiting_trace(edit state, "1", place)
      add_waiting_trace(edit state, "2", other)
      if has_other_begun { state.under_way.put(("red", "2"), "2") }
    },
    "",
    state => state.under_way.put(("red", "1"), "1"),
  )
}

test "no other trace of a team's begins while an urgent one waits" {
  expect not may_begin(each(:ordinary, :retry), other: :urgent)
  expect may_begin(:ordinary, other: :urgent, has_other_begun: true)
  expect may_begin(:ordinary, other: each(:ordinary, :retry, :put_off("2")))
  expect may_begin(:urgent, other: :urgent)
}
