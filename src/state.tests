// These tests break each rule in `State.rules` on purpose, since the routes never break most of
// them.

// Returns whether the rules let `user_id` make this edit, once Ann has founded the team "red".
fn is_allowed(user_id: Str, make_edit: fn(edit State)) -> Bool {
  var before = State {}
  found(edit before, "red", "ann")
  var after = copy before, tx = saved_state.fake_tx(user_id, Moment.epoch())
  make_edit(edit after)
  saved_state.run_rules(before, after, edit tx)
  tx.broken_rule is none
}

fn found(edit state: State, team: Str, founder: Str) {
  state.teams.put(team, Private(team, Team { name: "a team", founder }))
}

test "a row is private to the team that it's filed under" {
  team = Private("blue", Team { name: "a team", founder: "ann" })
  expect not is_allowed("ann", state => state.teams.put("red", team))
}

test "one person founds at most 100 teams" {
  expect is_allowed("ann", state => for i in 1..100 { found(edit state, "{i}", "ann") })
  expect not is_allowed("ann", state => for i in 1..101 { found(edit state, "{i}", "ann") })
}
