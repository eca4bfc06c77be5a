// The stored data, and the rules that it follows. Each change is synced to a log on disk before its
// response is sent.
import server/api_keys
import server/attachments
import server/private_rows { Private }
import server/saved_state { Tx }
import server/store
import ./checker { Findings }
import ./rule_set { RuleSet }

pub const max_teams_per_founder = 100
pub const max_members = 1_000
pub const max_rule_sets = 1_000
pub const max_traces = 50_000
pub const max_bytes_per_team = 100 << 30

// What people call a team, a rule set, a trace, a clock or a scope.
pub type Name = Text where 1 <= it.size <= 200

pub data Team { name: Name, founder: Text }
pub data TeamIndexes { founder: store.Index<Text> }

pub TeamIndexes is store.Indexes<Text, Private<Team>> {
  fn add_keys(edit self, _id: Text, team: Private<Team>) {
    @founder.add(team.read_for_index(@founder).founder)
  }
}

pub type Role = owner | member
pub data SeatIndexes { member: store.Index<Text>, owned_team: store.Index<Text> }

pub SeatIndexes is store.Indexes<(Text, Text), Role> {
  fn add_keys(edit self, key: (Text, Text), role: Role) {
    (team, member) = key
    @member.add(member)
    if role is :owner { @owned_team.add(team) }
  }
}

pub data Invitation { team: Text, inviter: Text, expires_at: Moment }
pub data InvitationIndexes { team: store.Index<Text> }

pub InvitationIndexes is store.Indexes<[u8; 32], Invitation> {
  fn add_keys(edit self, _hash: [u8; 32], invitation: Invitation) { @team.add(invitation.team) }
}

pub data SavedRuleSet { name: Name, saved_at: Moment, rule_set: RuleSet }

// The clock that a VCD dump is sampled on, and the scope that names are looked up in.
pub data Sampling { clock: Name, scope: Name? }

pub data Trace {
  name: Name,
  rule_set: Text,
  uploaded_at: Moment,
  file: attachments.File,
  sampling: Sampling? = none,  // none for CSV
  is_urgent: Bool = false,
}

pub data TraceIndexes { rule_set: store.Index<(Text, Text)> }

pub TraceIndexes is store.Indexes<(Text, Text), Private<Trace>> {
  fn add_keys(edit self, key: (Text, Text), trace: Private<Trace>) {
    @rule_set.add((key.0, trace.read_for_index(@rule_set).rule_set))
  }
}

pub type Outcome = checked(Findings) | unreadable(Text)

// Says that a waiting trace's check has failed on the server. Only the log says why.
pub data FailedCheck {}

// Where a waiting trace stands among its team's. After a failed check, it's put off until the turn
// with that id is tried again, and is then a retry.
pub type Place = urgent | ordinary | retry | put_off(Text)

// The line is by team, rank and id. Ids sort in the order that their traces were accepted.
pub data PlaceIndexes {
  line: store.Index<(Text, Int, Text)>,
  put_off_by: store.Index<(Text, Text)>,
}

const urgent_rank = 0

pub PlaceIndexes is store.Indexes<(Text, Text), Private<Place>> {
  fn add_keys(edit self, key: (Text, Text), place: Private<Place>) {
    (team, id) = key
    match place.read_for_index(@line) {
      :urgent => @line.add((team, urgent_rank, id))
      :ordinary => @line.add((team, urgent_rank + 1, id))
      :retry => @line.add((team, urgent_rank + 2, id))
      :put_off(turn) => @put_off_by.add_unique((team, turn))
    }
  }
}

// A `Private` row's owner is its team, and only access.stet can look inside it.
pub type State {
  pub teams: store.Table<Text, Private<Team>, store.InMemory, TeamIndexes> = store.Table(),

  // By team and member.
  pub seats: store.Table<(Text, Text), Role, store.InMemory, SeatIndexes> = store.Table(),

  // By the hash of the code.
  pub invitations: store.Table<[u8; 32], Invitation, store.InMemory, InvitationIndexes> =
    store.Table(),

  // These are by team and id. A trace gets an outcome, under its own key, once it's been checked.
  // They're on disk, since one team's quotas allow gigabytes of them, and all teams share memory.
  pub rule_sets: store.Table<(Text, Text), Private<SavedRuleSet>, store.OnDisk> = store.Table(),
  pub traces: store.Table<(Text, Text), Private<Trace>, store.OnDisk, TraceIndexes> = store.Table(),
  pub outcomes: store.Table<(Text, Text), Private<Outcome>, store.OnDisk> = store.Table(),
  pub failed_checks: store.Table<(Text, Text), Private<FailedCheck>, store.OnDisk> = store.Table(),
  pub places: store.Table<(Text, Text), Private<Place>, store.OnDisk, PlaceIndexes> = store.Table(),
  pub has_placed_old_traces: Bool = false,

  // The id of the trace that each turn is checking, by team and turn. This isn't saved, so a check
  // that a restart cuts short is back in its place.
  pub under_way: store.Table<(Text, Text), Text, store.Unsaved> = store.Table(),
}

pub State is store.Tables

pub fn State.is_waiting(self, key: (Text, Text)) -> Bool {
  @traces.has(key) and not @outcomes.has(key)
}

pub const database = saved_state.Database<State>.new()

pub State is saved_state.Stored {
  keeps_members = true
  keeps_files = true
  keeps_jobs = true

  // This runs after every change. If a rule is broken, nothing is saved. A rule with a message is
  // one that a request may break, and it then gets 409 with that message.
  fn rules(before: State, after: State, edit tx: Tx) {
    // A new table won't compile until it's listed here.
    State {
      teams,
      seats: _,
      invitations: _,
      rule_sets,
      traces,
      outcomes,
      failed_checks,
      places,
      has_placed_old_traces: _,
      under_way: _,
    } = after

    is_filed_right = teams.all_changes(before.teams, (id, _, row) => is_owned_by(id, row))
      and rule_sets.all_changes(before.rule_sets, (key, _, row) => is_owned_by(key.0, row))
      and traces.all_changes(before.traces, (key, _, row) => is_owned_by(key.0, row))
      and outcomes.all_changes(before.outcomes, (key, _, row) => is_owned_by(key.0, row))
      and failed_checks.all_changes(before.failed_checks, (key, _, row) => is_owned_by(key.0, row))
      and places.all_changes(before.places, (key, _, row) => is_owned_by(key.0, row))

    kept_is_filed_right =
      tx.keeps_rule("a row is private to the team that it's filed under", is_filed_right)
    proved require kept_is_filed_right

    tx.guard_rule(
      "one person founds at most 100 teams",
      teams.count_by(it => it.founder, tx.user_id) <= max_teams_per_founder,
      message: "You have founded too many teams.",
    )

    guard_memberships(before, after, edit tx)
    guard_against_outsiders(before, after, edit tx)
    guard_rule_sets(before, after, edit tx)
    guard_traces(before, after, edit tx)
    guard_failed_checks(before, after, edit tx)
    guard_backlogs(before, after, edit tx)
  }
}

fn is_owned_by<T>(team: Str, row: Private<T>?) -> Bool { row is none or row?.owner == team }

fn guard_memberships(before: State, after: State, edit tx: Tx) {
  State { seats, invitations, .. } = after

  is_allowed = seats.all_changes(before.seats, ((team, member), old_role, role) => {
    is_founding = not before.teams.has(team)
    is_invited = role is some(:member)
      and invitations.count_by(it => it.team, team)
        < before.invitations.count_by(it => it.team, team)
    if old_role is none { return member == tx.user_id and (is_founding or is_invited) }
    (member == tx.user_id and role is none) or before.seats.get((team, tx.user_id)) is some(:owner)
  })

  tx.guard_rule("people join by invitation, and only an owner changes others' seats", is_allowed)

  has_owner = seats.all_changes(before.seats, ((team, _), _, _) => {
    seats.count_by(it => it.owned_team, team) > 0
  })

  tx.guard_rule("a team keeps an owner", has_owner, message: "A team needs an owner.")

  has_room = invitations.all_new_values(
    before.invitations,
    row => row.team,
    team => {
      seats.count_under(team) + invitations.count_by(it => it.team, team) <= max_members
    },
  )

  tx.guard_rule(
    "a team has at most 1,000 members and invitations",
    has_room,
    message: "The team has too many members and invitations.",
  )
}

// Routes ask access.stet first. This is for the day that one doesn't.
fn guard_against_outsiders(before: State, after: State, edit tx: Tx) {
  State { rule_sets, traces, .. } = after

  is_by_insider = rule_sets.all_changes(before.rule_sets, ((team, _), _, _) => {
    before.seats.has((team, tx.user_id))
  })
    and traces.all_changes(before.traces, ((team, _), was, _) => {
      before.seats.has((team, tx.user_id)) or (was is none and is_by_key_of(team, tx))
    })

  tx.guard_rule(
    "only members change a team's rule sets and traces, but its keys may add traces",
    is_by_insider,
  )
}

fn is_by_key_of(team: Str, tx: Tx) -> Bool {
  api_keys.list(tx.members, :team(team)).any(key => tx.user_id == "key:{key.id}")
}

fn guard_rule_sets(before: State, after: State, edit tx: Tx) {
  State { rule_sets, .. } = after

  // A report is read against its rule set, so an edit would change what old reports say.
  is_unedited = rule_sets.all_changes(before.rule_sets, (_, was, now) => was is none or now is none)
  kept_is_unedited = tx.keeps_rule("a saved rule set never changes", is_unedited)
  proved require kept_is_unedited

  has_room = rule_sets.all_changes(before.rule_sets, ((team, _), _, _) => {
    rule_sets.count_under(team) <= max_rule_sets
  })

  tx.guard_rule(
    "a team has at most 1,000 rule sets",
    has_room,
    message: "The team has too many rule sets. Delete some first.",
  )
}

fn guard_traces(before: State, after: State, edit tx: Tx) {
  State { rule_sets, traces, outcomes, .. } = after

  is_unedited = traces.all_changes(before.traces, (_, was, now) => was is none or now is none)
    and outcomes.all_changes(before.outcomes, (_, was, now) => was is none or now is none)

  kept_is_unedited = tx.keeps_rule("a trace and its outcome never change", is_unedited)
  proved require kept_is_unedited

  go_together = outcomes.all_changes(
    before.outcomes,
    (key, _, _) => outcomes.has(key) == traces.has(key),
  ) and traces.all_changes(before.traces, (key, _, _) => traces.has(key) or not outcomes.has(key))

  kept_go_together = tx.keeps_rule("an outcome is kept just as long as its trace", go_together)
  proved require kept_go_together

  keeps_rule_set = rule_sets.all_changes(before.rule_sets, (key, _, now) => {
    now is not none or traces.count_by(it => it.rule_set, key) == 0
  })

  tx.guard_rule(
    "a rule set is kept as long as its traces are",
    keeps_rule_set,
    message: "Traces still use this rule set. Delete them first.",
  )

  has_room = traces.all_changes(before.traces, ((team, _), _, _) => {
    traces.count_under(team) <= max_traces
  })

  tx.guard_rule(
    "a team has at most 50,000 traces",
    has_room,
    message: "The team has too many traces. Delete some first.",
  )
}

fn guard_failed_checks(before: State, after: State, edit tx: Tx) {
  State { traces, outcomes, failed_checks, .. } = after

  only_waiting = failed_checks.all_changes(before.failed_checks, (key, _, now) => {
    (now is not none) == after.is_waiting(key)
  })
    and traces.all_changes(
      before.traces,
      (key, _, _) => traces.has(key) or not failed_checks.has(key),
    )
    and outcomes.all_changes(before.outcomes, (key, _, _) => not failed_checks.has(key))

  kept_only_waiting =
    tx.keeps_rule("a failed check is kept just as long as its trace waits", only_waiting)
  proved require kept_only_waiting
}

fn guard_backlogs(before: State, after: State, edit tx: Tx) {
  State { traces, outcomes, places, under_way, .. } = after

  only_waiting = places.all_changes(before.places, (key, _, now) => {
    (now is not none) == after.is_waiting(key)
  })
    and traces.all_changes(before.traces, (key, _, _) => traces.has(key) or not places.has(key))
    and outcomes.all_changes(before.outcomes, (key, _, _) => not places.has(key))

  kept_only_waiting = tx.keeps_rule("a place is kept just as long as its trace waits", only_waiting)
  proved require kept_only_waiting

  is_in_order = under_way.all_changes(before.under_way, ((team, _), _, now) => {
    id = now else return true
    if places.count_by(it => it.line, (team, urgent_rank, id)) > 0 { return true }
    begun = under_way.all().under(team).values()
    for row in places.all_by(it => it.line).under((team, urgent_rank)) {
      if not begun.has(row.key().1) { return false }
    }

    true
  })

  tx.guard_rule("no other trace of a team's begins while an urgent one waits", is_in_order)
}
