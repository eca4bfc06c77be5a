// Who may do what. Handlers look inside rows only through these functions, and don't test the
// caller themselves.
import error
import server/api_keys
import server/http
import server/jobs
import server/marks
import server/members { Members }
import server/private_rows { Private, Reader }
import ./backlog { Turn }
import ./rule_set { RuleSet }
import ./state { database, Role, State, Trace }

pub type Action =
  | see_members
  | manage_members
  | leave
  | manage_keys
  | see_rule_sets
  | change_rule_sets
  | see_traces
  | upload_traces
  | delete_traces

table may(role: Role, action: Action) -> Bool {
  :owner  | _               => true
  :member | :manage_members => false
  :member | _               => true
}

spec fn has_seat_for(state: State, user: Text, team: Text, action: Action) -> Bool {
  state.seats.row((team, user)) is some(role) and (role is :owner or action is not :manage_members)
}

// A caller who has been let into one team, to do one thing.
pub check Viewer { reader: Reader }

// An outsider gets 404, as if the team didn't exist.
pub fn admit(state: State, caller: http.SignedIn<Text>, team: Str, action: Action) -> Viewer {
  claim if succeeds {
    result.reader.owner == team and state.seats.has((team, caller.id))
  }

  claim succeeds == has_seat_for(state, caller.id, team, action)

  // An outsider's refusal doesn't depend on anything that's stored.
  claim if not state.seats.has((team, caller.id)) {
    fails error.Error(refusal) and identical(refusal, error.not_found())
  }

  role = error.found(state.seats.get((team, caller.id)))
  if not may(role, action) { fail error.forbidden(code: "not_allowed") }
  Viewer { reader: private_rows.read_as(team) }
}

// A team's API key only works on routes that have these options.
pub const open_to_scripts = http.Options { caller_kinds: ["_", "team_key"] }

// Works as `admit` does, for those routes.
pub fn admit_person_or_script(
  state: State,
  accounts: Members,
  caller: http.SignedIn<Text>,
  team: Str,
  action: Action,
) -> Viewer {
  claim if succeeds { result.reader.owner == team }
  claim if succeeds {
    state.seats.has((team, caller.id)) or api_keys.team_of(accounts, caller) == team
  }

  claim if api_keys.team_of(accounts, caller) == team {
    succeeds == (action is :see_rule_sets | :upload_traces | :see_traces)
  } else {
    succeeds == has_seat_for(state, caller.id, team, action)
  }

  claim if api_keys.team_of(accounts, caller) != team and not state.seats.has((team, caller.id)) {
    fails error.Error(refusal) and identical(refusal, error.not_found())
  }

  if api_keys.team_of(accounts, caller) != team { return admit(state, caller, team, action) }
  if action is not :see_rule_sets | :upload_traces | :see_traces {
    fail error.forbidden(code: "not_allowed")
  }

  Viewer { reader: private_rows.read_as(team) }
}

// Runs a read for a person or a script, once they've been let in.
pub fn read<T: Copy + Owned>(
  request: http.Request,
  caller: http.SignedIn<Text>,
  team: Str,
  action: Action,
  look: pure fn(State, Viewer) -> T fails error.Error allowing marks.Rows,
) -> T {
  accounts = database.members()
  database.read(request, state => {
    look(state, admit_person_or_script(state, accounts, caller, team, action))
  })
}

// Anyone may leave, but it takes an owner to remove someone else.
pub fn admit_to_remove(
  state: State,
  caller: http.SignedIn<Text>,
  team: Str,
  member: Str,
) -> Viewer {
  admit(state, caller, team, if member == caller.id { :leave } else { :manage_members })
}

pub fn Viewer.team(self) -> Str { @reader.owner }

// The key of one of the team's rows.
pub fn Viewer.key(self, id: Str) -> (Text, Text) { (@team(), id) }

// A row that's missing gets 404, and so does another team's.
pub fn Viewer.read<T: Copy + Owned>(self, stored: Private<T>?) -> T {
  claim if succeeds { stored?.owner == @reader.owner }

  row = error.found(stored)
  error.found(row.read(@reader))
}

// A worker gets just one trace of its job's team, and that trace's rule set. Only the queue can
// make a Job. Returns none if the trace has been deleted.
pub fn inputs_of(state: State, job: jobs.Job<Turn>, id: Str) -> (Trace, RuleSet)? {
  claim before private_rows.read_as(team) { team == job.value.team }

  viewer = Viewer { reader: private_rows.read_as(job.value.team) }
  trace = viewer.read(try state.traces.get(viewer.key(id)))
  (trace, viewer.read(state.rule_sets.get(viewer.key(trace.rule_set))).rule_set)
}
