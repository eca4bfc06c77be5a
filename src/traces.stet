// The routes for a team's traces.
import error
import format
import json { Json }
import server/attachments
import server/http { Accepted, Reply, Request, Response, SignedIn }
import server/private_rows { Private }
import server/rules
import server/sheets
import server/verbs { Verbs }
import ./access { Viewer }
import ./backlog
import ./checker { Findings }
import ./checks
import ./paging { Wanted }
import ./report { RuleResult, Verdict }
import ./state { database, Name, Outcome, Sampling, State, Trace }

const max_trace_bytes = 1 << 30

pub fn add_routes(edit router: http.Router<Text>) {
  router.with(access.open_to_scripts, open => {
    open.with(http.Options { max_body: max_trace_bytes, stream_body: true }, group => {
      group.write_stream("POST /teams/:team/rule-sets/:id/traces", upload)
    })

    open.read("GET /teams/:team/traces", list)
    open.read("GET /teams/:team/traces/:id", show)
    open.read("GET /teams/:team/traces/:id/violations.csv", download_violations)
    open.stream("GET /teams/:team/traces/:id/file", download)
  })

  router.write("DELETE /teams/:team/traces/:id", delete)
}

// A query's Bool would take other words too.
type TrueOrFalse = Text where it == "true" or it == "false", "must be true or false"

// A clock makes the upload a VCD dump.
data Label { name: Name?, clock: Name?, scope: Name?, urgent: TrueOrFalse = "false" }
  where scope is none or clock is not none, "can't have a scope without a clock"

Label is http.Query { null_is_none = false }

fn Label.trace(self, rule_set: Str, uploaded_at: Moment, file: attachments.File) -> Trace {
  sampling = @clock.map(clock => Sampling { clock, scope: @scope })
  name = @name else if sampling is none { "trace.csv" } else { "trace.vcd" }
  Trace { name, rule_set, uploaded_at, file, sampling, is_urgent: @urgent == "true" }
}

data TraceSummary is Json {
  id: Text,
  name: Text,
  rule_set: Text,
  clock: Text?,
  scope: Text?,
  urgent: Bool?,  // left out unless it's true
  uploaded_at: Moment,
  bytes: Int,
  verdict: Verdict,
  problem: Text?,
}

data TraceList is Json { traces: List<TraceSummary>, next: Text? }

fn summary(id: Str, trace: Trace, outcome: Outcome?, problem: Str?) -> TraceSummary {
  TraceSummary {
    id,
    name: trace.name,
    rule_set: trace.rule_set,
    clock: trace.sampling?.clock,
    scope: trace.sampling?.scope,
    urgent: if trace.is_urgent { true } else { none },
    uploaded_at: trace.uploaded_at,
    bytes: trace.file.blob.size,
    verdict: report.verdict(outcome),
    problem,
  }
}

fn find(state: State, viewer: Viewer, id: Str) -> Trace {
  viewer.read(state.traces.get(viewer.key(id)))
}

fn outcome_of(state: State, viewer: Viewer, id: Str) -> Outcome? {
  viewer.read(try state.outcomes.get(viewer.key(id)))
}

// Says why a trace is waiting, unless it's just for its first check.
fn delay_of(state: State, viewer: Viewer, id: Str) -> Str? {
  _ = viewer.read(try state.failed_checks.get(viewer.key(id)))
  "the check failed on the server and will be tried again, or you can upload the trace anew"
}

fn results_of(state: State, viewer: Viewer, trace: Trace, findings: Findings) -> List<RuleResult> {
  report.results(viewer.read(state.rule_sets.get(viewer.key(trace.rule_set))).rule_set, findings)
}

// The request's body is the file itself.
fn upload(
  caller: SignedIn<Text>,
  edit out: http.Stream,
  request: Request,
  team: Str,
  id: Str,
  label: Label,
) {
  attachments.receive(
    request,
    rules.caller(caller),
    database.upload_folder(),
    max_trace_bytes,
    edit out,
    database,
    // This runs before the body is read, and again in the change that saves it.
    (state, tx) => {
      viewer = access.admit_person_or_script(state, tx.members, caller, team, :upload_traces)
      if not state.rule_sets.has(viewer.key(id)) { fail error.not_found() }
      viewer.team()
    },
    (state, tx, file) => {
      trace_id = tx.new_id()
      trace = label.trace(id, tx.now, file)
      state.traces.insert((team, trace_id), Private(team, trace))
      checks.request(edit state, edit tx, team, trace_id, trace.is_urgent)
      Accepted(summary(trace_id, trace, outcome: none, problem: none)).respond()
    },
  )
}

fn list(caller: SignedIn<Text>, request: Request, team: Str, wanted: Wanted) -> TraceList {
  access.read(request, caller, team, :see_traces, (state, viewer) => {
    rows = state.traces.all().under(viewer.team()).reversed()
    page = rows.page(wanted.from, wanted.limit, ((_, id), row) => {
      summary(id, viewer.read(row), outcome_of(state, viewer, id), delay_of(state, viewer, id))
    })

    TraceList { traces: page.items, next: page.next }
  })
}

// A trace that was checked has cycles and rules. One that's unreadable has a problem, and so does
// one that's waiting after a failed check.
data Report is Json {
  summary: format.Flat<TraceSummary>,
  first_cycle: Int? = none,
  last_cycle: Int? = none,
  rules: List<RuleResult>? = none,
}

fn show(caller: SignedIn<Text>, request: Request, team: Str, id: Str) -> Report {
  access.read(request, caller, team, :see_traces, (state, viewer) => {
    (trace, outcome) = (find(state, viewer, id), outcome_of(state, viewer, id))
    problem: Str? = if outcome is some(:unreadable(why)) {
      why
    } else {
      delay_of(state, viewer, id)
    }

    heading = Report { summary: format.Flat(summary(id, trace, outcome, problem)) }
    some(:checked(findings)) = outcome else return heading
    Report {
      ..heading,
      first_cycle: findings.first_cycle,
      last_cycle: findings.last_cycle,
      rules: results_of(state, viewer, trace, findings),
    }
  })
}

fn download_violations(caller: SignedIn<Text>, request: Request, team: Str, id: Str) -> Response {
  access.read(request, caller, team, :see_traces, (state, viewer) => {
    trace = find(state, viewer, id)

    // An empty sheet would look like a clean trace.
    some(:checked(findings)) = outcome_of(state, viewer, id)
      else fail error.conflict("the trace is waiting or unreadable", code: "not_checked")
    results = results_of(state, viewer, trace, findings)
    sheet = report.violations_sheet(results, has_times: findings.times is not none)
    sheets.download("violations-{id}.csv", sheet)
  })
}

fn download(caller: SignedIn<Text>, edit out: http.Stream, request: Request, team: Str, id: Str) {
  trace =
    access.read(request, caller, team, :see_traces, (state, viewer) => find(state, viewer, id))
  media_type = if trace.sampling is none { "text/csv" } else { "text/plain" }
  attachments.send(request, database.upload_folder(), trace.file, media_type, trace.name, edit out)
}

// The file is freed along with the row.
fn delete(caller: SignedIn<Text>, request: Request, team: Str, id: Str) -> Response {
  database.write(request, caller, (state, _) => {
    viewer = access.admit(state, caller, team, :delete_traces)
    if not state.traces.has(viewer.key(id)) { fail error.not_found() }
    state.traces.remove(viewer.key(id))
    state.outcomes.remove(viewer.key(id))
    backlog.leave(edit state, viewer.key(id))
    http.empty(204)
  })
}
