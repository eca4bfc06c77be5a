// The routes for a team's rule sets.
import error
import json { Json }
import server/http { Created, Reply, Request, Response, SignedIn }
import server/private_rows { Private }
import server/verbs { Verbs }
import ./access
import ./paging { Wanted }
import ./rule_set { Refusal, Reset, RuleSet }
import ./state { database, Name, SavedRuleSet }

pub fn add_routes(edit router: http.Router<Text>) {
  router.with(http.Options { max_body: 2 << 20, cpu: 1s }, group => {
    group.write("POST /teams/:team/rule-sets", save)
  })

  router.with(access.open_to_scripts, open => {
    open.read("GET /teams/:team/rule-sets", list)
    open.read("GET /teams/:team/rule-sets/:id", show)
  })

  router.write("DELETE /teams/:team/rule-sets/:id", delete)
}

data NewRuleSet is Json { name: Name, resets: List<Reset> }
data RuleSetSummary is Json { id: Text, name: Text, saved_at: Moment }
data RuleSetList is Json { rule_sets: List<RuleSetSummary>, next: Text? }
data RuleSetView is Json { id: Text, name: Text, saved_at: Moment, resets: List<Reset> }

// This has the shape of the server's other errors. It isn't one of those, since they're logged, and
// it names the team's signals.
data Refused is Json { error: Text, message: Text }

fn refuse(refusal: Refusal) -> Response {
  code = if refusal is :order_loop(_) { "order_loop" } else { "bad_rule_set" }
  http.json(400, json.encode(Refused { error: code, message: refusal.message() }))
}

fn save(caller: SignedIn<Text>, request: Request, team: Str, new: NewRuleSet) -> Response {
  rule_set = RuleSet.of(new.resets) catch refusal { return refuse(refusal) }
  database.write(request, caller, (state, tx) => {
    viewer = access.admit(state, caller, team, :change_rule_sets)
    id = tx.new_id()
    saved = SavedRuleSet { name: new.name, saved_at: tx.now, rule_set }
    state.rule_sets.insert(viewer.key(id), Private(viewer.team(), saved))
    Created(RuleSetSummary { id, name: new.name, saved_at: tx.now }).respond()
  })
}

fn list(caller: SignedIn<Text>, request: Request, team: Str, wanted: Wanted) -> RuleSetList {
  access.read(request, caller, team, :see_rule_sets, (state, viewer) => {
    rows = state.rule_sets.all().under(viewer.team()).reversed()
    page = rows.page(wanted.from, wanted.limit, ((_, id), stored) => {
      saved = viewer.read(stored)
      RuleSetSummary { id, name: saved.name, saved_at: saved.saved_at }
    })

    RuleSetList { rule_sets: page.items, next: page.next }
  })
}

fn show(caller: SignedIn<Text>, request: Request, team: Str, id: Str) -> RuleSetView {
  access.read(request, caller, team, :see_rule_sets, (state, viewer) => {
    saved = viewer.read(state.rule_sets.get(viewer.key(id)))
    RuleSetView { id, name: saved.name, saved_at: saved.saved_at, resets: saved.rule_set.resets }
  })
}

fn delete(caller: SignedIn<Text>, request: Request, team: Str, id: Str) -> Response {
  database.write(request, caller, (state, _) => {
    viewer = access.admit(state, caller, team, :change_rule_sets)
    if not state.rule_sets.has(viewer.key(id)) { fail error.not_found() }
    state.rule_sets.remove(viewer.key(id))
    http.empty(204)
  })
}
