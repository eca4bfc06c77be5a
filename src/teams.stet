// The routes for teams, and for who is in them.
import error
import json { Json }
import server/http { Created, Reply, Request, Response, SignedIn }
import server/private_rows { Private }
import server/verbs { Verbs }
import ./access
import ./invitations
import ./keys
import ./paging { Wanted }
import ./state { database, Name, Role, Team }

pub fn add_routes(edit router: http.Router<Text>) {
  router.write("POST /teams", found)
  router.read("GET /teams", list)
  router.read("GET /teams/:team/members", list_members)
  router.write("PUT /teams/:team/members/:id", set_role)
  router.write("DELETE /teams/:team/members/:id", unseat)
}

data NewTeam is Json { name: Name }
data TeamView is Json { id: Text, name: Text, role: Role }
data TeamList is Json { teams: List<TeamView>, next: Text? }

fn found(caller: SignedIn<Text>, request: Request, new: NewTeam) -> Response {
  database.write(request, caller, (state, tx) => {
    id = tx.new_id()
    state.teams.insert(id, Private(id, Team { name: new.name, founder: tx.user_id }))
    state.seats.insert((id, tx.user_id), :owner)
    Created(TeamView { id, name: new.name, role: :owner }).respond()
  })
}

fn list(caller: SignedIn<Text>, request: Request, wanted: Wanted) -> TeamList {
  database.read(request, state => {
    seats = state.seats.all_with_key(it => it.member, caller.id)
    page = seats.page(wanted.from, wanted.limit, ((id, _), role) => {
      viewer = access.admit(state, caller, id, :see_members)
      TeamView { id, name: viewer.read(state.teams.get(id)).name, role }
    })

    TeamList { teams: page.items, next: page.next }
  })
}

data MemberView is Json { id: Text, name: Text, role: Role }
data MemberList is Json { members: List<MemberView>, next: Text? }

fn list_members(caller: SignedIn<Text>, request: Request, team: Str, wanted: Wanted) -> MemberList {
  accounts = database.members()
  database.read(request, state => {
    viewer = access.admit(state, caller, team, :see_members)
    seats = state.seats.all().under(viewer.team())
    page = seats.page(wanted.from, wanted.limit, ((_, id), role) => {
      // Someone who signed up after `accounts` was read is left for the next request.
      account = try accounts.get(id)
      MemberView { id, name: account.name, role }
    })

    MemberList { members: page.items, next: page.next }
  })
}

data NewRole is Json { role: Role }

fn set_role(
  caller: SignedIn<Text>,
  request: Request,
  team: Str,
  id: Str,
  new: NewRole,
) -> Response {
  database.write(request, caller, (state, tx) => {
    viewer = access.admit(state, caller, team, :manage_members)
    if not state.seats.has(viewer.key(id)) { fail error.not_found() }
    state.seats.put(viewer.key(id), new.role)
    if new.role is not :owner {
      invitations.withdraw(edit state, team, it => it.inviter == id)
      tx.withhold_stored_responses(id)
    }

    http.empty(204)
  })
}

fn unseat(caller: SignedIn<Text>, request: Request, team: Str, id: Str) -> Response {
  database.write(request, caller, (state, tx) => {
    viewer = access.admit_to_remove(state, caller, team, id)
    if not state.seats.has(viewer.key(id)) { fail error.not_found() }
    state.seats.remove(viewer.key(id))
    keys.revoke_made_by(edit tx, team, id)
    invitations.withdraw(edit state, team, it => it.inviter == id)
    tx.withhold_stored_responses(id)
    http.empty(204)
  })
}
