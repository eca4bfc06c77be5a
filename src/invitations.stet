// People join a team by a code that one of its owners gives them. Nobody is added without asking,
// or a stranger's team with a familiar name could collect their traces.
import codec
import error
import json { Json }
import sha256
import server/http { Created, Reply, Request, Response, SignedIn }
import server/verbs { Verbs }
import ./access
import ./state { database, Invitation, State }

const lifetime = 168h

pub fn add_routes(edit router: http.Router<Text>) {
  router.write("POST /teams/:team/invitations", invite)
  router.write("DELETE /teams/:team/invitations", withdraw_all)
  router.with(http.Options { sensitive: true }, group => group.write("POST /memberships", accept))
}

data InvitationView is Json { code: Text, expires_at: Moment }

fn invite(caller: SignedIn<Text>, request: Request, team: Str) -> Response {
  database.write(request, caller, (state, tx) => {
    viewer = access.admit(state, caller, team, :manage_members)
    withdraw(edit state, viewer.team(), invitation => invitation.expires_at <= tx.now)

    (code, expires_at) = (codec.hex(Random.bytes(32)), tx.now + lifetime)
    invitation = Invitation { team: viewer.team(), inviter: tx.user_id, expires_at }
    state.invitations.insert(sha256.sha256(code), invitation)
    tx.mark_response_secret()
    Created(InvitationView { code, expires_at }).respond()
  })
}

fn withdraw_all(caller: SignedIn<Text>, request: Request, team: Str) -> Response {
  database.write(request, caller, (state, _) => {
    withdraw(edit state, access.admit(state, caller, team, :manage_members).team(), _ => true)
    http.empty(204)
  })
}

pub fn withdraw(edit state: State, team: Str, is_unwanted: fn(Invitation) -> Bool) {
  for (hash, invitation) in state.invitations.all_with_key(it => it.team, team).to_list() {
    if is_unwanted(invitation) { state.invitations.remove(hash) }
  }
}

data Acceptance is Json { code: Text }
data Membership is Json { team: Text }

fn accept(caller: SignedIn<Text>, request: Request, sent: Acceptance) -> Response {
  database.write(request, caller, (state, tx) => {
    hash = sha256.sha256(sent.code)
    invitation = error.found(state.invitations.get(hash))
    if invitation.expires_at <= tx.now { fail error.not_found() }
    seat = (invitation.team, tx.user_id)
    if state.seats.has(seat) {
      fail error.conflict("you're in that team", code: "already_in")
    }

    state.invitations.remove(hash)
    state.seats.insert(seat, :member)
    Created(Membership { team: invitation.team }).respond()
  })
}
