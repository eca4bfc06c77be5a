// The routes for a team's API keys, which its simulation scripts sign in with.
import json { Json }
import server/account
import server/api_keys { Key }
import server/http { Request, Response, SignedIn }
import server/members
import server/saved_state { Tx }
import server/verbs { Verbs }
import ./access
import ./state { database }

pub fn add_routes(edit router: http.Router<Text>) {
  router.with(members.slow, group => group.write("POST /teams/:team/keys", create))
  router.read("GET /teams/:team/keys", list)
  router.write("DELETE /teams/:team/keys/:id", revoke)
}

// This asks for the password, so that a stolen session can't be turned into a key.
fn create(caller: SignedIn<Text>, request: Request, team: Str) -> Response {
  (password, label) = (account.password_if_sent(request), account.text_in(request, "label"))
  _ = access.admit(database.state(), caller, team, :manage_keys)
  api_keys.create(
    request,
    caller,
    password,
    label,
    database,
    password_grace: 0s,
    rights: :team(team),
    (state, _, key) => {
      _ = access.admit(state, caller, team, :manage_keys)  // They may have been removed meanwhile.
      http.json(201, json.encode(key))
    },
  )
}

data KeyList is Json { keys: List<Key> }

fn list(caller: SignedIn<Text>, team: Str) -> KeyList {
  viewer = access.admit(database.state(), caller, team, :manage_keys)
  KeyList { keys: api_keys.list(database.members(), :team(viewer.team())) }
}

fn revoke(caller: SignedIn<Text>, request: Request, team: Str, id: Str) -> Response {
  database.write(request, caller, (state, tx) => {
    viewer = access.admit(state, caller, team, :manage_keys)
    api_keys.revoke(edit tx, :team(viewer.team()), id)
    http.empty(204)
  })
}

// Someone who leaves a team still knows the keys that they made for it.
pub fn revoke_made_by(edit tx: Tx, team: Str, member: Str) {
  for key in api_keys.list(tx.members, :team(team)) {
    if key.creator == member { api_keys.revoke(edit tx, :team(team), key.id) }
  }
}
