// The keys that a team's CI scripts submit, poll and tidy up with.
import json { Json }
import server/account
import server/api_keys { Key }
import server/http { Request, Response, SignedIn }
import server/members
import server/rules
import server/verbs { Verbs }
import ./state { database }

// A key works only on the routes that have these options. The rest need a session.
pub const allowed = http.Options { caller_kinds: ["_", "key"] }

// Whether the caller sent a key. The library only says so by refusing to list its sessions.
pub fn is_key(caller: SignedIn<Text>) -> Bool {
  _ = database.members().list_sessions(rules.caller(caller)) catch e {
    if e.server_kind() is :by_key { return true }
    fail e
  }

  false
}

pub fn add_routes(edit router: http.Router<Text>) {
  router.with(members.slow, group => group.write("POST /keys", create))
  router.read("GET /keys", list)
  router.write("DELETE /keys/:id", revoke)
}

// This needs the password, so that a stolen session can't make a key. The reply has the key's text
// as "key", and that's the only time it's shown.
fn create(caller: SignedIn<Text>, request: Request) -> Response {
  (password, label) = (account.password_if_sent(request), account.text_in(request, "label"))
  api_keys.create(request, caller, password, label, database, password_grace: 0s, (_, _, key) => {
    http.json_of(201, key)
  })
}

data Listed is Json { keys: List<Key> }

fn list(caller: SignedIn<Text>) -> Listed {
  Listed { keys: api_keys.list(database.members(), :member(caller.id)) }
}

fn revoke(caller: SignedIn<Text>, request: Request, id: Str) -> Response {
  database.write(request, caller, (_, tx) => {
    api_keys.revoke(edit tx, :member(tx.caller_id), id)
    http.empty(204)
  })
}
