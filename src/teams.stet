// The routes for a team's own settings.
import json { Json }
import server/http { Request, Response, SignedIn }
import server/private_rows { Private }
import server/verbs { Verbs }
import ./access
import ./state { database, Cap, Settings }

pub fn add_routes(edit router: http.Router<Text>) {
  router.read("GET /cap", show_cap)
  router.write("PUT /cap", set_cap)
}

data CapBody is Json { cap: Cap }

fn show_cap(caller: SignedIn<Text>, request: Request) -> CapBody {
  database.read(request, state => CapBody { cap: access.viewer_for(caller).settings(state).cap })
}

fn set_cap(caller: SignedIn<Text>, request: Request, body: CapBody) -> Response {
  database.write(request, caller, (state, tx) => {
    settings = Settings { ..access.writer_for(tx).settings(state), cap: body.cap }
    state.settings.put(tx.user_id, Private(tx.user_id, settings))
    http.json_of(200, body)
  })
}
