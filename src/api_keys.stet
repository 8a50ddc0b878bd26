// The keys that an admin issues to vehicles, suppliers and engineers.
import codec
import error
import json { Json }
import server/auth
import server/http { Created, Later, Reply, Request, Response }
import server/verbs { Verbs }
import ./access { Admin, Holder, Role }
import ./options
import ./paging { Page }
import ./state { ApiKey, database }

pub fn add_routes(edit router: http.Router<Text>) {
  router.write("POST /keys", issue)
  router.read("GET /keys", list)
  router.write("DELETE /keys/:id", revoke)
}

data KeyReply is Json { id: Text, role: Role, name: Text }

fn reply_for(id: Str, holder: Holder) -> KeyReply {
  KeyReply { id, role: holder.role, name: holder.name }
}

// The token is shown once, and only its hash is kept.
fn issue(admin: Admin, request: Request, holder: Holder) -> Response {
  token = auth.new_token()
  database.write(request, admin, (state, tx) => {
    if holder.role is :vehicle and not state.vehicles.has(holder.name) {
      fail error.conflict("Register the vehicle first.", code: "unknown_vehicle")
    }

    id = tx.new_id()
    state.keys.insert(id, ApiKey { holder, hash: codec.hex(token.hash) })
    Created(reply_for(id, holder)).respond().with_token("token", token)
  })
}

data KeysReply { keys: List<KeyReply>, next: Text? }
KeysReply is Json { writes_null = true }

fn list(_: Admin, request: Request, sent: Later<Page>) -> KeysReply {
  wanted = options.read(request, sent)
  database.read(request, state => {
    page = state.keys.all().page(wanted.from, wanted.limit, (id, key) => reply_for(id, key.holder))
    KeysReply { keys: page.items, next: page.next }
  })
}

fn revoke(admin: Admin, request: Request, id: Str) -> Response {
  database.write(request, admin, (state, _) => {
    if not state.keys.has(id) { fail error.not_found() }
    state.keys.remove(id)
    http.empty(204)
  })
}
