// Signing up, logging in and out, and the keys that compute jobs use.
import error
import json { Json }
import server/account
import server/api_keys
import server/http { Anyone, NoLimit, Request, Response, SignedIn }
import server/members
import server/verbs { Verbs }
import ./state { database }

// A key acts as the member who made it, but only on routes that have these options. So one that
// leaks from a job script can't unpin anything, and causes discards only where a lead allowed them.
pub const open_to_keys = http.Options { caller_kinds: ["_", "key"] }

pub fn add_routes(edit router: http.Router<Text>) {
  router.write("POST /logout", log_out)
  router.read("GET /keys", list_keys)
  router.write("DELETE /keys/:id", revoke_key)

  // These hash a password, so they get a longer time limit.
  router.with(members.slow, group => {
    group.write("POST /join", join)
    group.write("POST /login", log_in)
    group.write("POST /keys", create_key)
  })
}

// server/members limits the rate of these two itself.
fn join(_: Anyone<NoLimit>, request: Request) -> Response {
  members.sign_up_and_log_in(request, members.login_in(request, "name"), database, (_, member) => {
    // No lead could add them, since an address isn't looked up until it's confirmed by mail.
    error.check(not member.unconfirmed, "A name can't be an email address.", code: "email_name")
    member.to_member().to_response()
  })
}

fn log_in(_: Anyone<NoLimit>, request: Request) -> Response {
  members.log_in_by_name(request, database)
}

fn log_out(caller: SignedIn<Text>, request: Request) -> Response {
  members.log_out(request, caller, database)
}

// This needs the password, so that a stolen session can't make a key. The library adds the key's
// text to the response, which is the only time that it's shown.
fn create_key(caller: SignedIn<Text>, request: Request) -> Response {
  (password, label) = (account.password_if_sent(request), account.text_in(request, "label"))
  api_keys.create(request, caller, password, label, database, password_grace: 0s, (_, _, key) => {
    http.json_of(201, key)
  })
}

data KeyList is Json { keys: List<api_keys.Key> }

fn list_keys(caller: SignedIn<Text>) -> KeyList {
  KeyList { keys: api_keys.list(database.members(), :member(caller.id)) }
}

fn revoke_key(caller: SignedIn<Text>, request: Request, id: Str) -> Response {
  database.write(request, caller, (_, tx) => {
    api_keys.revoke(edit tx, :member(tx.caller_id), id)
    http.empty(204)
  })
}
