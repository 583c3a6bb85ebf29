// Signing up, logging in and leaving.
import error
import json
import server/account
import server/http { Anyone, NoLimit, Request, Response, SignedIn }
import server/members
import server/verbs { Verbs }
import ./access
import ./state { database, State }

pub fn add_routes(edit router: http.Router<Text>) {
  router.write("POST /logout", log_out)

  // These hash a password, so they get a longer time limit.
  router.with(members.slow, group => {
    group.write("POST /join", join)
    group.write("POST /login", log_in)
    group.write("DELETE /me", leave)
  })

  members.on_removed(edit router, database, State.remove_member)
}

// server/members limits the rate of these two itself.
fn join(_: Anyone<NoLimit>, request: Request) -> Response {
  members.sign_up_and_log_in(request, members.login_in(request, "name"), database, (_, new) => {
    // An administrator can only find an address once it's confirmed, and nothing here sends mail.
    error.check(not new.unconfirmed, "a name can't be an email address", code: "bad_name")
    new.to_member().to_response()
  })
}

fn log_in(_: Anyone<NoLimit>, request: Request) -> Response {
  members.log_in_by_name(request, database)
}

fn log_out(caller: SignedIn<Text>, request: Request) -> Response {
  members.log_out(request, caller, database)
}

// A password that's sent has to be right. Ten minutes after logging in, a member has to send one.
fn leave(caller: SignedIn<Text>, request: Request, body: http.Body) -> Response {
  if account.password_if_sent(request) is some(password) {
    members.confirm_password(request, caller, password, database)
  } else if has_password_field(body.bytes) {
    fail error.forbidden("the password is wrong", code: "bad_password")
  } else {
    members.confirm_caller(request, caller, none, database, grace: 600s)
  }

  fellow_ids = access.fellow_admins(caller, request)
  database.write(request, caller, (_, tx) => {
    if access.is_last_admin(tx, fellow_ids) {
      fail error.conflict("the last administrator can't close their account", code: "last_admin")
    }

    tx.allow_when_full()
    members.remove_account(edit tx, caller.id, members.as_self(), database)
    http.empty(204)
  })
}

// The library takes a password that isn't text, such as a number, for one that wasn't sent.
fn has_password_field(body: [u8]) -> Bool {
  fields = json.parse(body) catch _ { return false }
  fields.at("password").has_value()
}
