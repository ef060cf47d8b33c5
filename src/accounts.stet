// Signing up, logging in and leaving.
import error
import json
import server/account
import server/http { Anyone, NoLimit, Request, Response, SignedIn }
import server/members
import server/verbs { Verbs }
import ./state { database, State }

pub fn add_routes(edit router: http.Router<Text>) {
  router.write("POST /logout", log_out)

  // These hash a password, so they get a longer time limit.
  router.with(members.slow, group => {
    group.write("POST /join", join)
    group.write("POST /login", log_in)
    group.write("DELETE /me", leave)
  })

  database.background(
    edit router,
    operator => members.clean_up_removed(operator, database, State.clean_up_member),
  )
}

// server/members limits these two itself.
fn join(_: Anyone<NoLimit>, request: Request) -> Response {
  members.sign_up_by_name(request, database)
}

fn log_in(_: Anyone<NoLimit>, request: Request) -> Response {
  members.log_in_by_name(request, database)
}

fn log_out(caller: SignedIn<Text>, request: Request) -> Response {
  members.log_out(request, caller, database)
}

// A member may leave out their password for ten minutes after logging in. The library wouldn't look
// at one in that time, so one that's sent gets no grace.
fn leave(caller: SignedIn<Text>, request: Request, body: http.Later<json.Doc>) -> Response {
  password = account.password_if_sent(request)
  if password is none and has_password_field(body) {
    fail error.forbidden("a password has to be text", code: "bad_password")
  }

  grace = if password is none { 600s } else { 0s }
  members.delete_account(request, caller, password, database, password_grace: grace)
}

// `password_if_sent` takes a value that isn't text, such as a number, for no password at all.
fn has_password_field(body: http.Later<json.Doc>) -> Bool {
  sent = body.read() catch _ { return false }  // It's a form, or it's empty.
  sent.at("password").has_value()
}
