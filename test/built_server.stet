// What the scripts in this folder share.
import exec
import json { Json }
import settings
import web

pub const password = "a long password"

data Login is Json { name: Text, password: Text }
data Joined is Json { token: Text }

// Ends the script unless `what` holds.
pub fn expect_that(holds: Bool, what: Literal) {
  if not holds { panic(what) }
}

// Starts the server, and waits until it says that it's ready.
pub fn start(variables: List<exec.EnvVar> = []) -> exec.Child {
  program = settings.program("PROGRAM") else panic("PROGRAM isn't set")
  options = exec.Start {
    output: :pipe,
    error: :inherit,
    settings: variables,
    overrides: exec.any_environment(),
  }

  :started(server) = exec.start(program, options) else panic("the server didn't start")
  if Exec.stream(server, :output)?.next() is none { panic("the server didn't start") }
  server
}

pub fn sign_up(url: Url, name: Str) -> web.Client {
  guest = web.Client { site: web.site(url) }
  login = Login { name, password }
  token = guest.post_json<Joined>("/join", json.encode(login)).token
  web.Client { ..guest, auth: web.bearer_from_secret(token, url) }
}
