// What the scripts share.
import exec
import json { Json }
import settings
import web

data Login is Json { name: Text, password: Text }
data Joined is Json { token: Text }
pub data Made is Json { id: Text }

// Starts the server, and waits until it says that it's ready.
pub fn start() -> exec.Child {
  program = settings.program("PROGRAM") else panic("PROGRAM isn't set")
  options = exec.Start { output: :pipe, error: :inherit, overrides: exec.any_environment() }
  :started(server) = exec.start(program, options) else panic("the server didn't start")
  if Exec.stream(server, :output)?.next() is none { panic("the server didn't start") }
  server
}

fn address() -> Url { settings.url("URL") else panic("URL isn't set") }

fn anonymous() -> web.Client { web.Client { site: web.site(address()), timeout: 60s } }

// A client who sends this session's token, or this key.
pub fn with_token(token: Str) -> web.Client {
  web.Client { ..anonymous(), auth: web.bearer_from_secret(copy token, address()) }
}

// A client who is signed in as a new installer.
pub fn sign_up(name: Str) -> web.Client {
  login = Login { name, password: "a long password" }
  with_token(anonymous().post_json<Joined>("/join", json.encode(login)).token)
}
