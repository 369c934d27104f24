// Starts the built server and calls it, for the scripts. The program's path is in PROGRAM.
import exec
import json { Json }
import settings
import web

const password = "a long password"

data Login is Json { name: Text, password: Text }
data NewAccount is Json { name: Text, password: Text, role: Text }
data Session is Json { token: Text }
pub data Tier is Json { from_msu: Int, price_per_msu: Int }
pub data Product is Json { partitions: List<Text>, tiers: List<Tier> }
pub data Readings is Json { start: Moment, interval_minutes: Int, msu: List<Int> }

// Starts the server, and waits until it says that it's ready.
pub fn start() -> exec.Child {
  program = settings.program("PROGRAM") else panic("PROGRAM isn't set")
  env: List<exec.Variable> = [
    exec.Variable { name: "ADMIN_NAME", value: "admin" },
    exec.Variable { name: "ADMIN_PASSWORD", value: password },
  ]

  options = exec.Start { output: :pipe, error: :inherit, env, overrides: exec.any_environment() }
  :started(server) = exec.start(program, options) else panic("the server didn't start")
  if Exec.stream(server, :output)?.next() is none { panic("the server didn't start") }
  server
}

fn log_in(url: Url, name: Str) -> web.Client {
  guest = web.Client { site: web.site(url) }
  token = guest.post_json<Session>("/login", json.encode(Login { name, password })).token
  web.Client { ..guest, auth: web.bearer_from_secret(copy token, url) }
}

pub fn add_member(url: Url, name: Str, role: Str) -> web.Client {
  account = json.encode(NewAccount { name, password, role })
  _ = log_in(url, "admin").post_json<json.Tree>("/accounts", account)
  log_in(url, name)
}

pub fn send(api: web.Client, method: Literal, path: Url, body: Str) -> web.Response {
  api.request(path, web.Request { method, body: :bytes("application/json", copy body.bytes) })
}
