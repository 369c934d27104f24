// Runs the built server, for what a simulation can't show: real sockets and files, and speed.
// The program's path is in PROGRAM, and its address in URL.
import exec
import json { Json }
import settings
import unix
import web

data Login is Json { name: Text, password: Text }
data NewAccount is Json { name: Text, password: Text, role: Text }
data Session is Json { token: Text }
data Partitions is Json { partitions: List<Text> }

const password = "a long password"

// Starts the server, and waits until it says that it's ready.
fn start() -> exec.Child {
  program = settings.program("PROGRAM") else panic("PROGRAM isn't set")
  env: List<exec.Variable> = [
    exec.Variable { name: "ADMIN_NAME", value: "admin" },
    exec.Variable { name: "ADMIN_PASSWORD", value: password },
  ]
  options = exec.Start { output: :pipe, error: :inherit, env, overrides: exec.any_environment() }
  :started(server) = exec.start(program, options) else panic("the server didn't start")
  if Exec.stream(server, :output)?.next() is none { panic("the server didn't start") }
  server
}

fn log_in(url: Url, name: Str) -> web.Client {
  guest = web.Client { site: web.site(url) }
  token = guest.post_json<Session>("/login", json.encode(Login { name, password })).token
  web.Client { ..guest, auth: web.bearer_from_secret(copy token, url) }
}

fn add_member(url: Url, name: Str, role: Str) -> web.Client {
  account = json.encode(NewAccount { name, password, role })
  _ = log_in(url, "admin").post_json<json.Tree>("/accounts", account)
  log_in(url, name)
}

fn main() {
  url = settings.url("URL") else panic("URL isn't set")
  var server = start()
  api = add_member(url, "carla", "contracts")
  _ = api.request("/partitions/prod", web.Request { method: "PUT" })

  // The partition is really on the disk.
  _ = exec.stop(server, :kill, 0s)
  server = start()
  if api.get_json<Partitions>("/partitions").partitions != ["prod"] { panic("it was lost") }

  // On Windows, :term is a kill.
  stopped = exec.stop(server, :term, 10s)
  if stopped is not :exited(0) and Process.system() is not :windows {
    panic("the server didn't stop cleanly")
  }
}
