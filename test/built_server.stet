// What the scripts share. This has no main, so it isn't run as one. A script starts in an empty
// folder, with the built server's path in PROGRAM and its address in URL.
import exec
import json { Json }
import settings
import web

data Login is Json { name: Text, password: Text }
data Session is Json { token: Text }

const password = "a long password"

// Starts the server, and waits until it says that it's ready.
pub fn start() -> exec.Child {
  program = settings.program("PROGRAM") else panic("PROGRAM isn't set")
  options = exec.Start {
    output: :pipe,
    error: :inherit,
    env: [
      exec.Variable { name: "ADMIN_NAME", value: "admin" },
      exec.Variable { name: "ADMIN_PASSWORD", value: password },
    ],
    overrides: exec.any_environment(),
  }

  :started(server) = exec.start(program, options) else panic("the server didn't start")
  if Exec.stream(server, :output)?.next() is none { panic("the server didn't start") }
  server
}

// Returns a client that's signed in as the administrator.
pub fn log_in() -> web.Client {
  url = settings.url("URL") else panic("URL isn't set")
  var api = web.Client { site: web.site(url) }
  token = api.post_json<Session>("/login", json.encode(Login { name: "admin", password })).token
  api.auth = web.bearer_from_secret(copy token, url)
  api
}

// Adds a site in UTC that counts one mode.
pub fn add_site(api: web.Client, id: Str, mode: Str, kind: Str, directions: [Str]) {
  counter = json.object().put("kind", kind).put("directions", directions)
  site = json.object().put("name", id).put("time_zone", "UTC").object(mode, counter).finish()
  _ = api.request("/sites/{id}", web.Request {
    method: "PUT",
    body: :bytes("application/json", site),
  })
}
