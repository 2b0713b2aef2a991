// A short check of the built server, for what a simulation can't show: real sockets and files, and
// the largest upload. It starts in an empty folder, with the program's path in PROGRAM and its
// address in URL.
import exec
import json { Json }
import settings
import unix
import web

data Login is Json { name: Text, password: Text }
data Session is Json { token: Text }
data Upload is Json { direction: Text, start: Text, minutes: Int?, counts: List<Int> }
data Receipt is Json { added: Int }
data Estimate is Json { daily_average: Int, method: Text }

const password = "a long password"
const directions = ["north", "south", "east", "west"]
const periods: List<Int?> = [none, 60, 30, 15]  // each direction's `minutes`

// Starts the server, and waits until it says that it's ready.
fn start() -> exec.Child {
  program = settings.program("PROGRAM") else panic("PROGRAM isn't set")
  options = exec.Start {
    output: :pipe,
    error: :inherit,
    env: [
      exec.Variable { name: "ADMIN_NAME", value: "admin" },
      exec.Variable { name: "ADMIN_PASSWORD", value: password },
    ],
    overrides: exec.any_environment(),
  }

  :started(server) = exec.start(program, options) else panic("the server didn't start")
  if Exec.stream(server, :output)?.next() is none { panic("the server didn't start") }
  server
}

// Counts from the start of 2024, which is a leap year, at `peak` and 2 less in alternate hours.
fn add_site(api: web.Client, id: Str, kind: Str, days: Size, peak: Int) {
  counter = json.object().put("kind", kind).put("directions", directions)
  site = json.object().put("name", id).put("time_zone", "UTC").object("vehicle", counter).finish()
  _ = api.request("/sites/{id}", web.Request {
    method: "PUT",
    body: :bytes("application/json", site),
  })

  for index, direction in directions {
    minutes = periods[index]
    per_hour = 60 / (minutes else 60)
    counts = List.filled_by(days * 24 * per_hour, period => {
      hourly = peak - period / per_hour % 2 * 2
      (hourly + period % per_hour) / per_hour  // The hour's last periods share the remainder.
    })

    upload =
      json.pretty(json.encode(Upload { direction, start: "2024-01-01T00:00:00Z", minutes, counts }))
    receipt = api.post_json<Receipt>("/sites/{id}/counts/vehicle", upload)
    if receipt.added != days * 24 { panic("some hours weren't saved") }
  }
}

fn expect_estimate(api: web.Client, id: Str, daily_average: Int, method: Str) {
  found = api.get_json<Estimate>("/years/2024/vehicle/estimates/{id}")
  if found != (Estimate { daily_average, method }) { panic("{id} has the wrong estimate") }
}

fn main() {
  url = settings.url("URL") else panic("URL isn't set")
  var api = web.Client { site: web.site(url) }, server = start()
  token = api.post_json<Session>("/login", json.encode(Login { name: "admin", password })).token
  api.auth = web.bearer_from_secret(copy token, url)
  add_site(api, "motorway", "permanent", 366, 100_000)
  add_site(api, "elm", "short", 7, 11)

  // The counts are really on the disk.
  _ = exec.stop(server, :kill, 0s)
  server = start()
  expect_estimate(api, "motorway", 4 * 24 * 99_999, "measured")
  expect_estimate(api, "elm", 4 * 24 * 10, "expanded")

  // On Windows, :term is a kill.
  stopped = exec.stop(server, :term, 10s)
  if stopped is not :exited(0) and Process.system() is not :windows {
    panic("the server didn't stop cleanly")
  }
}
