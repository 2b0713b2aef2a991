// A short check of the built server, for what a simulation can't show: real sockets and files, and
// the largest upload.
import exec
import json { Json }
import unix
import web
import ./built_server

data Upload is Json { direction: Text, start: Text, minutes: Int?, counts: List<Int> }
data Receipt is Json { added: Int }
data Estimate is Json { daily_average: Int, method: Text }

const directions = ["north", "south", "east", "west"]
const periods: List<Int?> = [none, 60, 30, 15]  // each direction's `minutes`

// Counts from the start of 2024, which is a leap year, at `peak` and 2 less in alternate hours.
fn add_counted_site(api: web.Client, id: Str, kind: Str, days: Size, peak: Int) {
  built_server.add_site(api, id, "vehicle", kind, directions)
  for index, direction in directions {
    minutes = periods[index]
    per_hour = 60 / (minutes else 60)
    counts = List.filled_by(days * 24 * per_hour, period => {
      hourly = peak - period / per_hour % 2 * 2
      (hourly + period % per_hour) / per_hour  // The hour's last periods share the remainder.
    })

    upload =
      json.pretty(json.encode(Upload { direction, start: "2024-01-01T00:00:00Z", minutes, counts }))
    receipt = api.post_json<Receipt>("/sites/{id}/counts/vehicle", upload)
    if receipt.added != days * 24 { panic("some hours weren't saved") }
  }
}

fn expect_estimate(api: web.Client, id: Str, daily_average: Int, method: Str) {
  found = api.get_json<Estimate>("/years/2024/vehicle/estimates/{id}")
  if found != (Estimate { daily_average, method }) { panic("{id} has the wrong estimate") }
}

fn main() {
  var server = built_server.start()
  api = built_server.log_in()
  add_counted_site(api, "motorway", "permanent", 366, 100_000)
  add_counted_site(api, "elm", "short", 7, 11)

  // The counts are really on the disk.
  _ = exec.stop(server, :kill, 0s)
  server = built_server.start()
  expect_estimate(api, "motorway", 4 * 24 * 99_999, "measured")
  expect_estimate(api, "elm", 4 * 24 * 10, "expanded")

  // On Windows, :term is a kill.
  stopped = exec.stop(server, :term, 10s)
  if stopped is not :exited(0) and Process.system() is not :windows {
    panic("the server didn't stop cleanly")
  }
}
