// Times a page of 200 estimates by daily factors, with 60 permanent counters and 2,000 short ones.
// The running year is the slow one, since its permanent counters are scaled and tested too.
import exec
import json { Json }
import web
import ./built_server

data Upload is Json { direction: Text, start: Text, counts: List<Int> }
data Receipt is Json { added: Int }
data Day is Json { basis: Text? }
data Estimate is Json { daily_average: Int, days: List<Day> }
data Page is Json { estimates: List<Estimate> }

// Each day has 252 travelers in 2024, and twice that in 2025.
fn post(api: web.Client, id: Str, year: Int, month: Int, days: Size) {
  counts = List.filled_by(days * 24, hour => (10 + hour % 2) * (year - 2023))
  start = "{year}-{month.zero_pad(2)}-01T00:00:00Z"
  upload = json.encode(Upload { direction: "north", start, counts })
  receipt = api.post_json<Receipt>("/sites/{id}/counts/bicycle", upload)
  if receipt.added != days * 24 { panic("some hours weren't saved") }
}

fn time_page(api: web.Client, year: Int) -> Duration {
  began = Clock.monotonic()
  page =
    api.get_json<Page>("/years/{year}/bicycle/estimates?limit=200&factors=daily&factor_year=2024")
  took = Clock.monotonic() - began
  if page.estimates.size != 200 or page.estimates.any(found => found.daily_average != 252) {
    panic("{year} has the wrong estimates")
  }

  if page.estimates[199].days.any(day => day.basis != "daily") { panic("a day fell back") }
  took
}

fn main() {
  server = built_server.start()
  api = built_server.log_in()

  // The permanent counters sort first, so they're all on the page.
  for n in 0..60 {
    built_server.add_site(api, "permanent-{n}", "bicycle", "permanent", ["north"])
    post(api, "permanent-{n}", 2024, 1, 366)
    post(api, "permanent-{n}", 2025, 1, 334)
  }

  for n in 0..2000 {
    built_server.add_site(api, "short-{n}", "bicycle", "short", ["north"])
    for year in [2024, 2025] { post(api, "short-{n}", year, n % 11 + 1, 7) }
  }

  for year in [2024, 2025] {
    // Other tests share the machine, so this takes the best of three.
    took = min(time_page(api, year), min(time_page(api, year), time_page(api, year)))
    Console.print("A page for {year} took {took}.")
    if took >= 5s { panic("a page should take under 5 seconds") }
  }

  _ = exec.stop(server, :term, 10s)
}
