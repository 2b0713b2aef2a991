// The routes that post counts, show them and remove them.
import error
import json { Json }
import time { Date }
import server/http { Request, Response, SignedIn }
import server/verbs { Verbs }
import /src/counters
import /src/model/counts { Hours }
import /src/model/site { Mode, Slug }
import /src/periods { Periods }
import /src/removals
import /src/state { database, day_key }
import /src/uploads { max_days }
import ./common/limits { max_hourly_body }
import ./common/query_names

pub fn add_routes(edit router: http.Router<Text>) {
  router.read("GET /sites/:site_id/counts/:mode", list)
  router.write("DELETE /sites/:site_id/counts/:mode/:date", delete)

  // This is the only route that a source's key opens.
  options = http.Options { caller_kinds: ["_", "team_key"], max_body: 4 * max_hourly_body }
  router.with(options, group => { group.write("POST /sites/:site_id/counts/:mode", post) })
}

fn post(
  caller: SignedIn<Text>,
  request: Request,
  site_id: Slug,
  mode: Mode,
  sent: Periods,
  body: http.Body,
) -> Response {
  claim before uploads.save(upload: saved) { sent.by_hour() returns hourly and saved == hourly }

  query_names.check(request, takes: [])
  if body.bytes.size > sent.per_hour() * max_hourly_body {
    fail error.new(413, "the request is too large", code: "too_large")
  }

  upload = sent.by_hour()
  database.write(request, caller, (state, tx) => {
    poster = state.poster(tx, site_id)
      else fail error.forbidden("this source isn't assigned to that site", code: "not_assigned")
    http.json_of(200, uploads.save(edit state, site_id, mode, upload, poster, tx.now))
  })
}

data Span is http.Query { from: Date, through: Date }

data DayReply is Json { date: Date, hours: Map<Text, Hours>, posted_by: List<Text> }
data DaysReply is Json { days: List<DayReply> }

fn list(_: SignedIn<Text>, request: Request, site_id: Slug, mode: Mode, span: Span) -> DaysReply {
  query_names.check(request, takes: query_names.of<Span>)
  is_short = 0 <= time.days_between(span.from, span.through) < max_days
  error.check(is_short, "ask for 1 to {max_days} days at a time")
  database.read(request, state => {
    (_, counter) = counters.find(state, site_id, mode)
    var days = List<DayReply>()
    for date in span.from.through(span.through) {
      day = state.days.get(day_key(site_id, mode, date)) else continue
      var hours = Map<Text, Hours>()
      for index, name in counter.directions { hours[name] = day.directions[index] }
      days.push(DayReply { date, hours, posted_by: day.posted_by })
    }

    DaysReply { days }
  })
}

// A Bool would also take words such as "yes".
type TrueOrFalse = Text where it == "true" or it == "false", "must be true or false"

data Forcing is http.Query { force: TrueOrFalse = "false" }

fn delete(
  caller: SignedIn<Text>,
  request: Request,
  site_id: Slug,
  mode: Mode,
  date: Date,
  forcing: Forcing,
) -> Response {
  query_names.check(request, takes: query_names.of<Forcing>)
  database.write(request, caller, (state, _) => {
    removals.remove(edit state, site_id, mode, date, forcing.force == "true")
    http.empty(204)
  })
}
