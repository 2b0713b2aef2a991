// The routes that post hourly counts, show them and remove them.
import error
import json { Json }
import time { Date }
import zone { Zone }
import server/http { Request, Response, SignedIn }
import server/verbs { Verbs }
import /src/model/counts { Count, CountedDay, Hours, Slot }
import /src/model/site { Mode, Slug }
import /src/state { database, day_key, State }

const max_days = 366
const max_hours = max_days * 24

// How far a device's clock may run ahead of ours.
const clock_slack = 5m

pub fn add_routes(edit router: http.Router<Text>) {
  router.read("GET /sites/:site_id/counts/:mode", list)
  router.write("DELETE /sites/:site_id/counts/:mode/:date", delete)

  // This is the only route that a source's key opens.
  router.with(http.Options { caller_kinds: ["_", "team_key"] }, group => {
    group.write("POST /sites/:site_id/counts/:mode", post)
  })
}

type Series = List<Count?> where 1 <= it.size <= max_hours

// Consecutive hours from `start`, with null for any that wasn't counted.
data Upload is Json { direction: Slug, start: Moment, counts: Series }

data Receipt is Json { added: Int = 0, replaced: Int = 0, unchanged: Int = 0 }

fn post(
  caller: SignedIn<Text>,
  request: Request,
  site_id: Slug,
  mode: Mode,
  upload: Upload,
) -> Response {
  database.write(request, caller, (state, tx) => {
    poster = state.poster(tx, site_id)
      else fail error.forbidden("this source isn't assigned to that site", code: "not_assigned")
    http.json_of(200, save(edit state, site_id, mode, upload, poster, tx.now))
  })
}

fn save(
  edit state: State,
  site_id: Str,
  mode: Mode,
  upload: Upload,
  poster: Str,
  now: Moment,
) -> Receipt {
  site = error.found(state.sites.get(site_id))
  counter = error.found(site.counter(mode))
  direction = error.check_field(
    "direction",
    counter.directions.find(upload.direction),
    "isn't one of this counter's",
  )

  var receipt = Receipt {}
  readings = readings_in(upload, site.zone(), now)
  for of_day in readings.chunks_by(reading => reading.slot.date) {
    Slot { date, day_length, .. } = of_day[0].slot
    key = day_key(site_id, mode, date)
    var day = state.days.get(key) else CountedDay.blank(counter.directions.size, day_length)
    for reading in of_day {
      match day.record(direction, reading.slot.hour, reading.count, poster) {
        :added => receipt.added += 1
        :replaced => receipt.replaced += 1
        :unchanged => receipt.unchanged += 1
      }
    }

    state.days.put(key, day)
  }

  receipt
}

data Reading { slot: Slot, count: Count }

// An hour that isn't over is refused, since its count can only be partial, or a device's padding.
fn readings_in(upload: Upload, zone: Zone, now: Moment) -> List<Reading> {
  error.check(upload.start >= Moment.epoch(), "counts can't start before 1970")
  var readings = List<Reading>()
  for index, sent in upload.counts {
    count = sent else continue
    start = upload.start + 1h * index
    error.check(
      start + 1h <= now + clock_slack,
      "the hour from {start} isn't over yet",
      code: "future_hour",
    )
    slot = counts.slot_at(zone, start) else fail error.bad_request(
      "{start} doesn't begin an hour of the site's day",
      code: "not_on_the_hour",
    )
    readings.push(Reading { slot, count })
  }

  readings
}

data Span is http.Query { from: Date, through: Date }

data DayReply is Json { date: Date, hours: Map<Text, Hours>, posted_by: List<Text> }
data DaysReply is Json { days: List<DayReply> }

fn list(_: SignedIn<Text>, request: Request, site_id: Slug, mode: Mode, span: Span) -> DaysReply {
  is_short = 0 <= time.days_between(span.from, span.through) < max_days
  error.check(is_short, "ask for 1 to {max_days} days at a time")
  database.read(request, state => {
    counter = error.found(error.found(state.sites.get(site_id)).counter(mode))
    var days = List<DayReply>()
    for date in span.from.through(span.through) {
      day = state.days.get(day_key(site_id, mode, date)) else continue
      var hours = Map<Text, Hours>()
      for index, name in counter.directions { hours[name] = day.directions[index] }
      days.push(DayReply { date, hours, posted_by: day.posted_by })
    }

    DaysReply { days }
  })
}

// This is for counts that were posted to the wrong site or day.
fn delete(
  caller: SignedIn<Text>,
  request: Request,
  site_id: Slug,
  mode: Mode,
  date: Date,
) -> Response {
  database.write(request, caller, (state, _) => {
    key = day_key(site_id, mode, date)
    if not state.days.has(key) { fail error.not_found() }
    state.days.remove(key)
    http.empty(204)
  })
}
