// The routes for yearly daily averages.
import error
import json { Json }
import server/http { Request, SignedIn }
import server/verbs { Verbs }
import /src/counters
import /src/estimate_reply { EstimateReply, estimate_site }
import /src/method/daily { Basis }
import /src/method/estimate { Obstacle }
import /src/model/site { Mode, Slug }
import /src/reference { Reference }
import /src/state { database, State }
import /src/survey { Survey, Year }
import ./common/limits
import ./common/paging { Paging }
import ./common/query_names

pub fn add_routes(edit router: http.Router<Text>) {
  router.with(limits.for_reports, group => {
    group.read("GET /years/:year/:mode/estimates", list)
    group.read("GET /years/:year/:mode/estimates/:site_id", show)
  })
}

// A year has no factors until it's nearly over, so a planner may borrow another year's.
data Borrowing is http.Query { factor_year: Year?, factors: Basis = :monthly }

fn show(
  _: SignedIn<Text>,
  request: Request,
  year: Year,
  mode: Mode,
  site_id: Slug,
  borrowing: Borrowing,
) -> EstimateReply {
  query_names.check(request, takes: query_names.of<Borrowing>)
  database.read(request, state => one_estimate(state, year, mode, site_id, borrowing))
}

fn one_estimate(
  state: State,
  year: Year,
  mode: Mode,
  site_id: Str,
  borrowing: Borrowing,
) -> EstimateReply {
  claim if succeeds {
    result.site == site_id
      and result.is_on_record(state, mode, year, borrowing.factor_year else year, borrowing.factors)
  }

  (_, counter) = counters.find(state, site_id, mode)
  survey = Survey(state, mode, year)
  reference = Reference(survey, borrowing.factor_year else year, borrowing.factors)
  estimate_site(survey, reference, site_id, counter.kind, survey.screen(site_id)) catch obstacle {
    fail refusal(obstacle)
  }
}

fn refusal(obstacle: Obstacle) -> error.Error {
  match obstacle {
    :no_usable_days =>
      error.new(422, "the site has no usable day in that year", code: "no_usable_days")
    :no_permanent_counters => error.new(
      422,
      "no permanent counter of that mode covers the year, so try factor_year",
      code: "no_permanent_counters",
    )
    :pattern_unknown => error.new(
      422,
      "the count needs weekday traffic at 07:00-09:00 or 11:00-13:00, or a weekday and a weekend day with some traffic",
      code: "pattern_unknown",
    )
  }
}

data Unestimated is Json { site: Text, reason: Obstacle }

data EstimatesReply is Json {
  estimates: List<EstimateReply> = [],
  unestimated: List<Unestimated> = [],
  next: Text?,
}

// A page goes through `limit` of the sites that count this mode, and skips those that have no
// counts in the year.
fn list(
  _: SignedIn<Text>,
  request: Request,
  year: Year,
  mode: Mode,
  borrowing: Borrowing,
  paging: Paging,
) -> EstimatesReply {
  query_names.check(request, takes: query_names.of<Borrowing> + query_names.of<Paging>)
  database.read(request, state => page_of_estimates(state, year, mode, borrowing, paging))
}

fn page_of_estimates(
  state: State,
  year: Year,
  mode: Mode,
  borrowing: Borrowing,
  paging: Paging,
) -> EstimatesReply {
  claim if succeeds {
    every listed in result.estimates {
      listed.is_on_record(state, mode, year, borrowing.factor_year else year, borrowing.factors)
    }
  }

  survey = Survey(state, mode, year)
  reference = Reference(survey, borrowing.factor_year else year, borrowing.factors)
  page = state.sites.all()
    .page(paging.cursor, paging.limit, (id, site) => some((id, (try site.counter(mode)).kind)))
  var reply = EstimatesReply { next: page.next }
  for (site_id, kind) in page.items {
    screened = survey.screen(site_id)
    if screened.usable.is_empty() and screened.left_out.is_empty() { continue }
    reply.estimates.push(estimate_site(survey, reference, site_id, kind, screened) catch reason {
      reply.unestimated.push(Unestimated { site: site_id, reason })
      continue
    })
  }

  reply
}
