// The route that shows how a date's factors are worked out.
import error
import json { Json }
import time { Date }
import server/http { Request, SignedIn }
import server/verbs { Verbs }
import /src/method/daily { Basis, DateFactor, Lender }
import /src/method/groups { Factor }
import /src/method/shape { Pattern }
import /src/model/site { Mode }
import /src/state { database, State }
import /src/survey { Survey, Year }
import ./years

pub fn add_routes(edit router: http.Router<Text>) {
  router.with(years.report_limits, group => {
    group.read("GET /years/:year/:mode/factors/:date", show)
  })
}

data FactorQuery is http.Query { factor_year: Year? }

data GroupFactor is Json {
  pattern: Pattern,
  factor: Factor,
  basis: Basis,
  absent: List<Text>,
  lenders: List<Lender>,
}

data FactorsReply is Json { groups: List<GroupFactor> }

fn show(
  _: SignedIn<Text>,
  request: Request,
  year: Year,
  mode: Mode,
  date: Date,
  query: FactorQuery,
) -> FactorsReply {
  years.check_query(request, takes: ["factor_year"])
  if date.year != year { fail error.not_found() }
  database.read(request, state => factors_on(state, year, mode, date, query.factor_year else year))
}

fn factors_on(state: State, year: Year, mode: Mode, date: Date, factor_year: Year) -> FactorsReply {
  profiles = Survey(state, mode, factor_year).network().profiles
  readings = Survey(state, mode, year).readings(profiles)
  FactorsReply {
    groups: groups.group(profiles, mode).map(group => {
      DateFactor { factor, basis, absent, lenders } = DateFactor.of(group, readings, date, none)
      GroupFactor { pattern: group.pattern, factor, basis, absent, lenders }
    }),
  }
}
