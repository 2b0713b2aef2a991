// The route that shows how a date's factors are worked out.
import error
import json { Json }
import time { Date }
import server/http { Request, SignedIn }
import server/verbs { Verbs }
import /src/method/daily { Basis, DateFactor, Lender, Readings }
import /src/method/groups { Factor, Group }
import /src/method/shape { Pattern }
import /src/model/site { Mode }
import /src/on_record
import /src/state { database, State }
import /src/survey { Survey, Year }
import ./common/limits
import ./common/query_names

pub fn add_routes(edit router: http.Router<Text>) {
  router.with(limits.for_reports, group => {
    group.read("GET /years/:year/:mode/factors/:date", show)
  })
}

data FactorQuery is http.Query { factor_year: Year? }

data GroupFactor is Json {
  pattern: Pattern,
  factor: Factor,
  basis: Basis,
  absent: List<Text>,
  lenders: List<Lender>,
}

spec fn GroupFactor.shows(self, group: Group, readings: Readings, date: Date) -> Bool {
  @pattern == group.pattern
    and identical(@lenders, daily.lenders_among(group.members, readings, date, none))
    and @absent == daily.absent_among(group.members, readings, date, none)
    and daily.follows_from(@factor, @basis, @lenders, group, date)
}

fn GroupFactor.of(group: Group, readings: Readings, date: Date) -> GroupFactor {
  claim result.shows(group, readings, date)

  DateFactor { factor, basis, absent, lenders } = DateFactor.of(group, readings, date, none)
  GroupFactor { pattern: group.pattern, factor, basis, absent, lenders }
}

data FactorsReply is Json { groups: List<GroupFactor> }

fn show(
  _: SignedIn<Text>,
  request: Request,
  year: Year,
  mode: Mode,
  date: Date,
  query: FactorQuery,
) -> FactorsReply {
  query_names.check(request, takes: query_names.of<FactorQuery>)
  if date.year != year { fail error.not_found() }
  database.read(request, state => factors_on(state, year, mode, date, query.factor_year else year))
}

fn factors_on(state: State, year: Year, mode: Mode, date: Date, factor_year: Year) -> FactorsReply {
  claim every shown in result.groups {
    any group: Group {
      on_record.is_group(group, state, mode, factor_year) and any readings: Readings {
        on_record.are_readings(readings, group.members, state, mode, year)
          and shown.shows(group, readings, date)
      }
    }
  }

  profiles = Survey(state, mode, factor_year).network().profiles
  readings = Survey(state, mode, year).readings(profiles)
  FactorsReply {
    groups: groups.group(profiles, mode).map(group => GroupFactor.of(group, readings, date)),
  }
}
