// The routes that report on one mode in one year.
import json { Json }
import time { Date }
import server/http { Request, SignedIn }
import server/verbs { Verbs }
import /src/counters
import /src/method/accuracy { Errors, Trial }
import /src/method/daily { Basis }
import /src/method/groups { Factor, Group }
import /src/method/screening { LeftOutDay, UsableDay }
import /src/method/shape { Pattern, Shape }
import /src/model/site { Mode, Slug }
import /src/on_record
import /src/state { database, State }
import /src/survey { Survey, Year }
import ./common/limits
import ./common/query_names

pub fn add_routes(edit router: http.Router<Text>) {
  router.with(limits.for_reports, group => {
    group.read("GET /years/:year/:mode/days/:site_id", show_days)
    group.read("GET /years/:year/:mode/groups", show_groups)
    group.read("GET /years/:year/:mode/accuracy", show_accuracy)
  })
}

data DayTotal is Json { date: Date, count: Int }
data DaysReply is Json { usable: List<DayTotal>, left_out: List<LeftOutDay> }

fn show_days(
  _: SignedIn<Text>,
  request: Request,
  year: Year,
  mode: Mode,
  site_id: Slug,
) -> DaysReply {
  query_names.check(request, takes: [])
  database.read(request, state => screened_days(state, year, mode, site_id))
}

fn screened_days(state: State, year: Year, mode: Mode, site_id: Str) -> DaysReply {
  claim if succeeds {
    on_record.are_left_out(result.left_out, state, site_id, mode, year)
  }

  claim if succeeds {
    any usable: List<UsableDay> {
      on_record.are_usable(usable, state, site_id, mode, year)
        and result.usable == usable.map(day => DayTotal { date: day.date, count: day.total })
    }
  }

  _ = counters.find(state, site_id, mode)
  screened = Survey(state, mode, year).screen(site_id)
  DaysReply {
    usable: screened.usable.map(day => DayTotal { date: day.date, count: day.total }),
    left_out: screened.left_out,
  }
}

data MemberReply is Json { site: Text, usable_days: Int, shape: Shape }

// `factors` has a row for each month, which goes from Monday to Sunday.
data GroupReply is Json {
  pattern: Pattern,
  shape: Shape,
  members: List<MemberReply>,
  factors: List<List<Factor>>,
}

data PatchyReply is Json { site: Text, months_with_gaps: List<Int> }
data GroupsReply is Json { groups: List<GroupReply>, ungrouped: List<PatchyReply> }

spec fn GroupReply.shows(self, group: Group) -> Bool {
  @pattern == group.pattern
    and @members.map(member => member.site) == group.members.map(member => member.sample.site_id)
    and @factors.size == 12
    and group.factors.size == 12 * 7
    and every month, row in @factors { row == group.factors[month * 7..month * 7 + 7] }
}

fn GroupReply.of(group: Group) -> GroupReply {
  claim result.shows(group)

  members = group.members.map(member => MemberReply {
    site: member.sample.site_id,
    usable_days: member.sample.days.size,
    shape: member.shape,
  })

  factors = group.factors.chunks(7).map(month => copy month)
  GroupReply { pattern: group.pattern, shape: group.shape, members, factors }
}

fn show_groups(_: SignedIn<Text>, request: Request, year: Year, mode: Mode) -> GroupsReply {
  query_names.check(request, takes: [])
  database.read(request, state => published_groups(state, year, mode))
}

fn published_groups(state: State, year: Year, mode: Mode) -> GroupsReply {
  claim every shown in result.groups {
    any group: Group {
      on_record.is_group(group, state, mode, year) and shown.shows(group)
    }
  }

  network = Survey(state, mode, year).network()
  GroupsReply {
    groups: groups.group(network.profiles, mode).map(group => GroupReply.of(group)),
    ungrouped: network.patchy.map(sample => PatchyReply {
      site: sample.site_id,
      months_with_gaps: sample.months_with_gaps(),
    }),
  }
}

data SiteErrors { site: Text, pattern: Pattern, errors: Errors? }
SiteErrors is Json { writes_null = true }

// `by_month` goes from January to December, by the Monday that each trial began on.
data AccuracyReply { overall: Errors?, by_site: List<SiteErrors>, by_month: List<Errors?> }
AccuracyReply is Json { writes_null = true }

data AccuracyQuery is http.Query { factors: Basis = :monthly }

fn show_accuracy(
  _: SignedIn<Text>,
  request: Request,
  year: Year,
  mode: Mode,
  query: AccuracyQuery,
) -> AccuracyReply {
  query_names.check(request, takes: query_names.of<AccuracyQuery>)
  database.read(request, state => {
    profiles = Survey(state, mode, year).network().profiles
    var by_site = List<SiteErrors>(), trials = List<Trial>()
    for holdout in accuracy.holdouts(profiles, mode, query.factors) {
      own = holdout.weekly_trials()
      by_site.push(SiteErrors {
        site: holdout.site.sample.site_id,
        pattern: holdout.site.shape.pattern(),
        errors: Errors.of(own),
      })

      trials.append(own)
    }

    by_month =
      List.filled_by(12, index => Errors.of(trials.filter(trial => trial.date.month == index + 1)))
    AccuracyReply { overall: Errors.of(trials), by_site, by_month }
  })
}
