// The routes for yearly daily averages.
import error
import json { Json }
import server/http { Request, SignedIn }
import server/verbs { Verbs }
import /src/method/accuracy { Errors, Holdout }
import /src/method/daily { Basis, Readings }
import /src/method/estimate { Obstacle, ScaledDay, Scaling }
import /src/method/groups { Group }
import /src/method/profile { Profile, Sample, has_every_kind }
import /src/method/screening { LeftOutDay, Screened, UsableDay }
import /src/method/shape { Pattern, Shape }
import /src/model/site { CounterKind, Mode, Slug }
import /src/on_record
import /src/state { database, State }
import /src/survey { Survey, Year }
import ./paging { Paging }
import ./query_names
import ./years

pub fn add_routes(edit router: http.Router<Text>) {
  router.with(years.report_limits, group => {
    group.read("GET /years/:year/:mode/estimates", list)
    group.read("GET /years/:year/:mode/estimates/:site_id", show)
  })
}

// A year has no factors until it's nearly over, so a planner may borrow another year's.
data Borrowing is http.Query { factor_year: Year?, factors: Basis = :monthly }

// The permanent counters that short counts borrow from, and that the method is tested on.
// The readings in `scaling` are from the counts' own year, which needn't be `year`.
data Reference { year: Year, groups: List<Group>, holdouts: List<Holdout>, scaling: Scaling }

// Whether it's what the store gives for counts in `count_year`.
spec fn Reference.is_on_record(self, state: State, mode: Mode, count_year: Year) -> Bool {
  every group in @groups {
    on_record.is_group(group, state, mode, @year)
      and if @scaling is :daily(readings) {
        on_record.are_readings(readings, group.members, state, mode, count_year)
      }
  }
}

// `survey` has the counts that are to be scaled.
fn Reference.new(survey: Survey, borrowing: Borrowing) -> Reference {
  claim result.year == (borrowing.factor_year else survey.year)
  claim result.scaling.basis() == borrowing.factors
  claim result.is_on_record(survey.state, survey.mode, survey.year)

  (mode, year) = (survey.mode, borrowing.factor_year else survey.year)
  profiles = Survey(survey.state, mode, year).network().profiles
  Reference {
    year,
    groups: groups.group(profiles, mode),
    holdouts: accuracy.holdouts(profiles, mode, borrowing.factors),
    scaling: match borrowing.factors {
      :monthly => :monthly
      :daily => :daily(survey.readings(profiles))
    },
  }
}

type Method = measured | expanded

data GroupUsed { year: Int, mode: Mode, pattern: Pattern, shape: Shape, sites: List<Text> }

type EstimateReply {
  site: Text,
  mode: Mode,
  year: Int,
  daily_average: Int,
  errors: Errors? = none,
  poor_fit: Bool = false,
  method: Method,
  shape: Shape,
  group: GroupUsed? = none,
  days: List<ScaledDay>,
  left_out: List<LeftOutDay>,
}
  // Errors are measured at the group's sites, so they're only shown for a street that's like those.
  claim @errors is none or (@group is some(used) and not are_unlike(@shape, used.shape))
  claim @poor_fit
    == (@method == :expanded and @group is some(used) and are_unlike(@shape, used.shape))

EstimateReply is Json { writes_null = true }

spec fn are_unlike(street: Shape, group: Shape) -> Bool {
  are_far_apart(street.weekend_share, group.weekend_share)
    or are_far_apart(street.morning_share, group.morning_share)
}

spec fn are_far_apart(share: F64?, other: F64?) -> Bool {
  share is some(a) and other is some(b) and (a - b > 0.2 or a - b < -0.2)
}

// Whether the reply is what the stored counts and marks give for the site that it names.
spec fn EstimateReply.is_on_record(
  self,
  state: State,
  mode: Mode,
  year: Year,
  factor_year: Year,
  factors: Basis,
) -> Bool {
  opaque

  @mode == mode
    and @year == year
    and estimate.is_mean(@daily_average, @days)
    and on_record.are_left_out(@left_out, state, @site, mode, year)
    and match @method {
      :measured => any profile: Profile {
        on_record.is_profile(profile, state, mode, year) and @is_measured_from(profile)
      }
      :expanded => (any usable: List<UsableDay> {
        on_record.are_usable(usable, state, @site, mode, year)
          and estimate.lists(@days, usable)
          and identical(@shape, Shape.of(usable))
      })
        and any group: Group {
          on_record.is_group(group, state, mode, factor_year)
            and @names(group, factor_year)
            and match factors {
              :monthly => estimate.has_factors_of(@days, group)
              :daily => any readings: Readings {
                on_record.are_readings(readings, group.members, state, mode, year)
                  and estimate.has_date_factors(@days, @site, group, readings)
              }
            }
        }
    }
}

spec fn EstimateReply.is_measured_from(self, profile: Profile) -> Bool {
  profile.sample.site_id == @site
    and @group is none
    and estimate.lists(@days, profile.sample.days)
    and estimate.has_own_factors(@days, profile)
}

spec fn EstimateReply.names(self, group: Group, factor_year: Year) -> Bool {
  @group is some(named)
    and named.year == factor_year
    and named.mode == group.mode
    and named.pattern == group.pattern
    and identical(named.shape, group.shape)
    and named.sites == group.members.map(member => member.sample.site_id)
}

// A permanent counter that's too patchy to stand alone is scaled like a short count.
fn estimate_site(
  survey: Survey,
  reference: Reference,
  site_id: Str,
  kind: CounterKind,
  screened: Screened,
) -> EstimateReply {
  spec state = survey.state
  spec mode = survey.mode
  spec year = survey.year
  proved require (kind == :permanent) == on_record.is_permanent(state, site_id, mode)
  proved require on_record.are_usable(screened.usable, state, site_id, mode, year)
  proved require on_record.are_left_out(screened.left_out, state, site_id, mode, year)
  proved require reference.is_on_record(state, mode, year)

  claim if succeeds {
    result.site == site_id
      and result.is_on_record(state, mode, year, reference.year, reference.scaling.basis())
  }

  claim (succeeds and result.method == :measured)
    == (kind == :permanent and has_every_kind(screened.usable))

  sample = Sample { site_id, mode: survey.mode, days: screened.usable }
  if kind == :permanent and Profile.of(sample, survey.year) is some(profile) {
    return EstimateReply.measured(profile, survey.year, screened.left_out)
  }

  EstimateReply.expanded(sample, reference, survey.year, screened.left_out)
}

fn EstimateReply.measured(profile: Profile, year: Year, left_out: [LeftOutDay]) -> EstimateReply {
  found = estimate.measure(profile)
  EstimateReply {
    site: profile.sample.site_id,
    mode: profile.sample.mode,
    year,
    daily_average: found.daily_average,
    method: :measured,
    shape: profile.shape,
    days: found.days,
    left_out,
  }
}

fn EstimateReply.expanded(
  sample: Sample,
  reference: Reference,
  year: Year,
  left_out: [LeftOutDay],
) -> EstimateReply {
  found = estimate.expand(sample, reference.groups, reference.scaling)
  poor_fit = found.is_poor_fit()
  EstimateReply {
    site: sample.site_id,
    mode: sample.mode,
    year,
    daily_average: found.estimate.daily_average,
    errors: if poor_fit { none } else { Errors.like(sample, found, reference.holdouts) },
    poor_fit,
    method: :expanded,
    shape: found.shape,
    group: GroupUsed.of(found.group, reference.year),
    days: found.estimate.days,
    left_out,
  }
}

fn GroupUsed.of(group: Group, year: Year) -> GroupUsed {
  sites = group.members.map(member => member.sample.site_id)
  GroupUsed { year, mode: group.mode, pattern: group.pattern, shape: group.shape, sites }
}

fn show(
  _: SignedIn<Text>,
  request: Request,
  year: Year,
  mode: Mode,
  site_id: Slug,
  borrowing: Borrowing,
) -> EstimateReply {
  query_names.check(request, takes: ["factor_year", "factors"])
  database.read(request, state => one_estimate(state, year, mode, site_id, borrowing))
}

fn one_estimate(
  state: State,
  year: Year,
  mode: Mode,
  site_id: Str,
  borrowing: Borrowing,
) -> EstimateReply {
  claim if succeeds {
    result.site == site_id
      and result.is_on_record(state, mode, year, borrowing.factor_year else year, borrowing.factors)
  }

  counter = years.find_counter(state, site_id, mode)
  survey = Survey(state, mode, year)
  reference = Reference(survey, borrowing)
  estimate_site(survey, reference, site_id, counter.kind, survey.screen(site_id)) catch obstacle {
    fail refusal(obstacle)
  }
}

fn refusal(obstacle: Obstacle) -> error.Error {
  match obstacle {
    :no_usable_days =>
      error.new(422, "the site has no usable day in that year", code: "no_usable_days")
    :no_permanent_counters => error.new(
      422,
      "no permanent counter of that mode covers the year, so try factor_year",
      code: "no_permanent_counters",
    )
    :pattern_unknown => error.new(
      422,
      "the count needs weekday traffic at 07:00-09:00 or 11:00-13:00, or a weekday and a weekend day with some traffic",
      code: "pattern_unknown",
    )
  }
}

data Unestimated is Json { site: Text, reason: Obstacle }

data EstimatesReply is Json {
  estimates: List<EstimateReply> = [],
  unestimated: List<Unestimated> = [],
  next: Text?,
}

// A page goes through `limit` of the sites that count this mode, and skips those that have no
// counts in the year.
fn list(
  _: SignedIn<Text>,
  request: Request,
  year: Year,
  mode: Mode,
  borrowing: Borrowing,
  paging: Paging,
) -> EstimatesReply {
  query_names.check(request, takes: ["factor_year", "factors", "limit", "cursor"])
  database.read(request, state => page_of_estimates(state, year, mode, borrowing, paging))
}

fn page_of_estimates(
  state: State,
  year: Year,
  mode: Mode,
  borrowing: Borrowing,
  paging: Paging,
) -> EstimatesReply {
  claim if succeeds {
    every listed in result.estimates {
      listed.is_on_record(state, mode, year, borrowing.factor_year else year, borrowing.factors)
    }
  }

  survey = Survey(state, mode, year)
  reference = Reference(survey, borrowing)
  page = state.sites.all()
    .page(paging.cursor, paging.limit, (id, site) => some((id, (try site.counter(mode)).kind)))
  var reply = EstimatesReply { next: page.next }
  for (site_id, kind) in page.items {
    screened = survey.screen(site_id)
    if screened.usable.is_empty() and screened.left_out.is_empty() { continue }
    reply.estimates.push(estimate_site(survey, reference, site_id, kind, screened) catch reason {
      reply.unestimated.push(Unestimated { site: site_id, reason })
      continue
    })
  }

  reply
}
