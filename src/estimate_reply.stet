// One site's estimate, as a planner gets it.
import json { Json }
import ./method/accuracy { Errors }
import ./method/daily { Basis, Readings }
import ./method/estimate { ScaledDay }
import ./method/groups { Group }
import ./method/profile { Profile, Sample, has_every_kind }
import ./method/screening { LeftOutDay, Screened, UsableDay }
import ./method/shape { Pattern, Shape }
import ./model/site { CounterKind, Mode }
import ./on_record
import ./reference { Reference }
import ./state { State }
import ./survey { Survey, Year }

part proofs/estimate_reply

type Method = measured | expanded

data GroupUsed { year: Int, mode: Mode, pattern: Pattern, shape: Shape, sites: List<Text> }

pub type EstimateReply {
  pub readonly site: Text,
  mode: Mode,
  year: Int,
  daily_average: Int,
  errors: Errors? = none,
  poor_fit: Bool = false,
  method: Method,
  shape: Shape,
  group: GroupUsed? = none,
  days: List<ScaledDay>,
  left_out: List<LeftOutDay>,
}
  // Errors are measured at the group's sites, so they're only shown for a street that's like those.
  claim @errors is none or (@group is some(used) and not are_unlike(@shape, used.shape))
  claim @poor_fit
    == (@method == :expanded and @group is some(used) and are_unlike(@shape, used.shape))

pub EstimateReply is Json { writes_null = true }

// A permanent counter that's too patchy to stand alone is scaled like a short count.
pub fn estimate_site(
  survey: Survey,
  reference: Reference,
  site_id: Str,
  kind: CounterKind,
  screened: Screened,
) -> EstimateReply {
  spec state = survey.state
  spec mode = survey.mode
  spec year = survey.year
  proved require (kind == :permanent) == on_record.is_permanent(state, site_id, mode)
  proved require on_record.are_usable(screened.usable, state, site_id, mode, year)
  proved require on_record.are_left_out(screened.left_out, state, site_id, mode, year)
  proved require reference.is_on_record(state, mode, year)

  claim if succeeds {
    result.site == site_id
      and result.is_on_record(state, mode, year, reference.year, reference.scaling.basis())
  }

  claim (succeeds and result.method == :measured)
    == (kind == :permanent and has_every_kind(screened.usable))

  sample = Sample { site_id, mode: survey.mode, days: screened.usable }
  if kind == :permanent and Profile.of(sample, survey.year) is some(profile) {
    return EstimateReply.measured(profile, survey.year, screened.left_out)
  }

  EstimateReply.expanded(sample, reference, survey.year, screened.left_out)
}

fn EstimateReply.measured(profile: Profile, year: Year, left_out: [LeftOutDay]) -> EstimateReply {
  found = estimate.measure(profile)
  EstimateReply {
    site: profile.sample.site_id,
    mode: profile.sample.mode,
    year,
    daily_average: found.daily_average,
    method: :measured,
    shape: profile.shape,
    days: found.days,
    left_out,
  }
}

fn EstimateReply.expanded(
  sample: Sample,
  reference: Reference,
  year: Year,
  left_out: [LeftOutDay],
) -> EstimateReply {
  found = estimate.expand(sample, reference.groups, reference.scaling)
  poor_fit = found.is_poor_fit()
  EstimateReply {
    site: sample.site_id,
    mode: sample.mode,
    year,
    daily_average: found.estimate.daily_average,
    errors: if poor_fit { none } else { Errors.like(sample, found, reference.holdouts) },
    poor_fit,
    method: :expanded,
    shape: found.shape,
    group: GroupUsed.of(found.group, reference.year),
    days: found.estimate.days,
    left_out,
  }
}

fn GroupUsed.of(group: Group, year: Year) -> GroupUsed {
  sites = group.members.map(member => member.sample.site_id)
  GroupUsed { year, mode: group.mode, pattern: group.pattern, shape: group.shape, sites }
}
