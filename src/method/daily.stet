// Factors for one date, from what a group's sites counted on that very date. Unlike a monthly
// factor, they know whether it rained.
import json { Json }
import time { Date }
import ./date_order { dates_rise }
import ./groups { Factor, Group }
import ./profile { Profile, Sample, kind_of }
import ./screening { Volume }

pub type Basis = daily | monthly
pub Basis is Json

// Fewer travelers than this, at all the lenders together, say too little about a day.
const least_travelers = 20

// Some counters' totals on their usable days, in one mode and year.
pub type Readings { totals: Map<Text, Map<Date, Volume>> = Map() }

pub fn Readings.new() -> Readings { Readings {} }

// Whether it has the totals of the sample's days for that site, and of no other day.
pub spec fn Readings.has_just(self, sample: Sample) -> Bool {
  (every day in sample.days { @count(sample.site_id, day.date) == day.total })
    and every date: Date {
      if @count(sample.site_id, date) is not none {
        any day in sample.days { day.date == date }
      }
    }
}

pub fn Readings.add(edit self, sample: Sample) {
  claim if dates_rise(sample.days, day => day.date) { @has_just(sample) }
  claim every other: Text {
    every date: Date {
      other == sample.site_id or @count(other, date) == (old self).count(other, date)
    }
  }

  @totals[sample.site_id] = Map.of(sample.days, day => (day.date, day.total))
}

// Returns none if the day isn't usable, which isn't the same as 0.
pub fn Readings.count(self, site_id: Str, date: Date) -> Volume? {
  (try @totals.get(site_id)).get(date)
}

pub data Lender is Json { site: Text, count: Volume, yearly_average: F64 }

// `absent` has the group's sites that aren't lenders. Both are in the group's order.
pub data DateFactor { factor: Factor, basis: Basis, absent: List<Text>, lenders: List<Lender> }

spec fn as_lender(member: Profile, readings: Readings, date: Date, borrower: Str?) -> Lender? {
  site = member.sample.site_id
  if site == borrower { return none }
  Lender { site, count: try readings.count(site, date), yearly_average: member.daily_average }
}

pub spec fn lenders_among(
  members: [Frozen<Profile>],
  readings: Readings,
  date: Date,
  borrower: Str?,
) -> List<Lender> {
  members.filter_map(member => as_lender(member, readings, date, borrower))
}

pub spec fn absent_among(
  members: [Frozen<Profile>],
  readings: Readings,
  date: Date,
  borrower: Str?,
) -> List<Text> {
  members.filter_map(member => if as_lender(member, readings, date, borrower) is none {
    member.sample.site_id
  } else {
    none
  })
}

// Whether a planner would get this factor and basis from these lenders.
pub spec fn follows_from(
  factor: Factor,
  basis: Basis,
  lenders: [Lender],
  group: Group,
  date: Date,
) -> Bool {
  match basis {
    :monthly =>
      lenders.sum(lender => lender.count) < 20 and group.factors.get(kind_of(date)) == factor
    :daily => lenders.sum(lender => lender.count) >= 20
      and Size.of(lenders.size) is some(size)
      and factor == groups.to_factor(
        F64(size) / lenders.sum(lender => F64(lender.count) / lender.yearly_average)
      )
  }
}

// `borrower` is the site that's being estimated, which doesn't lend to itself.
pub fn DateFactor.of(group: Group, readings: Readings, date: Date, borrower: Str?) -> DateFactor {
  claim identical(result.lenders, lenders_among(group.members, readings, date, borrower))
  claim result.absent == absent_among(group.members, readings, date, borrower)
  claim follows_from(result.factor, result.basis, result.lenders, group, date)

  // No site vouches for itself, and a day that wasn't usable never passes for an empty street.
  claim every lender in result.lenders {
    lender.site != borrower and readings.count(lender.site, date) == lender.count
  }

  claim result.lenders.size + result.absent.size == group.members.size

  var lenders = List<Lender>(), absent = List<Text>()
  for at, member in group.members {
    invariant identical(lenders, lenders_among(group.members[..at], readings, date, borrower))
    invariant absent == absent_among(group.members[..at], readings, date, borrower)

    site = member.sample.site_id
    if site != borrower and readings.count(site, date) is some(count) {
      lenders.push(Lender { site, count, yearly_average: member.daily_average })
    } else {
      absent.push(site)
    }
  }

  if lenders.sum(lender => lender.count) < least_travelers {
    return DateFactor { factor: group.factors[kind_of(date)], basis: :monthly, absent, lenders }
  }

  levels = lenders.sum(lender => F64(lender.count) / lender.yearly_average)
  DateFactor {
    factor: groups.to_factor(F64(lenders.size) / levels),
    basis: :daily,
    absent,
    lenders,
  }
}
