// Factors for one date, from what a group's sites counted on that very date. Unlike a monthly
// factor, they know whether it rained.
import json { Json }
import time { Date }
import ./groups { Factor, Group }
import ./profile { Profile, Sample, kind_of }
import ./screening { Volume }

pub type Basis = daily | monthly
pub Basis is Json

// Fewer travelers than this, at all the lenders together, say too little about a day.
const least_travelers = 20

// Some counters' totals on their usable days, in one mode and year.
pub type Readings { totals: Map<Text, Map<Date, Volume>> = Map() }

pub fn Readings.new() -> Readings { Readings {} }

pub fn Readings.add(edit self, sample: Sample) {
  @totals[sample.site_id] = Map.of(sample.days, day => (day.date, day.total))
}

// Returns none if the day isn't usable, which isn't the same as 0.
pub fn Readings.count(self, site_id: Str, date: Date) -> Volume? {
  (try @totals.get(site_id)).get(date)
}

pub data Lender is Json { site: Text, count: Volume, yearly_average: F64 }

// `absent` has the group's sites that aren't lenders. Both are in the group's order.
pub data DateFactor { factor: Factor, basis: Basis, absent: List<Text>, lenders: List<Lender> }

// `borrower` is the site that's being estimated, which doesn't lend to itself.
pub fn DateFactor.of(group: Group, readings: Readings, date: Date, borrower: Str?) -> DateFactor {
  var lenders = List<Lender>(), absent = List<Text>()
  for member in group.members {
    site = member.sample.site_id
    if site != borrower and readings.count(site, date) is some(count) {
      lenders.push(Lender { site, count, yearly_average: member.daily_average })
    } else {
      absent.push(site)
    }
  }

  if lenders.sum(lender => lender.count) < least_travelers {
    return DateFactor { factor: group.factors[kind_of(date)], basis: :monthly, absent, lenders }
  }

  levels = lenders.sum(lender => F64(lender.count) / lender.yearly_average)
  DateFactor {
    factor: groups.to_factor(F64(lenders.size) / levels),
    basis: :daily,
    absent,
    lenders,
  }
}
