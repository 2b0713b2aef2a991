// Reads one mode's counts for one year out of the store, for the method. Nothing that's worked out
// from them is saved, so a new mark or a corrected count shows in the next reply.
import time { Date }
import ./method/profile { Profile, Sample }
import ./method/screening { Screened }
import ./model/counts { DatedCounts }
import ./model/mark { Mark }
import ./model/site { Mode }
import ./state { day_key, State }

pub type Year = Int where 1970 <= it <= 9998

pub type Survey {
  pub readonly mode: Mode,
  pub readonly year: Year,
  first: Date,
  last: Date,
  marks: List<Mark>,
}

pub fn Survey.new(state: State, mode: Mode, year: Year) -> Survey {
  // A counter may stick over New Year, so screening sees a week of the years on either side.
  first = Date { year: year - 1, month: 12, day: 25 }
  last = Date { year: year + 1, month: 1, day: 7 }
  marks = state.marks.all().values().filter(mark => mark.from <= last and first <= mark.through)
  Survey { mode, year, first, last, marks }
}

pub fn Survey.screen(self, state: State, site_id: Str) -> Screened {
  days = state.days.all()
    .from(day_key(site_id, @mode, @first))
    .through(day_key(site_id, @mode, @last))
    .map(row => DatedCounts { date: row.key().2, counts: row.value() })
  marks = @marks.filter(mark => mark.site is none or mark.site == site_id)
  screening.screen(days, marks).within(@year)
}

pub fn Survey.sample(self, state: State, site_id: Str) -> Sample {
  Sample { site_id, mode: @mode, days: @screen(state, site_id).usable }
}

// The permanent counters. Those in `patchy` have too many gaps this year to lend their patterns.
pub data Network { profiles: List<Frozen<Profile>> = [], patchy: List<Sample> = [] }

pub fn Survey.network(self, state: State) -> Network {
  var network = Network {}
  for row in state.sites.all() {
    if row.value().counter(@mode)?.kind != :permanent { continue }
    sample = @sample(state, row.key())
    match Profile.of(sample, @year) {
      some(profile) => network.profiles.push(Frozen.of(profile))
      none => network.patchy.push(sample)
    }
  }

  network
}
