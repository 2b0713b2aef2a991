// The permanent counters that short counts borrow from, and that the method is tested on.
import ./method/accuracy { Holdout }
import ./method/daily { Basis }
import ./method/estimate { Scaling }
import ./method/groups { Group }
import ./model/site { Mode }
import ./on_record
import ./state { State }
import ./survey { Survey, Year }

// The readings in `scaling` are from the counts' own year, which needn't be `year`.
pub data Reference { year: Year, groups: List<Group>, holdouts: List<Holdout>, scaling: Scaling }

// Whether it's what the store gives for counts in `count_year`.
pub spec fn Reference.is_on_record(self, state: State, mode: Mode, count_year: Year) -> Bool {
  every group in @groups {
    on_record.is_group(group, state, mode, @year)
      and if @scaling is :daily(readings) {
        on_record.are_readings(readings, group.members, state, mode, count_year)
      }
  }
}

// `survey` has the counts that are to be scaled.
pub fn Reference.new(survey: Survey, factor_year: Year, factors: Basis) -> Reference {
  claim result.year == factor_year
  claim result.scaling.basis() == factors
  claim result.is_on_record(survey.state, survey.mode, survey.year)

  profiles = Survey(survey.state, survey.mode, factor_year).network().profiles
  Reference {
    year: factor_year,
    groups: groups.group(profiles, survey.mode),
    holdouts: accuracy.holdouts(profiles, survey.mode, factors),
    scaling: match factors {
      :monthly => :monthly
      :daily => :daily(survey.readings(profiles))
    },
  }
}
