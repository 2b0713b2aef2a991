// What the claims about an estimate's reply mean. None of this runs.
part of estimate_reply

spec fn are_unlike(street: Shape, group: Shape) -> Bool {
  are_far_apart(street.weekend_share, group.weekend_share)
    or are_far_apart(street.morning_share, group.morning_share)
}

spec fn are_far_apart(share: F64?, other: F64?) -> Bool {
  share is some(a) and other is some(b) and (a - b > 0.2 or a - b < -0.2)
}

// Whether the reply is what the stored counts and marks give for the site that it names.
pub spec fn EstimateReply.is_on_record(
  self,
  state: State,
  mode: Mode,
  year: Year,
  factor_year: Year,
  factors: Basis,
) -> Bool {
  opaque

  @mode == mode
    and @year == year
    and estimate.is_mean(@daily_average, @days)
    and on_record.are_left_out(@left_out, state, @site, mode, year)
    and match @method {
      :measured => any profile: Profile {
        on_record.is_profile(profile, state, mode, year) and @is_measured_from(profile)
      }
      :expanded => (any usable: List<UsableDay> {
        on_record.are_usable(usable, state, @site, mode, year)
          and estimate.lists(@days, usable)
          and identical(@shape, Shape.of(usable))
      })
        and any group: Group {
          on_record.is_group(group, state, mode, factor_year)
            and @names(group, factor_year)
            and match factors {
              :monthly => estimate.has_factors_of(@days, group)
              :daily => any readings: Readings {
                on_record.are_readings(readings, group.members, state, mode, year)
                  and estimate.has_date_factors(@days, @site, group, readings)
              }
            }
        }
    }
}

spec fn EstimateReply.is_measured_from(self, profile: Profile) -> Bool {
  profile.sample.site_id == @site
    and @group is none
    and estimate.lists(@days, profile.sample.days)
    and estimate.has_own_factors(@days, profile)
}

spec fn EstimateReply.names(self, group: Group, factor_year: Year) -> Bool {
  @group is some(named)
    and named.year == factor_year
    and named.mode == group.mode
    and named.pattern == group.pattern
    and identical(named.shape, group.shape)
    and named.sites == group.members.map(member => member.sample.site_id)
}
