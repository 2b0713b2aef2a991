// Groups of permanent counters, and the factors that they lend to short counts.
import /src/model/site { Mode }
import ./profile { Profile, day_kinds }
import ./shape { Pattern, Shape }

// What a day's count is multiplied by to give the year's daily average. It's rounded before it's
// used, so the factor that a planner sees is the one that was applied. The largest come from a
// date on which full roads had 20 travelers in all. That's 520,000 for each lender, so this has
// room for far more lenders than a report can screen.
pub type Factor = Ratio where 0 <= it <= 100_000_000_000
pub type Ratio = Decimal(6)

pub fn to_factor(ratio: F64) -> Factor {
  rounded = Ratio.from_float(ratio, :half_even) else panic("a factor comes from some traffic")
  Factor.of(rounded) else panic("no day is that much quieter than the average")
}

pub type Group {
  pub readonly mode: Mode,
  pub readonly pattern: Pattern,
  pub readonly members: List<Frozen<Profile>>,
  pub readonly shape: Shape,
  pub readonly factors: List<Factor>,  // by kind of day
}
  claim every member in @members { member.sample.mode == @mode }
  claim @factors.size == day_kinds and @factors == factors_of(@members)
  claim identical(@shape, Shape.mean(@members.map(member => member.shape)))

// Returns a group for each pattern that any of this mode's profiles has.
pub fn group(profiles: [Frozen<Profile>], mode: Mode) -> List<Group> {
  claim every found in result {
    found.mode == mode and every member in found.members {
      any profile in profiles { identical(profile, member) }
    }
  }

  // A group has all the sites with its pattern, no site is left out, and commuters come first.
  claim every found in result {
    found.members.size > 0
      and identical(
        found.members,
        profiles.filter(
          profile => profile.sample.mode == mode and profile.shape.pattern() == found.pattern
        ),
      )
  }

  claim every profile in profiles {
    profile.sample.mode != mode or any found in result { found.pattern == profile.shape.pattern() }
  }

  claim every index in 1..result.size {
    result[index - 1].pattern == :commuter and result[index].pattern == :leisure
  }

  var groups = List<Group>()
  for pattern in Pattern.all {
    members =
      profiles.filter(profile => profile.sample.mode == mode and profile.shape.pattern() == pattern)
    if members.is_empty() { continue }
    shape = Shape.mean(members.map(member => member.shape))
    groups.push(Group { mode, pattern, shape, factors: factors_of(members), members })
  }

  groups
}

// Each member counts the same, however busy it is. Averaging levels, and not their factors, keeps
// one site's nearly empty winter Sunday from swamping the rest.
fn factors_of(members: [Frozen<Profile>]) -> List<Factor> {
  claim result.size == day_kinds and every kind, factor in result {
    factor == to_factor(F64(members.size) / members.sum(member => member.levels[kind]))
  }

  List.filled_by(
    day_kinds,
    kind => to_factor(F64(members.size) / members.sum(member => member.levels[kind])),
  )
}
