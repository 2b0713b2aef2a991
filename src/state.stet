// The stored data, and the rules that every change to it has to follow.
import time { Date }
import server/saved_state { Tx }
import server/store
import ./model/counts { CountedDay }
import ./model/mark { Mark }
import ./model/site { Mode, Site, Slug }

// A device or a contractor, and the sites that it may post counts for. `key_issued_by` is a name
// and not an id, so that it outlasts the planner. Keys from before we stored it have none.
pub data Source { sites: List<Slug>, key_id: Text? = none, key_issued_by: Text? = none }

// `planner` has just saved this source in place of `earlier`.
fn Source.has_right_issuer(self, earlier: read Source?, planner: Text?) -> Bool {
  if @key_id is none { return @key_issued_by is none }
  if @key_id == earlier?.key_id { return @key_issued_by == earlier?.key_issued_by }
  @key_issued_by == planner
}

pub data SourceIndexes { caller: store.Index<Text> }

pub SourceIndexes is store.Indexes<Text, Source> {
  // Whoever signs in with a key has this as their id.
  fn add_keys(edit self, _id: Text, source: Source) {
    if source.key_id is some(key_id) { @caller.add_unique("key:{key_id}") }
  }
}

pub type State {
  pub sources: store.Table<Text, Source, store.InMemory, SourceIndexes> = store.Table(),
  pub sites: store.Table<Text, Site> = store.Table(),
  pub days: store.Table<(Text, Text, Date), CountedDay> = store.Table(),  // by `day_key`
  pub marks: store.Table<Text, Mark> = store.Table(),
}

pub State is store.Tables

pub const database = saved_state.Database<State>.new()

pub fn day_key(site_id: Str, mode: Mode, date: Date) -> (Text, Text, Date) {
  (site_id, mode.name, date)
}

// `name` is what their counts are filed under.
pub data Poster { name: Text, is_planner: Bool }

// Returns none if the caller may not post for this site.
pub fn State.poster(self, tx: Tx, site_id: Str) -> Poster? {
  // The route and the rules below both rely on this.
  claim if result is not none and tx.members.get(tx.user_id) is none {
    any id: Text {
      @sources.row(id) is some(source)
        and source.key_id is some(key_id)
        and tx.user_id == "key:{key_id}"
        and any assigned in source.sites { assigned == site_id }
    }
  }

  if tx.members.get(tx.user_id) is some(planner) {
    return Poster { name: "planner:{planner.name}", is_planner: true }
  }

  (id, source) = try @sources.find(it => it.caller, tx.user_id)
  if not source.sites.any(assigned => assigned == site_id) { return none }
  Poster { name: "source:{id}", is_planner: false }
}

pub State is saved_state.Stored {
  keeps_members = true

  fn rules(before: State, after: State, edit tx: Tx) {
    // A new table won't compile until it's listed here.
    State { sources, sites, days, marks } = after

    // Planners are the only members.
    is_planner = tx.members.get(tx.user_id) is not none
    only_planners = is_planner
      or (sites.all_changes(before.sites, (_, _, _) => false)
        and sources.all_changes(before.sources, (_, _, _) => false)
        and marks.all_changes(before.marks, (_, _, _) => false))
    tx.guard_rule("only planners change sites, sources and marks", only_planners)

    only_assigned = is_planner or days.all_changes(before.days, ((site_id, _, _), _, saved) => {
      saved is not none and before.poster(tx, site_id) is not none
    })

    tx.guard_rule("a source only posts counts, and only for its own sites", only_assigned)

    only_own_days = is_planner
      or days.all_changes(before.days, ((site_id, _, _), old_day, new_day) => {
        (earlier, later) = (old_day else return true, new_day else return false)
        later.changes_no_count_of(earlier)
          or (before.poster(tx, site_id) is some(poster) and earlier.posted_by.has(poster.name))
      })

    tx.guard_rule("a source only changes counts on days that it had a part in", only_own_days)

    names_issuer = sources.all_changes(before.sources, (_, earlier, saved) => {
      (saved else return true).has_right_issuer(earlier, tx.members.get(tx.user_id)?.name)
    })

    tx.guard_rule("a source names the planner who issued its key", names_issuer)

    // A direction that was left out would look like an empty lane.
    has_every_direction = days.all_changes(before.days, ((site_id, mode_name, _), _, saved) => {
      day = saved else return true
      mode = Mode.from_name(mode_name) else return false
      sites.get(site_id)?.counter(mode)?.directions.size == day.directions.size
    })

    tx.guard_rule("a counted day has each of its counter's directions", has_every_direction)

    // A planner may still remove a whole day.
    keeps_hours = days.all_changes(before.days, (_, old_day, new_day) => {
      (earlier, later) = (old_day else return true, new_day else return true)
      later.loses_no_hour_of(earlier)
    })

    tx.guard_rule("an hour that was counted stays counted", keeps_hours)

    // Counts are stored by the direction's position and the local hour.
    keeps_meaning = sites.all_changes(before.sites, (site_id, old_site, new_site) => {
      Mode.all.all(mode => {
        before.days.count_under((site_id, mode.name)) == 0
          or (old_site?.time_zone == new_site?.time_zone
            and old_site?.counter(mode)?.directions == new_site?.counter(mode)?.directions)
      })
    })

    tx.guard_rule(
      "counts keep their time zone and directions",
      keeps_meaning,
      message: "The time zone and directions of a counter that has counts can't change.",
    )
  }
}
