// The stored data, and the rules that every change to it has to follow.
import server/saved_state { Tx }
import server/store
import ./model/site { Site }

pub type State { pub sites: store.Table<Text, Site> = store.Table() }
pub State is store.Tables

pub const database = saved_state.Database<State>.new()

pub State is saved_state.Stored {
  keeps_members = true

  fn rules(before: State, after: State, edit tx: Tx) {
    State { sites } = after  // A new table won't compile until it's listed here.

    // Planners are the only members.
    is_planner = tx.members.get(tx.user_id) is not none
    only_planners = is_planner or sites.all_changes(before.sites, (_, _, _) => false)
    tx.guard_rule("only planners change sites", only_planners)
  }
}
