// The stored data, and the rules that every change to it follows.
import server/saved_state { Tx }
import server/store
import ./site { Site }

// The role that server/members gives an admin.
pub const admin_role = 1

pub type State {
  // It has one row. A plain field would be copied by every change.
  sites: store.Table<Text, Site> = store.Table(),
}

pub State is store.Tables

pub const database = saved_state.Database<State>.new()

const site_key = "headquarters"

// Returns none until an admin has sent a map.
pub fn State.site(self) -> Site? { @sites.get(site_key) }

pub fn State.set_site(edit self, take site: Site) { @sites.put(site_key, site) }

pub State is saved_state.Stored {
  keeps_members = true

  // This runs after every change, whichever route made it. If a rule is broken, nothing is saved.
  fn rules(before: State, after: State, edit tx: Tx) {
    // A new table won't compile until it's listed here.
    State { sites } = after

    by_admin = tx.role >= admin_role
    tx.guard_rule(
      "only an admin changes the map",
      sites.all_changes(before.sites, (_, _, _) => by_admin),
    )
  }
}
