// The stored data, and the rules that every change to it follows.
import server/saved_state { Tx }
import server/store

// A name that a person chooses, such as a site's.
pub type Name = Text where 1 <= it.size <= 100 and not it.is_blank(), "must be 1 to 100 bytes"

// `owner` is a member's id.
pub data Site { name: Name, owner: Text }

pub type State { sites: store.Table<Text, Site> = store.Table() }
pub State is store.Tables

pub const database = saved_state.Database<State>.new()

pub fn State.put_site(edit self, id: Str, take site: Site) { @sites.put(id, site) }

pub State is saved_state.Stored {
  keeps_members = true

  fn rules(before: State, after: State, edit tx: Tx) {
    State { sites } = after  // A new table won't compile until it's listed here.

    by_owner = sites.all_old_rows(before.sites, site => site.owner == tx.user_id)
      and sites.all_new_values(before.sites, site => site.owner, id => id == tx.user_id)
    tx.guard_rule("only its owner creates or changes a site", by_owner)
  }
}
