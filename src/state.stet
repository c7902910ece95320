// The stored data, and the rules that it follows. A team is one account, so a team's id is its
// member id.
import server/private_rows { Private }
import server/saved_state { Tx }
import server/store

// The most mounts that a listed table may have. The highest is Linux's default fs.mount-max.
pub type Cap = Int where 1 <= it <= 100_000

pub data Settings { cap: Cap = 10_000 }

pub type State {
  // By team. A team that has changed nothing has no row.
  pub settings: store.Table<Text, Private<Settings>> = store.Table(),
}

pub State is store.Tables

pub const database = saved_state.Database<State>.new()

// Deletes a removed team's rows. The library calls it as that team.
pub fn State.remove_member(edit self, edit tx: Tx, _member_id: Str) {
  State { settings: _ } = self  // A new table won't compile until it's listed here.
  @settings.remove(tx.user_id)
}

pub State is saved_state.Stored {
  keeps_members = true

  fn rules(before: State, after: State, edit tx: Tx) {
    State { settings } = after  // A new table won't compile until it's listed here.

    own_settings = settings.all_changes(before.settings, (team, _, row) => {
      team == tx.user_id and (row is none or row?.owner == team)
    })

    tx.guard_rule("a team changes only its own settings", own_settings)
  }
}
