// The stored data, and the rules that every change to it has to follow.
import server/private_rows { Private }
import server/saved_state { Tx }
import server/store
import ./names { Title }

// The account role of the studio's admin.
pub const admin_role = 1

pub data Game { title: Title }

// Each key begins with a game's id, which is also the owner of each private row.
pub type State { pub games: store.Table<Text, Private<Game>> = store.Table() }
pub State is store.Tables

pub const database = saved_state.Database<State>.new()

pub State is saved_state.Stored {
  keeps_members = true

  fn rules(before: State, after: State, edit tx: Tx) {
    State { games } = after  // A new table won't compile until it's listed here.

    is_admin = tx.role >= admin_role
    tx.guard_rule(
      "only an admin adds a game",
      games.all_changes(before.games, (_, _, _) => is_admin),
    )
  }
}
