// The stored data, and the rules that every change to it has to follow.
import json { Json }
import server/private_rows { Private }
import server/saved_state { Tx }
import server/store
import ./names { Title }

// The account role of the studio's admin, who counts as a producer of every game.
pub const admin_role = 1

pub data Game { title: Title }

pub type Role = producer | designer | writer | support
pub Role is Json

pub data SeatIndexes { member: store.Index<Text> }

pub SeatIndexes is store.Indexes<(Text, Text), Role> {
  fn add_keys(edit self, key: (Text, Text), _role: Role) { @member.add(key.1) }
}

// Each key begins with a game's id, which is also the owner of each private row.
pub type State {
  pub games: store.Table<Text, Private<Game>> = store.Table(),
  // By game and member.
  pub seats: store.Table<(Text, Text), Role, store.InMemory, SeatIndexes> = store.Table(),
}

pub State is store.Tables

pub const database = saved_state.Database<State>.new()

// A person's role in a game, or none if they aren't on its team.
pub fn State.role(self, game: Str, member: Str, account_role: Int) -> Role? {
  if account_role >= admin_role { :producer } else { @seats.get((game, member)) }
}

// Takes someone who has deleted their account off every team. Their work stays with the game.
pub fn State.remove_member(edit self, edit tx: Tx, _member_id: Str) {
  for (game, _) in @seats.all_with_key(it => it.member, tx.user_id).keys() {
    @seats.remove((game, tx.user_id))
  }
}

pub State is saved_state.Stored {
  keeps_members = true

  fn rules(before: State, after: State, edit tx: Tx) {
    State { games, seats } = after  // A new table won't compile until it's listed here.

    by_admin = games.all_changes(before.games, (_, _, _) => tx.role >= admin_role)
    tx.guard_rule("only an admin adds a game", by_admin)

    team_by_producer = seats.all_changes(before.seats, ((game, member), _, seat) => {
      is_leaving = member == tx.user_id and seat is none
      is_leaving or before.role(game, tx.user_id, tx.role) is some(:producer)
    })

    tx.guard_rule("only a producer changes the team", team_by_producer)
  }
}
