// What the server saves, and the rules that it follows. Rows are held in memory, and each change is
// synced to a log on disk before the reply is sent.
import server/members
import server/saved_state
import server/store
import ./game { Game }

pub data GameIndexes { open_by_host: store.Index<Text> }

pub GameIndexes is store.Indexes<Text, Game> {
  fn add_keys(edit self, _code: Text, game: Game) { @open_by_host.add(game.host_id) }
}

pub type State {
  pub names: store.Table<Text, Text> = store.Table(),                               // by account id
  pub games: store.Table<Text, Game, store.InMemory, GameIndexes> = store.Table(),  // by code
}

pub State is store.Tables

pub const database = saved_state.Database<State>.new()

// Users sign in with a name and a password. Their session is in a cookie.
pub const store_options: saved_state.Options = saved_state.Options {
  members: members.Options { token_transport: :cookie, names: :words },
}

pub State is saved_state.Stored {
  keeps_members = true

  // This runs after every change, whichever mutation, job or sign-up made it. If a rule is broken,
  // nothing is saved. To add a rule, copy one of these, and test it in state.tests.
  fn rules(before: State, after: State, edit tx: saved_state.Tx) {
    // A new table won't compile until it's listed here. Give it a rule, or write `name: _`.
    State { names, games } = after

    only_own_name = names.all_changes(before.names, (member_id, _, _) => member_id == tx.user_id)
    tx.guard_rule("nobody sets someone else's name", only_own_name)

    is_host = games.all_new_values(before.games, game => game.host_id, id => id == tx.user_id)
    tx.guard_rule("nobody hosts a game in someone else's name", is_host)
  }
}
