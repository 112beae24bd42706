// What the server saves, and the rules that it follows. Rows are held in memory, and each change is
// synced to a log on disk before the reply is sent.
import server/members
import server/private_rows { Private }
import server/saved_state
import server/store
import ../share/chemistry { Strength }
import ../share/message_text { MessageText }
import ./conversation { Conversation, ConversationKey }
import ./fair_conversation
import ./fair_jars
import ./fair_play
import ./fair_talk
import ./game { Game, PlayerId }

pub data GameIndexes {
  open_by_host: store.Index<Text>,
  open_by_member: store.Index<(Text, Moment)>,
  past_by_member: store.Index<(Text, Moment)>,
  bots_due: store.Due,
}

pub GameIndexes is store.Indexes<Text, Game> {
  fn add_keys(edit self, _code: Text, game: Game) {
    @bots_due.add(game.bots_due)
    if game.stage is :over {
      for id in game.members() { @past_by_member.add((id, game.stage_began)) }
    } else {
      @open_by_host.add(game.host_id)
      for id in game.members() { @open_by_member.add((id, game.created)) }
    }
  }
}

pub type Jars = Map<PlayerId, Strength>

pub data Message { author_id: Text, author_name: Text, text: MessageText }

pub type State {
  pub names: store.Table<Text, Text> = store.Table(),                               // by account id
  pub games: store.Table<Text, Game, store.InMemory, GameIndexes> = store.Table(),  // by code

  // By the game's code, which is their owner too, since not even the host may look inside.
  pub jars: store.Table<Text, Private<Jars>> = store.Table(),

  pub messages: store.Table<(Text, Text), Message> = store.Table(),  // by code and id

  // These are apart from their game, so nothing that's said in one can show in the play. Their
  // owner is the game's code.
  pub conversations: store.Table<ConversationKey, Private<Conversation>> = store.Table(),
}

pub State is store.Tables

// How many of the games that someone hosted or played have ended in the last 24 hours.
pub fn State.finished_today(self, id: Str, now: Moment) -> Int {
  @games.all_by(it => it.past_by_member).under(id).after((id, now - 24h)).count()
}

pub const database = saved_state.Database<State>.new()

// Users sign in with a name and a password. Their session is in a cookie.
pub const store_options: saved_state.Options = saved_state.Options {
  members: members.Options { token_transport: :cookie, names: :words },
}

pub State is saved_state.Stored {
  keeps_members = true

  // This runs after every change, and nothing is saved if a rule is broken. Each `proved require`,
  // here or in the functions that this calls, is a proof that no mutation and no bot ever breaks
  // the rule above it. Stet only passes those on to the mutations from a function that has one of
  // its own, so the first rule stays here.
  fn rules(before: State, after: State, edit tx: saved_state.Tx) {
    // A new table won't compile until it's listed here, which is the time to give it rules.
    State { names, games: _, jars: _, messages: _, conversations: _ } = after

    kept = tx.keeps_rule(
      "nobody sets someone else's name",
      names.all_changes(before.names, (id, _, _) => id == tx.user_id),
    )
    proved require kept

    fair_play.keep_table_rules(before, after, edit tx)
    fair_play.keep_pace_rules(before, after, edit tx)
    fair_play.keep_move_rules(before, after, edit tx)
    fair_jars.keep_rules(before, after, edit tx)
    fair_talk.keep_rules(before, after, edit tx)
    fair_conversation.keep_rules(before, after, edit tx)
  }

  // These are proved for every change too, and a new release tests all the saved rows against them.
  fn invariants(before: State, after: State, edit checks: saved_state.Checks) {
    kept = checks.keeps_rule(
      "a dealt game has 4 to 12 players, and one jar for each",
      fair_jars.fit_their_games(before, after),
    )
    proved require kept
  }
}
