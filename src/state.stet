// What the server saves, and the rules that it follows. Rows are held in memory, and each change is
// synced to a log on disk before the reply is sent.
import server/members
import server/private_rows { Private }
import server/saved_state
import server/store
import ../share/chemistry { Strength }
import ../share/message_text { MessageText }
import ./conversation { Conversation, ConversationKey }
import ./fair_conversation
import ./fair_play
import ./game { Game, PlayerId }

pub data GameIndexes {
  open_by_host: store.Index<Text>,
  open_by_member: store.Index<(Text, Moment)>,
  past_by_member: store.Index<(Text, Moment)>,
  bots_due: store.Due,
}

pub GameIndexes is store.Indexes<Text, Game> {
  fn add_keys(edit self, _code: Text, game: Game) {
    @bots_due.add(game.bots_due)
    if game.stage is :over {
      for id in game.members() { @past_by_member.add((id, game.stage_began)) }
    } else {
      @open_by_host.add(game.host_id)
      for id in game.members() { @open_by_member.add((id, game.created)) }
    }
  }
}

pub type Jars = Map<PlayerId, Strength>

pub data Message { author_id: Text, author_name: Text, text: MessageText }

pub type State {
  pub names: store.Table<Text, Text> = store.Table(),                               // by account id
  pub games: store.Table<Text, Game, store.InMemory, GameIndexes> = store.Table(),  // by code

  // By the game's code, which is their owner too, since not even the host may look inside.
  pub jars: store.Table<Text, Private<Jars>> = store.Table(),

  pub messages: store.Table<(Text, Text), Message> = store.Table(),  // by code and id

  // These are apart from their game, so nothing that's said in one can show in the play. Their
  // owner is the game's code.
  pub conversations: store.Table<ConversationKey, Private<Conversation>> = store.Table(),
}

pub State is store.Tables

// How many of the games that someone hosted or played have ended in the last 24 hours.
pub fn State.finished_today(self, id: Str, now: Moment) -> Int {
  @games.all_by(it => it.past_by_member).under(id).after((id, now - 24h)).count()
}

pub const database = saved_state.Database<State>.new()

// Users sign in with a name and a password. Their session is in a cookie.
pub const store_options: saved_state.Options = saved_state.Options {
  members: members.Options { token_transport: :cookie, names: :words },
}

pub State is saved_state.Stored {
  keeps_members = true

  // This runs after every change, and nothing is saved if a rule is broken. It's also proved that
  // no mutation and no bot ever breaks one.
  fn rules(before: State, after: State, edit tx: saved_state.Tx) {
    State { names, games, jars, messages, conversations } = after
    (actor, at) = (tx.user_id, tx.now)

    only_own_name = names.all_changes(before.names, (id, _, _) => id == actor)
    kept_names = tx.keeps_rule("nobody sets someone else's name", only_own_name)
    proved require kept_names

    host_decides =
      games.all_changes(before.games, (_, was, now) => fair_play.host_decides(was, now, actor))
    kept_host =
      tx.keeps_rule("only its host opens, deals, calls off or rematches a game", host_decides)
    proved require kept_host

    // Games stay in memory for good, so this bounds what one account can add in a day.
    within_limits = games.all_changes(before.games, (_, was, now) => {
      if was is not none or now is none { return true }
      before.games.count_by(it => it.open_by_host, actor) < 20
        and before.finished_today(actor, at) < 200
    })

    kept_limits = tx.keeps_rule(
      "nobody opens a game with 20 unfinished, or after finishing 200 in a day",
      within_limits,
    )
    proved require kept_limits

    fair_seats = all_edits(before, after, (was, now) => fair_play.seats_are_fair(was, now, actor))
    kept_seats = tx.keeps_rule(
      "people choose to sit down, and nobody comes or goes after the deal",
      fair_seats,
    )
    proved require kept_seats

    true_names = games.all_changes(
      before.games,
      (_, was, now) => fair_play.names_are_true(was, now, names.get(actor)),
    )
    kept_true_names = tx.keeps_rule("people host and sit down under their own names", true_names)
    proved require kept_true_names

    in_order = all_edits(before, after, fair_play.stages_are_in_order)
    kept_order = tx.keeps_rule("no stage is skipped or played twice", in_order)
    proved require kept_order

    fair_pace =
      all_edits(before, after, (was, now) => fair_play.stage_ends_fairly(was, now, actor, at))
    kept_pace = tx.keeps_rule(
      "a stage ends when all are ready, when the host says, or after ten minutes when a player does",
      fair_pace,
    )
    proved require kept_pace

    is_warned =
      all_edits(before, after, (was, now) => fair_play.table_is_warned(was, now, actor, at))
    kept_warning = tx.keeps_rule(
      "for ten minutes, nobody who plays cuts the pairing off short without 60 seconds' notice",
      is_warned,
    )
    proved require kept_warning

    fair_call =
      all_edits(before, after, (was, now) => fair_play.last_call_is_fair(was, now, actor, at))
    kept_call = tx.keeps_rule(
      "a host who plays gives the last call, once, at the pairing off, and it's no other move",
      fair_call,
    )
    proved require kept_call

    own_readiness =
      all_edits(before, after, (was, now) => fair_play.readiness_is_own(was, now, actor))
    kept_readiness = tx.keeps_rule("only a player says whether they're ready", own_readiness)
    proved require kept_readiness

    keep_turn =
      all_edits(before, after, (was, now) => fair_play.bots_keep_their_turn(was, now, actor))
    kept_turn = tx.keeps_rule("nobody puts off the bots' turn", keep_turn)
    proved require kept_turn

    own_invitations =
      all_edits(before, after, (was, now) => fair_play.invitations_are_own(was, now, actor))
    kept_invitations =
      tx.keeps_rule("nobody invites or declines in someone else's name", own_invitations)
    proved require kept_invitations

    still_invited =
      all_edits(before, after, (was, now) => fair_play.invitations_stand(was, now, actor))
    kept_standing = tx.keeps_rule("nobody cancels someone else's invitation", still_invited)
    proved require kept_standing

    both_consent = all_edits(before, after, (was, now) => fair_play.both_consent(was, now, actor))
    kept_consent =
      tx.keeps_rule("a test or a chosen pair needs both players' consent", both_consent)
    proved require kept_consent

    own_reports = all_edits(before, after, (was, now) => fair_play.reports_are_own(was, now, actor))
    kept_reports =
      tx.keeps_rule("a player reports only their own tests, and each only once", own_reports)
    proved require kept_reports

    is_unchanged = all_edits(before, after, fair_play.history_is_kept)
    kept_history = tx.keeps_rule("what has happened is never changed or taken back", is_unchanged)
    proved require kept_history

    jars_are_fixed =
      jars.all_changes(before.jars, (code, was, _) => was is none or not games.has(code))
    kept_jars = tx.keeps_rule("a jar never changes once it's dealt", jars_are_fixed)
    proved require kept_jars

    own_words = messages.all_changes(before.messages, (key, was, now) => {
      said = now else return true
      was is none
        and said.author_id == actor
        and names.get(actor) == said.author_name
        and games.get(key.0) is some(game)
        and game.has_member(actor)
    })

    kept_words =
      tx.keeps_rule("people talk only in their own name, and only in their own games", own_words)
    proved require kept_words

    talk_stays = messages.all_changes(before.messages, (key, _, now) => {
      now is not none or not games.has(key.0) or messages.count_under(key.0) >= 200
    })

    kept_talk = tx.keeps_rule("a message goes only with its game, or if 200 are left", talk_stays)
    proved require kept_talk

    only_players = conversations.all_changes(before.conversations, (key, _, now) => {
      game = games.get(key.0) else return now is none
      now is not none and fair_conversation.is_between_players(game, key, actor)
    })

    kept_between = tx.keeps_rule(
      "only its two players change a conversation, and it stays as long as its game",
      only_players,
    )
    proved require kept_between

    none_left = games.all_changes(
      before.games,
      (code, _, now) => now is not none or conversations.count_under(code) == 0,
    )
    kept_none_left = tx.keeps_rule("a game's conversations go with it", none_left)
    proved require kept_none_left

    own_whispers =
      all_said(before, after, (_, was, now) => fair_conversation.whispers_are_own(was, now, actor))
    kept_whispers = tx.keeps_rule(
      "people whisper only in their own name, and only the oldest of 50 whispers is dropped",
      own_whispers,
    )
    proved require kept_whispers

    own_tips = all_said(before, after, (key, was, now) => {
      games.get(key.0) is some(game) and fair_conversation.tips_are_own(game, key, was, now, actor)
    })

    kept_tips = tx.keeps_rule(
      "a player tips only their own tests, once to each listener, and for good",
      own_tips,
    )
    proved require kept_tips

    own_reading =
      all_said(before, after, (_, was, now) => fair_conversation.reading_is_own(was, now, actor))
    kept_reading = tx.keeps_rule("only a player says what they've read", own_reading)
    proved require kept_reading
  }

  // These are proved for every change too, and a new release tests all the saved rows against them.
  fn invariants(before: State, after: State, edit checks: saved_state.Checks) {
    jars_match = after.games.all_changes(
      before.games,
      (code, _, _) => jars_still_fit(before, after, code),
    ) and after.jars.all_changes(before.jars, (code, _, _) => jars_still_fit(before, after, code))
    kept_match =
      checks.keeps_rule("a dealt game has 4 to 12 players, and one jar for each", jars_match)
    proved require kept_match
  }
}

// A proof starts from any rows at all, so this says that a change breaks nothing that was right. A
// release's test starts from no rows, so there it asks about every game.
fn jars_still_fit(before: State, after: State, code: Str) -> Bool {
  jars_fit(after, code) or not jars_fit(before, code)
}

// Only a game that has been dealt has jars.
fn jars_fit(db: State, code: Str) -> Bool {
  game = db.games.get(code) else return not db.jars.has(code)
  stored = db.jars.get(code) else return game.stage is :lobby
  game.stage is not :lobby
    and 4 <= game.players.size <= 12
    and holders(stored) == game.players.keys()
}

// Whose jars these are, which is no secret.
fn holders(stored: Private<Jars>) -> List<PlayerId> {
  stored.read(private_rows.read_as(stored.owner))?.keys() else []
}

// Whether `rule` is true of each game that a change edited, as it was and as it is now.
fn all_edits(before: State, after: State, rule: fn(Game, Game) -> Bool) -> Bool {
  after.games.all_changes(before.games, (_, old_game, new_game) => {
    if old_game is some(was) and new_game is some(now) { rule(was, now) } else { true }
  })
}

// Likewise for each conversation that a change began or edited. One that it began was empty.
fn all_said(
  before: State,
  after: State,
  rule: fn(ConversationKey, Conversation, Conversation) -> Bool,
) -> Bool {
  after.conversations.all_changes(
    before.conversations,
    (key, was, now) => now is none or rule(key, contents(was), contents(now)),
  )
}

fn contents(row: Private<Conversation>?) -> Conversation {
  stored = row else return Conversation {}
  stored.read(private_rows.read_as(stored.owner)) else panic("that's its owner")
}
