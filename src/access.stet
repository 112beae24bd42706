// Who may see and do what. Queries and mutations get their rows from these functions, and don't
// test the user themselves.
import calls
import server/backend { User }
import server/private_rows { Private }
import ../share/chemistry { Color }
import ../share/limits { notice_seconds }
import ../share/stage { Round, Stage }
import ./conversation { Conversation, key_for }
import ./game { Game, PlayerId }
import ./sight { Sight }
import ./state { Message, State }

// The code is the invitation, so this is for whoever has it. They may only be shown what an
// invitation would say.
pub fn game_by_code(db: State, code: Str) -> Game {
  db.games.get(code)
    else fail calls.not_found("There's no game with that code. It may have been called off.")
}

// For the players and the host.
pub fn game(db: State, user: User, code: Str) -> Game {
  claim if succeeds { result.host_id == user.id or result.players.has(user.id) }

  found = game_by_code(db, code)
  if not found.has_member(user.id) { fail calls.forbidden("You aren't in this game.") }
  found
}

pub fn game_to_play(db: State, user: User, code: Str) -> Game {
  claim if succeeds { result.players.has(user.id) }

  found = game(db, user, code)
  if not found.players.has(user.id) { fail calls.forbidden("You don't have a jar in this game.") }
  found
}

// For the claims about moves: the game, if the user has a seat and this stage is being played.
pub spec fn playing(db: State, user: User, code: Str, stage: Stage) -> Game? {
  found = try db.games.row(code)
  is_open = found.players.has(user.id) and found.stage == stage and stage is :round(_) | :pairing
  if is_open { found } else { none }
}

pub fn hosted_game(db: State, user: User, code: Str) -> Game {
  claim if succeeds { result.host_id == user.id }

  found = game(db, user, code)
  if found.host_id != user.id { fail calls.forbidden("Only the host can do that.") }
  found
}

pub data Rematch { code: Text, is_over: Bool }

// A game keeps the code of a rematch that has been called off, and another host may since have been
// given that code. So this looks for the rematch itself.
pub fn rematch_of(db: State, found: Game) -> Rematch? {
  code = try found.rematch_code
  next = try db.games.get(code)
  if next.host_id != found.host_id { return none }
  Rematch { code, is_over: next.stage is :over }
}

// The host may end a stage, once any notice that they owe has run out. So that a host who has left
// can't strand the others, so may any player once it has dragged on.
pub fn may_move_on(found: Game, user: User, now: Moment) -> Bool {
  if not found.stage.is_in_play() { return false }
  if now >= found.stalls_at() { return true }
  found.host_id == user.id and (not found.takes_last_call() or found.notice_left(now) == some(0s))
}

pub fn check_may_move_on(found: Game, user: User, now: Moment) {
  if may_move_on(found, user, now) { return }
  if found.host_id != user.id {
    fail calls.forbidden("Only the host can move on, until a round has lasted ten minutes.")
  }

  if found.last_call is none { fail calls.forbidden("Give the table a last call first.") }
  fail calls.forbidden(
    "The table has {notice_seconds} seconds from your last call, and they aren't up yet."
  )
}

// Each comes with its code, and the newest is first.
pub fn open_games(db: State, user: User) -> List<(Text, Game)> {
  db.games.all_by(it => it.open_by_member).under(user.id).reversed().to_list()
}

pub fn past_games(db: State, user: User, limit: Int) -> List<(Text, Game)> {
  db.games.all_by(it => it.past_by_member).under(user.id).reversed().limit(limit).to_list()
}

// Each comes with its id, and the oldest is first.
pub fn messages(db: State, user: User, code: Str) -> List<(Text, Message)> {
  _ = game(db, user, code)
  db.messages.all().under(code).map(row => (row.key().1, row.value()))
}

// ## Conversations
// An export can only look inside one through `conversation`, which opens the user's own, or through
// `tips_told`. State's rules open them too, in fair_conversation.stet. main.stet holds all code to
// that.

// Only a person with a seat has any.
pub fn has_conversations(found: Game, user: User) -> Bool {
  found.players.has(user.id) and not found.is_bot(user.id)
}

// Whom the user has a conversation with, even if it's empty.
pub fn confidants(db: State, user: User, code: Str) -> List<PlayerId> {
  found = game(db, user, code)
  if found.stage is :lobby or not found.players.has(user.id) { return [] }
  found.players.keys().filter(id => id != user.id and not found.is_bot(id))
}

// For the claims about whispers and tips: whether these two people may have a conversation.
pub spec fn may_confide(db: State, user: User, code: Str, other: Str) -> Bool {
  db.games.row(code) is some(found)
    and found.stage is not :lobby
    and user.id != other
    and found.players.get(user.id)?.is_bot == false
    and found.players.get(other)?.is_bot == false
}

// For those claims too: whether a change saved nothing but their conversation, so nothing in the
// play.
pub spec fn saved_only_between(was: State, now: State, user: User, code: Str, other: Str) -> Bool {
  identical(now, State { ..was, conversations: now.conversations })
    and now.conversations.differs_only_at(was.conversations, key_for(code, user.id, other))
}

pub fn conversation(db: State, user: User, code: Str, other: Str) -> Conversation {
  found = game_to_play(db, user, code)
  found.check_dealt()
  if other == user.id {
    fail calls.invalid("You can't whisper to yourself, or tip yourself off.")
  }

  if not found.has_member(other) { fail calls.invalid("That player isn't in this game.") }
  if found.is_bot(user.id) or found.is_bot(other) {
    fail calls.invalid("Bots don't send or get whispers or tips.")
  }

  if not found.players.has(other) {
    fail calls.invalid("A host with no seat doesn't get whispers or tips.")
  }

  stored = db.conversations.get(key_for(code, user.id, other)) else return Conversation {}
  stored.read(private_rows.read_as(stored.owner)) else panic("that's its owner")
}

pub fn save_conversation(
  edit db: State,
  user: User,
  code: Str,
  other: Str,
  take said: Conversation,
) {
  db.conversations.put(key_for(code, user.id, other), Private(code, said))
}

// A sender and a listener whose tips someone may see. No other module can make or alter one.
pub type OpenPair {
  pub readonly code: Text,
  pub readonly from: PlayerId,
  pub readonly to: PlayerId,
}

// The user's own pairs, or at the reveal everyone's, in the order of the seats.
pub fn open_pairs(db: State, user: User, code: Str) -> List<OpenPair> {
  claim if succeeds and db.games.row(code) is some(saved) {
    every pair in result {
      pair.code == code and (saved.stage is :over or pair.from == user.id or pair.to == user.id)
    }
  }

  found = game(db, user, code)
  var pairs = List<OpenPair>()
  for from, _ in found.players {
    for to, _ in found.players {
      if found.stage is :over or from == user.id or to == user.id {
        pairs.push(OpenPair { code, from, to })
      }
    }
  }

  pairs
}

// Only each tip's round and color. Its number would count the whispers before it.
pub fn tips_told(db: State, pair: OpenPair) -> List<(Round, Color)> {
  db.conversations.read(key_for(pair.code, pair.from, pair.to), stored => {
    between = stored.read(private_rows.read_as(stored.owner)) else panic("that's its owner")
    between.tips.filter_map(it => if it.from == pair.from {
      some((it.round, it.color))
    } else {
      none
    })
  }) else []
}

// ## The jars
// An export or a bot can only look inside them through these two functions. State's invariant opens
// them too, in fair_jars.stet, but only to see whose they are. main.stet holds all code to that.

pub fn own_sight(db: State, user: User, code: Str) -> Sight {
  sight_of(db, code, game(db, user, code), user.id)
}

// This is none for anyone but a bot.
pub fn bot_sight(db: State, code: Str, id: Str) -> Sight? {
  found = try db.games.get(code)
  if found.is_bot(id) { sight_of(db, code, found, id) } else { none }
}

fn sight_of(db: State, code: Str, found: Game, viewer: Str) -> Sight {
  stored = db.jars.get(code) else return sight.of(found, Map(), viewer)
  jars = stored.read(private_rows.read_as(stored.owner)) else panic("that's their owner")
  sight.of(found, jars, viewer)
}
