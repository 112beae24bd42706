// Who hasn't been heard from for a while. It's only shown, and no move depends on it.
import server/backend { Now, User }
import ./access
import ./game { Game, PlayerId }
import ./state { State }

const min_minutes = 2

// The minutes are whole, and rounded down.
pub data Quiet { key player_id: PlayerId, minutes: Int }

// The server does the counting, since a phone's clock may be wrong. This is apart from the board,
// since a page mustn't follow a query that takes the time.
export query notes(user: User, db: State, now: Now, code: Text) -> List<Quiet> {
  claim succeeds
    == (db.games.row(code) is some(found)
      and (found.host_id == user.id or found.players.has(user.id)))
  claim if succeeds and db.games.row(code) is some(found) {
    every note in result { is_deserved(found, user.id, now, note) }
  }

  awaited(access.game(db, user, code), user.id)
    .map(id => Quiet { player_id: id, minutes: (now - last_heard_by(db, user, code, id)) / 1m })
    .filter(it => it.minutes >= min_minutes)
}

// The other people whom the stage is waiting for, in the order of the seats.
pub fn awaited(game: Game, me: Str) -> List<PlayerId> {
  if not game.stage.is_in_play() { return [] }
  game.players.keys().filter(id => id != me and not game.is_bot(id) and not game.is_ready(id))
}

// When the user last heard from this player, at the table or in private. What passed between others
// is left out, or the note's going would give it away.
pub fn last_heard_by(db: State, user: User, code: Str, other: Str) -> Moment {
  game = access.game(db, user, code)
  at_table = game.last_heard_at_table(other)
  if not access.has_conversations(game, user) { return at_table }
  invited = game.heard_in_private.get((other, user.id)) else at_table
  confided = access.conversation(db, user, code, other).heard.get(other) else at_table
  max(at_table, max(invited, confided))
}

// A note is on another person who isn't ready, and is never for longer than the table has gone
// without hearing from them.
spec fn is_deserved(game: Game, me: Str, now: Moment, note: Quiet) -> Bool {
  id = note.player_id
  game.stage is :round(_) | :pairing
    and id != me
    and game.players.get(id)?.is_bot == false
    and not game.ready.has(id)
    and note.minutes >= 2
    and note.minutes * 60_000_000 <= (now - (game.heard.get(id) else game.stage_began)).micros()
}
