// Who hasn't been heard from for a while. It's only shown, and no move depends on it.
import server/backend { Now, User }
import ./access
import ./game { Game, PlayerId }
import ./state { State }

const min_minutes = 2

// The minutes are whole, and rounded down.
pub data Quiet { key player_id: PlayerId, minutes: Int }

// The server does the counting, since a phone's clock may be wrong. This is apart from the board,
// since a page mustn't follow a query that takes the time.
export query notes(user: User, db: State, now: Now, code: Text) -> List<Quiet> {
  claim succeeds
    == (db.games.row(code) is some(found)
      and (found.host_id == user.id or found.players.has(user.id)))
  claim if succeeds and db.games.row(code) is some(found) {
    every note in result { is_deserved(found, user.id, now, note) }
  }

  access.awaited(access.game(db, user, code), user)
    .map(id => Quiet { player_id: id, minutes: (now - access.last_heard(db, user, code, id)) / 1m })
    .filter(it => it.minutes >= min_minutes)
}

// A note is on another person who isn't ready, and is never for longer than the table has gone
// without hearing from them.
spec fn is_deserved(game: Game, me: Str, now: Moment, note: Quiet) -> Bool {
  id = note.player_id
  game.stage is :round(_) | :pairing
    and id != me
    and game.players.get(id)?.is_bot == false
    and not game.ready.has(id)
    and note.minutes >= 2
    and note.minutes * 60_000_000 <= (now - (game.heard.get(id) else game.stage_began)).micros()
}
