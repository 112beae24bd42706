// Who hasn't been heard from for a while. It's only shown, and no move depends on it.
import server/backend { Now, User }
import ./access
import ./game { PlayerId }
import ./state { State }

const min_minutes = 2

// The minutes are whole, and rounded down.
pub data Quiet { key player_id: PlayerId, minutes: Int }

// The server does the counting, since a phone's clock may be wrong. This is apart from the board,
// since a query that takes the time is run every two seconds.
export query notes(user: User, db: State, now: Now, code: Text) -> List<Quiet> {
  access.awaited(access.game(db, user, code), user)
    .map(id => Quiet { player_id: id, minutes: (now - access.last_heard(db, user, code, id)) / 1m })
    .filter(it => it.minutes >= min_minutes)
}
