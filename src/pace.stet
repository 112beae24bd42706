// When a game goes on to its next stage: once everyone is ready, or when someone moves it on.
import calls
import server/backend { Now, User }
import ../share/name { Name }
import ../share/stage { Stage }
import ./access
import ./game { Game }
import ./state { State }

export mutation set_ready(
  user: User,
  edit db: State,
  now: Now,
  code: Text,
  stage: Stage,
  is_ready: Bool,
) {
  spec playing = access.playing(old db, user, code, stage)
  claim succeeds == (playing is not none)
  claim if succeeds and playing is some(was) {
    if all_would_be_ready(was, user.id, is_ready) {
      db.games.row(code)?.stage == stage.next()
    } else {
      db.games.row(code) is some(saved)
        and saved.stage == stage
        and saved.ready.has(user.id) == is_ready
    }
  }

  var game = access.game_to_play(db, user, code)
  game.check_stage(stage)
  game.set_ready(user.id, is_ready)
  game.hear_from(user.id, now)
  game.follow_move(now)
  db.games.put(code, game)
}

spec fn all_would_be_ready(was: Game, speaker: Str, is_ready: Bool) -> Bool {
  every id, _ in was.players {
    (if id == speaker { is_ready } else { was.ready.has(id) })
      or (was.stage is :pairing and any mix in was.mixes {
        mix.stage is :pairing and (mix.first == id or mix.second == id)
      })
  }
}

// This is apart from the board, since a page mustn't follow a query that takes the time.
export query may_move_on(user: User, db: State, now: Now, code: Text) -> Bool {
  access.may_move_on(access.game(db, user, code), user, now)
}

// Who gave a last call, and the seconds that are left, rounded up.
pub data Countdown { host_name: Name, seconds: Int }

// The server does the counting, since a phone's clock may be wrong.
export query countdown(user: User, db: State, now: Now, code: Text) -> Countdown? {
  claim succeeds
    == (db.games.row(code) is some(found)
      and (found.host_id == user.id or found.players.has(user.id)))

  game = access.game(db, user, code)
  left = try game.notice_left(now)
  Countdown { host_name: Name(game.host_name), seconds: left.micros().ceil_div(1_000_000) }
}

// Ends a stage without waiting for everyone.
export mutation move_on(user: User, edit db: State, now: Now, code: Text, stage: Stage) {
  claim succeeds
    == (old db.games.row(code) is some(was)
      and was.stage == stage
      and stage is :round(_) | :pairing
      and ((user.id == was.host_id and owes_no_notice(was, now))
        or (was.players.has(user.id) and now >= was.stage_began + 10m)))
  claim if succeeds { db.games.row(code)?.stage == stage.next() }

  var game = access.game(db, user, code)
  game.check_stage(stage)
  access.check_may_move_on(game, user, now)
  game.hear_from(user.id, now)
  game.begin_next_stage(now)
  db.games.put(code, game)
}

spec fn owes_no_notice(was: Game, now: Moment) -> Bool {
  was.stage is not :pairing
    or not was.players.has(was.host_id)
    or (was.last_call is some(given) and now >= given + 60s)
}

// Warns the table that the host may soon end the pairing off. Giving it again doesn't move it.
export mutation give_last_call(user: User, edit db: State, now: Now, code: Text) {
  spec playing = access.playing(old db, user, code, :pairing)
  claim succeeds == (playing is some(was) and was.host_id == user.id)
  claim if succeeds and playing is some(was) {
    db.games.row(code) is some(saved) and identical(saved, Game {
      ..was,
      last_call: some(was.last_call else now),
      heard: saved.heard,
    })
  }

  var game = access.hosted_game(db, user, code)
  game.check_in_play()
  if not game.takes_last_call() {
    fail calls.forbidden("A last call is only for the pairing off, from a host who plays.")
  }

  if game.last_call is none { game.last_call = now }
  game.hear_from(user.id, now)
  db.games.put(code, game)
}
