// When a game goes on to its next stage: once everyone is ready, or when someone moves it on.
import server/backend { Now, User }
import ../share/stage { Stage }
import ./access
import ./state { State }

export mutation set_ready(
  user: User,
  edit db: State,
  now: Now,
  code: Text,
  stage: Stage,
  is_ready: Bool,
) {
  var game = access.game_to_play(db, user, code)
  game.check_stage(stage)
  game.set_ready(user.id, is_ready)
  game.follow_move(now)
  db.games.put(code, game)
}

// This is apart from the board, since a query that takes the time is run every two seconds.
export query may_move_on(user: User, db: State, now: Now, code: Text) -> Bool {
  access.may_move_on(access.game(db, user, code), user, now)
}

// Ends a stage without waiting for everyone.
export mutation move_on(user: User, edit db: State, now: Now, code: Text, stage: Stage) {
  var game = access.game(db, user, code)
  game.check_stage(stage)
  access.check_may_move_on(game, user, now)
  game.begin_next_stage(now)
  db.games.put(code, game)
}
