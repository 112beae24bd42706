// The moves of a game. An invitation and its answer take the stage that was on the player's screen,
// so that a yes to a test can't arrive late and be taken as a yes to something else.
import server/backend { Now, User }
import ../share/chemistry { Color }
import ../share/stage { Round, Stage }
import ./access
import ./mixing
import ./state { State }

export mutation invite(
  user: User,
  edit db: State,
  now: Now,
  code: Text,
  stage: Stage,
  player_id: Text,
) {
  var game = access.game_to_play(db, user, code)
  game.check_stage(stage)
  mixing.invite(edit game, user.id, player_id)
  game.follow_move(now)
  db.games.put(code, game)
}

export mutation accept(
  user: User,
  edit db: State,
  now: Now,
  code: Text,
  stage: Stage,
  player_id: Text,
) {
  var game = access.game_to_play(db, user, code)
  game.check_stage(stage)
  mixing.accept(edit game, user.id, player_id)
  game.follow_move(now)
  db.games.put(code, game)
}

export mutation decline(
  user: User,
  edit db: State,
  now: Now,
  code: Text,
  stage: Stage,
  player_id: Text,
) {
  var game = access.game_to_play(db, user, code)
  game.check_stage(stage)
  mixing.decline(edit game, user.id, player_id)
  game.follow_move(now)
  db.games.put(code, game)
}

export mutation withdraw(user: User, edit db: State, code: Text, stage: Stage) {
  var game = access.game_to_play(db, user, code)
  game.check_stage(stage)
  mixing.withdraw(edit game, user.id)
  db.games.put(code, game)
}

// A test may be reported in a later round too, up to the reveal.
export mutation report(user: User, edit db: State, code: Text, round: Round, color: Color) {
  var game = access.game_to_play(db, user, code)
  mixing.report(edit game, user.id, round, color)
  db.games.put(code, game)
}
