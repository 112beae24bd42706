// The moves of a game. An invitation and its answer take the stage that was on the player's screen,
// so that a yes to a test can't arrive late and be taken as a yes to something else.
//
// State's rules would all hold if every move were refused or ignored. So the claims here say when
// each is accepted, and what it saves.
import server/backend { Now, User }
import ../share/chemistry { Color }
import ../share/stage { Round, Stage }
import ./access
import ./game { Game, Invitation, Mix, Report }
import ./mixing
import ./state { State }

export mutation invite(
  user: User,
  edit db: State,
  now: Now,
  code: Text,
  stage: Stage,
  player_id: Text,
) {
  spec playing = access.playing(old db, user, code, stage)
  claim succeeds == (playing is some(was) and mixing.could_mix(was, user.id, player_id))
  claim if succeeds and playing is some(was) {
    db.games.row(code) is some(saved)
      and has_invited(was, saved, user.id, player_id)
      and keeps_their_turn(was, saved, user.id)
  }

  var game = access.game_to_play(db, user, code)
  game.check_stage(stage)
  mixing.invite(edit game, user.id, player_id, now)
  game.follow_move(now)
  db.games.put(code, game)
}

// State's rules can't tell whether a move's maker was ready for it to end the stage.
spec fn keeps_their_turn(was: Game, saved: Game, player: Str) -> Bool {
  saved.stage == was.stage or was.ready.has(player) or any mix in saved.mixes {
    mix.stage is :pairing and (mix.first == player or mix.second == player)
  }
}

// They mix if the guest had invited them too. If not, this is their only invitation out.
spec fn has_invited(was: Game, saved: Game, from: Str, to: Str) -> Bool {
  if was.invitations.has(Invitation { stage: was.stage, from: to, to: from }) {
    return saved.mixes.last() == Mix { stage: was.stage, first: to, second: from }
  }

  sent = Invitation { stage: was.stage, from, to }
  saved.mixes == was.mixes
    and (saved.stage != was.stage
      or (saved.invitations.has(sent)
        and every it in saved.invitations { it.from != from or it == sent }))
}

export mutation accept(
  user: User,
  edit db: State,
  now: Now,
  code: Text,
  stage: Stage,
  player_id: Text,
) {
  spec playing = access.playing(old db, user, code, stage)
  claim succeeds
    == (playing is some(was)
      and mixing.could_mix(was, user.id, player_id)
      and was.invitations.has(Invitation { stage, from: player_id, to: user.id }))
  claim if succeeds and playing is some(was) {
    db.games.row(code) is some(saved)
      and saved.mixes.last() == Mix { stage, first: player_id, second: user.id }
      and keeps_their_turn(was, saved, user.id)
  }

  var game = access.game_to_play(db, user, code)
  game.check_stage(stage)
  mixing.accept(edit game, user.id, player_id, now)
  game.follow_move(now)
  db.games.put(code, game)
}

export mutation decline(
  user: User,
  edit db: State,
  now: Now,
  code: Text,
  stage: Stage,
  player_id: Text,
) {
  spec playing = access.playing(old db, user, code, stage)
  claim succeeds == (playing is not none)
  claim if succeeds and playing is some(was) {
    db.games.row(code) is some(saved)
      and saved.mixes == was.mixes
      and not saved.invitations.has(Invitation { stage, from: player_id, to: user.id })
      and keeps_their_turn(was, saved, user.id)
  }

  var game = access.game_to_play(db, user, code)
  game.check_stage(stage)
  mixing.decline(edit game, user.id, player_id, now)
  game.follow_move(now)
  db.games.put(code, game)
}

export mutation withdraw(user: User, edit db: State, now: Now, code: Text, stage: Stage) {
  spec playing = access.playing(old db, user, code, stage)
  claim succeeds == (playing is not none)
  claim if succeeds {
    db.games.row(code) is some(saved)
      and saved.stage == stage
      and every it in saved.invitations { it.from != user.id }
  }

  var game = access.game_to_play(db, user, code)
  game.check_stage(stage)
  mixing.withdraw(edit game, user.id, now)
  db.games.put(code, game)
}

// A test may be reported in a later round too, up to the reveal.
export mutation report(
  user: User,
  edit db: State,
  now: Now,
  code: Text,
  round: Round,
  color: Color,
) {
  // Whether it's accepted doesn't depend on the color, and that's saved just as it was given.
  claim succeeds
    == (old db.games.row(code) is some(was)
      and was.players.has(user.id)
      and mixing.could_report(was, user.id, round))
  claim if succeeds {
    db.games.row(code) is some(saved)
      and saved.reports.last() == Report { round, by: user.id, color }
      and (old db.games.row(code))?.stage == saved.stage
  }

  var game = access.game_to_play(db, user, code)
  mixing.report(edit game, user.id, round, color)
  game.hear_from(user.id, now)
  db.games.put(code, game)
}
