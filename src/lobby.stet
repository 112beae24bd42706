// Hosting a game, and gathering its players.
import calls
import server/backend { Now, User }
import ./access
import ./account
import ./codes
import ./game { Game, Player, PlayerId }
import ./state { State }

const max_open_games = 20
const max_games_a_day = 200

// Opens a game with the host in its first seat, and returns its code.
export mutation host(user: User, edit db: State, now: Now) -> Text {
  var players = Map<PlayerId, Player>()
  players[user.id] = Player { name: account.name_of(db, user) }
  open_game(edit db, user, now, players)
}

// Opens another game with the same bots, and returns its code. The people choose whether to come.
export mutation rematch(user: User, edit db: State, now: Now, code: Text) -> Text {
  // The host and the players are both sent to a game of the host's that's still to be played.
  claim if succeeds {
    db.games.row(result) is some(next)
      and next.host_id == user.id
      and next.stage is not :over
      and db.games.row(code)?.rematch_code == result
  }

  var game = access.hosted_game(db, user, code)
  if game.stage is not :over { fail calls.invalid("Finish this game first.") }
  if access.rematch_of(db, game) is some(earlier) and not earlier.is_over { return earlier.code }

  var players = copy game.players
  players.retain((id, player) => id == user.id or player.is_bot)
  if players.has(user.id) {
    players[user.id] = Player { name: account.name_of(db, user) }
  }

  next_code = open_game(edit db, user, now, players)
  prove next_code != code
  game.rematch_code = next_code
  db.games.put(code, game)
  next_code
}

fn open_game(edit db: State, user: User, now: Moment, take players: Map<PlayerId, Player>) -> Text {
  claim if succeeds {
    old db.games.row(result) is none
      and db.games.differs_only_at(old db.games, result)
      and old db.games.count_by(it => it.open_by_host, user.id) < max_open_games
      and old db.finished_today(user.id, now) < max_games_a_day
  }

  if db.games.count_by(it => it.open_by_host, user.id) >= max_open_games {
    fail calls.invalid("You're hosting {max_open_games} games. Finish one or call it off first.")
  }

  if db.finished_today(user.id, now) >= max_games_a_day {
    fail calls.invalid("You've finished {max_games_a_day} games in a day. Host another tomorrow.")
  }

  host_name = account.name_of(db, user)
  game = Game { host_id: user.id, host_name, created: now, players, stage_began: now }

  var code = codes.random()
  while db.games.has(code) { code = codes.random() }
  db.games.insert(code, game)
  code
}

// Takes a code as someone typed it, and returns it as it's saved.
export mutation sit_down(user: User, edit db: State, typed_code: Text) -> Text {
  spec table = old db.games.row(codes.tidy(typed_code))
  claim succeeds
    == (table is some(was)
      and (was.players.has(user.id) or (was.stage is :lobby and was.players.size < 12)))
  claim if succeeds {
    db.games.row(result) is some(saved) and saved.players.has(user.id)
  }

  code = codes.tidy(typed_code)
  var game = access.game_by_code(db, code)
  if game.players.has(user.id) { return code }
  if game.why_closed() is some(reason) { fail calls.invalid(reason) }
  game.players[user.id] = Player { name: account.name_of(db, user) }
  db.games.put(code, game)
  code
}

// A host who does this goes on hosting.
export mutation stand_up(user: User, edit db: State, code: Text) {
  var game = access.game(db, user, code)
  unseat(edit game, user.id)
  db.games.put(code, game)
}

export mutation remove_player(user: User, edit db: State, code: Text, player_id: Text) {
  var game = access.hosted_game(db, user, code)
  unseat(edit game, player_id)
  db.games.put(code, game)
}

fn unseat(edit game: Game, player_id: Str) {
  spec seats = (old game).players.keys()
  claim if succeeds {
    game.players.keys() == seats.filter(id => game.players.has(id))
  }

  game.check_not_dealt()
  game.players.retain((id, _) => id != player_id)
  prove game.players.keys() == seats.filter(id => id != player_id)
  proof filter_same(seats, id => id != player_id, id => game.players.has(id))
}

export mutation call_off(user: User, edit db: State, code: Text) {
  game = access.hosted_game(db, user, code)
  if game.stage is :over {
    fail calls.invalid("This game is over, and its result stands.")
  }

  db.games.remove(code)
  db.jars.remove(code)
  _ = db.messages.remove_range(:under(code))
  _ = db.conversations.remove_range(:under(code))
}
