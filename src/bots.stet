// Computer players, who fill a table or let someone practice. They make one move at a time, in the
// background, and under the same checks as a person's.
import calls
import server/backend { Tx, User }
import server/jobs
import ./access
import ./board
import ./bot_mind { Move }
import ./game { Game, Player, PlayerId }
import ./mixing
import ./state { database, State }

pub const names = [
  "Bunsen", "Fizz", "Litmus", "Pipette", "Pestle", "Funnel",
  "Tongs", "Burette", "Crucible", "Spatula", "Stopper", "Retort",
]

export mutation add(user: User, edit db: State, code: Text) {
  var game = access.hosted_game(db, user, code)
  if game.why_closed() is some(reason) { fail calls.invalid(reason) }
  name = names.first_where(it => not game.players.has(id_for(it)))
    else panic("there's a name for each seat")
  spec was = game
  game.players[id_for(name)] = Player { name, is_bot: true }

  // For State's rule that the seats keep their order.
  prove game.players.keys().starts_with(was.players.keys())
  prove was.players.keys().filter(id => game.players.has(id)) == was.players.keys()
  db.games.put(code, game)
}

// No account's id has a colon in it.
fn id_for(name: Str) -> PlayerId { "bot:{name}" }

// This goes on until the server stops.
pub fn keep_playing() {
  jobs.when_due(database, db => db.games.times(it => it.bots_due), take_turn)
}

// One bot makes a move. If none has any, they rest until a person moves.
fn take_turn(edit db: State, edit tx: Tx, code: Str) {
  var game = db.games.get(code) else panic("a row that's due is there")
  game.bots_due = none
  if first_move(db, code, game) is some((bot, move)) {
    make(edit game, bot, move, tx.now) catch _ {
      panic("a bot only makes a move that its board offers")
    }

    game.follow_move(tx.now)
  }

  db.games.put(code, game)
}

// A no waits for every other move, since someone who keeps asking can cause any number of them.
fn first_move(db: State, code: Str, game: Game) -> (PlayerId, Move)? {
  claim if result is some((bot, _)) { game.is_bot(bot) and game.stage.is_in_play() }

  // Each bot's board has its own colors, and not another bot's.
  claim before board.of(_, _, seen, me) { last access.bot_sight(id: me) returned some(seen) }

  var refusal: (PlayerId, Move)? = none
  for id in game.players.keys() {
    invariant if refusal is some((bot, _)) { game.is_bot(bot) and game.stage.is_in_play() }

    if not game.is_bot(id) { continue }
    shown = board.of(code, game, try access.bot_sight(db, code, id), id)
    move = bot_mind.next_move(shown) else continue
    if move is not :decline(_) { return (id, move) }
    if refusal is none { refusal = (id, move) }
  }

  refusal
}

fn make(edit game: Game, bot: Str, move: Move, now: Moment) {
  match move {
    :invite(other) => mixing.invite(edit game, bot, other, now)
    :accept(other) => mixing.accept(edit game, bot, other, now)
    :decline(other) => mixing.decline(edit game, bot, other, now)
    :report(round, color) => mixing.report(edit game, bot, round, color)
    :get_ready => game.set_ready(bot, true)
  }
}
