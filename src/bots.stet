// Computer players, who fill a table or let someone practice. They move in the background, under
// the same checks as a person.
import calls
import server/backend { Tx, User }
import server/jobs
import ./access
import ./board
import ./bot_mind { Move }
import ./bot_pace
import ./fair_play { the_server }
import ./game { Game, Player, PlayerId }
import ./mixing
import ./state { database, State }

pub const names = [
  "Bunsen", "Fizz", "Litmus", "Pipette", "Pestle", "Funnel",
  "Tongs", "Burette", "Crucible", "Spatula", "Stopper", "Retort",
]

export mutation add(user: User, edit db: State, code: Text) {
  var game = access.hosted_game(db, user, code)
  if game.why_closed() is some(reason) { fail calls.invalid(reason) }
  name = names.first_where(it => not game.players.has(id_for(it)))
    else panic("there's a name for each seat")
  spec was = game
  game.players[id_for(name)] = Player { name, is_bot: true }

  // For State's rule that the seats keep their order.
  prove game.players.keys().starts_with(was.players.keys())
  prove was.players.keys().filter(id => game.players.has(id)) == was.players.keys()
  db.games.put(code, game)
}

// No account's id has a colon in it.
fn id_for(name: Str) -> PlayerId { "bot:{name}" }

// This goes on until the server stops.
pub fn keep_playing() {
  jobs.when_due(database, db => db.games.times(it => it.bots_due), take_turn)
}

// If no bot has a move, they rest until a person makes one.
fn take_turn(edit db: State, edit tx: Tx, code: Str) {
  var game = db.games.get(code) else panic("a row that's due is there")
  game.bots_due = none
  if make_moves(db, code, edit game, tx.now) { game.follow_move(tx.now) }
  db.games.put(code, game)
}

// Makes as many as bot_pace.stet allows in one turn, and returns whether there were any.
fn make_moves(db: State, code: Str, edit game: Game, now: Moment) -> Bool {
  claim only_bots_moved(old game, game)
  claim if result { game.stage.is_in_play() }
  claim game.stage is :pairing or every mix in game.mixes {
    (old game).mixes.has(mix) or not (game.ready.has(mix.first) or game.ready.has(mix.second))
  }

  bot_pace.play_turn(copy game.stage, () => {
    invariant only_bots_moved(old game, game)
    invariant game.stage is :pairing or game.mixes == (old game).mixes

    (bot, move) = first_move(db, code, game) else return :no_move
    make(edit game, bot, move, now) catch _ {
      panic("a bot only makes a move that its board offers")
    }

    is_secret = move is :invite(guest) and game.is_inviting(bot, guest)
    if is_secret { :secret_invitation } else { :other_move }
  })
}

// State's rules compare the start of a turn with its end, so each move has to keep them that far.
// A new invitation is a bot's, and a new no is to a person, who must have asked before the turn.
spec fn only_bots_moved(was: Game, moved: Game) -> Bool {
  identical(moved, Game {
    ..was,
    invitations: moved.invitations,
    ready: moved.ready,
    mixes: moved.mixes,
    reports: moved.reports,
    heard: moved.heard,
    heard_in_private: moved.heard_in_private,
  })
    and fair_play.readiness_is_own(was, moved, the_server)
    and fair_play.invitations_are_own(was, moved, the_server)
    and fair_play.invitations_stand(was, moved, the_server)
    and fair_play.both_consent(was, moved, the_server)
    and fair_play.reports_are_own(was, moved, the_server)
    and fair_play.history_is_kept(was, moved)
    and every it in moved.invitations {
      was.invitations.has(it) or it.is_declined != was.is_bot(it.from)
    }
}

// A no waits for every other move, since one of those may leave the bot free to say yes. `game` may
// be ahead of `db`, though never by a test, so the colors are the same.
fn first_move(db: State, code: Str, game: Game) -> (PlayerId, Move)? {
  claim if result is some((bot, _)) { game.is_bot(bot) and game.stage.is_in_play() }

  // Each bot's board has its own colors, and not another bot's.
  claim before board.of(_, _, seen, me, _) { last access.bot_sight(id: me) returned some(seen) }

  var refusal: (PlayerId, Move)? = none
  for id in game.players.keys() {
    invariant if refusal is some((bot, _)) { game.is_bot(bot) and game.stage.is_in_play() }

    if not game.is_bot(id) { continue }
    shown = board.of(code, game, try access.bot_sight(db, code, id), id, rematch_code: none)
    move = bot_mind.next_move(shown) else continue
    if move is not :decline(_) { return (id, move) }
    if refusal is none { refusal = (id, move) }
  }

  refusal
}

fn make(edit game: Game, bot: Str, move: Move, now: Moment) {
  require game.is_bot(bot) and game.stage.is_in_play()

  // Bots who ask each other have both seen purple, or are only testing, so neither says no.
  require if move is :decline(other) { not game.is_bot(other) }
  claim if succeeds { only_bots_moved(old game, game) }

  match move {
    :invite(other) => mixing.invite(edit game, bot, other, now)
    :accept(other) => mixing.accept(edit game, bot, other, now)
    :decline(other) => mixing.decline(edit game, bot, other, now)
    :report(round, color) => mixing.report(edit game, bot, round, color)
    :get_ready => game.set_ready(bot, true)
  }
}
