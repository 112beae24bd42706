// What one person is shown of a game.
import server/backend { User }
import ../share/chemistry { Color }
import ../share/name { Name }
import ../share/stage { Round, Stage }
import ./access
import ./codes
import ./game { Game, Mix, PlayerId }
import ./results { Results }
import ./sight { Sight }
import ./state { State }

// Any invitation between the viewer and another player. Nobody else is shown it.
pub type Asking = nobody | they_invite_me | i_invite_them | they_declined

pub data Seat {
  key id: PlayerId,
  name: Name,
  is_me: Bool,
  is_host: Bool,
  is_bot: Bool,
  partner: Name?,  // The name of whoever they've mixed with in this stage.
  asking: Asking,
  is_ready: Bool,
}

pub data Tester { id: PlayerId, name: Name, is_me: Bool, said: Color? }

// `color` is none unless the viewer may see it.
pub data Test { round: Round, first: Tester, second: Tester, color: Color? }

pub data Board {
  code: Text,
  host_name: Name,
  is_host: Bool,
  is_playing: Bool,
  stage: Stage,
  has_last_call: Bool,
  seats: List<Seat>,
  tests: List<Test>,
  results: Results?,
  rematch_code: Text?,
}

// All that's shown to someone who has the code but isn't in the game.
pub data Doorstep { code: Text, host_name: Name, player_count: Int, why_closed: Text? }

pub type Visit = outside(Doorstep) | inside(Board)

export query visit(user: User, db: State, typed_code: Text) -> Visit {
  // Anyone who isn't in the game gets no further than its doorstep.
  claim if succeeds and result is :inside(_) {
    db.games.row(codes.tidy(typed_code)) is some(found)
      and (found.host_id == user.id or found.players.has(user.id))
  }

  // A rematch is offered just while it exists. Another host may since have been given its code.
  claim if succeeds and result is :inside(shown) and db.games.row(shown.code) is some(found) {
    is_there = found.rematch_code is some(next) and db.games.row(next)?.host_id == found.host_id
    shown.rematch_code == if is_there { found.rematch_code } else { none }
  }

  code = codes.tidy(typed_code)
  game = access.game_by_code(db, code)
  if not game.has_member(user.id) { return :outside(doorstep(code, game)) }
  seen = access.own_sight(db, user, code)
  :inside(of(code, game, seen, user.id, access.rematch_of(db, game)?.code))
}

fn doorstep(code: Str, game: Game) -> Doorstep {
  Doorstep {
    code,
    host_name: Name(game.host_name),
    player_count: game.players.size,
    why_closed: game.why_closed(),
  }
}

pub fn of(code: Str, game: Game, seen: Sight, me: Str, rematch_code: Text?) -> Board {
  Board {
    code,
    host_name: Name(game.host_name),
    is_host: me == game.host_id,
    is_playing: game.players.has(me),
    stage: game.stage,
    has_last_call: game.stage is :pairing and game.last_call is not none,
    seats: game.players.keys().map(id => seat(game, id, me)),
    tests: tests(game, seen, me),
    results: seen.jars.map(jars => results.of(game, jars, me)),
    rematch_code,
  }
}

fn seat(game: Game, id: Str, me: Str) -> Seat {
  mix = game.mixes.first_where(it => it.stage == game.stage and it.has(id))
  Seat {
    id,
    name: game.name_of(id),
    is_me: id == me,
    is_host: id == game.host_id,
    is_bot: game.is_bot(id),
    partner: mix.map(it => game.name_of(it.other_than(id))),
    asking: asking(game, id, me),
    is_ready: game.is_ready(id),
  }
}

fn asking(game: Game, other: Str, me: Str) -> Asking {
  if game.is_inviting(other, me) { return :they_invite_me }
  mine = game.invitations.first_where(it => it.from == me and it.to == other) else return :nobody
  if mine.is_declined { :they_declined } else { :i_invite_them }
}

fn tests(game: Game, seen: Sight, me: Str) -> List<Test> {
  claim lists_each_test(game.mixes, result)
  claim every it in result {
    any i in 0..game.mixes.size {
      who_and_when(it) == who_mixed(game.mixes[i]) and it.color == seen.colors[i]
    }
  }

  claim every it in result {
    it.first.said == game.reported_color(it.round, it.first.id)
      and it.second.said == game.reported_color(it.round, it.second.id)
  }

  var shown = List<Test>()
  for i, mix in game.mixes {
    invariant lists_each_test(game.mixes[..i], shown)

    :round(round) = mix.stage else continue
    first = tester(game, round, mix.first, me)
    second = tester(game, round, mix.second, me)
    shown.push(Test { round, first, second, color: seen.colors[i] })
  }

  shown
}

fn tester(game: Game, round: Round, id: Str, me: Str) -> Tester {
  Tester { id, name: game.name_of(id), is_me: id == me, said: game.reported_color(round, id) }
}

// Whether these are the tests that were made, each once and in order.
pub spec fn lists_each_test(mixes: [Mix], shown: [Test]) -> Bool {
  shown.map(who_and_when) == mixes.filter(mix => mix.stage is :round(_)).map(who_mixed)
}

spec fn who_and_when(shown: Test) -> (Stage, PlayerId, PlayerId) {
  (:round(shown.round), shown.first.id, shown.second.id)
}

spec fn who_mixed(mix: Mix) -> (Stage, PlayerId, PlayerId) { (mix.stage, mix.first, mix.second) }
