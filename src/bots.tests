import calls { CallError }
import server/backend
import server/saved_state
import server/scenarios { kill, start, wait }
import ../share/chemistry { Color, Strength }
import ../share/stage { Stage }
import ./board
import ./game { Mix }
import ./main { play }
import ./moves
import ./pace
import ./party { Friend, gather }
import ./samples { game_code, sample_game, sample_state }

with scenarios

// This gives the bots time to answer, and to make all their other moves.
fn invite_bot(friend: Friend, name: Str) {
  friend.invite(friend.bot(name))
  wait(10s)
}

test "only the host adds a bot, and only while there's room" {
  play(() => {
    [ann, bo] = gather(["Ann", "Bo"])
    expect bo.add_bots(1) fails e and e.kind is :forbidden
    ann.add_bots(10)
    expect ann.add_bots(1) fails e and e.message == "The table is full."
    ann.remove(ann.bot("Fizz"))
    ann.deal()
    expect ann.add_bots(1) fails e and e.message == "The jars have already been dealt."
  })
}

test "bots let a person choose first, and then test, report and get ready, through a restart" {
  play(() => {
    [ann] = gather(["Ann"], bots: 3)
    ann.deal(jars: [-3, 1, 3, 2])
    wait(1m)
    expect ann.board().tests.is_empty()
    ann.invite(ann.bot("Fizz"))
    kill()
    start([])
    wait(10s)

    [mine, theirs] = ann.board().tests else panic("two tests")
    expect mine.second.name == "Fizz" and mine.color == some(:purple)
    expect mine.second.said is not none
    expect theirs.color is none and theirs.first.said is not none and theirs.second.said is not none
    expect ann.board().seats.map(seat => seat.is_ready) == [false, true, true, true]
  })
}

test "a bot holds out for its perfect match, and one with none takes whoever asks" {
  play(() => {
    [ann] = gather(["Ann"], bots: 3)
    ann.deal(jars: [-3, 1, 2, -2])
    invite_bot(ann, "Bunsen")  // That leaves Fizz and Litmus, who cancel out.
    ann.move_on_to(:pairing)
    wait(10s)
    expect ann.seat_of(ann.bot("Fizz")).partner == "Litmus"
    invite_bot(ann, "Bunsen")
    expect ann.board().results?.standings.map(it => it.total) == [0, -2]
  })
}

test "a bot invites a person who's its perfect match, and takes no for an answer" {
  play(() => {
    [ann] = gather(["Ann"], bots: 3)
    ann.deal(jars: [-3, 3, 1, 2])
    invite_bot(ann, "Bunsen")
    ann.move_on_to(:pairing)
    wait(10s)
    expect ann.seat_of(ann.bot("Bunsen")).asking is :they_invite_me
    ann.decline(ann.bot("Bunsen"))
    wait(10s)
    expect ann.seat_of(ann.bot("Bunsen")).asking is :nobody
    invite_bot(ann, "Bunsen")
    winners = ann.board().results?.standings.first() else panic("that was the last choice")
    expect winners.is_chosen and (winners.first.name, winners.second.name) == ("Ann", "Bunsen")
  })
}

test "bots never hold up a game, even at a full table of perfect matches" {
  count = each(4, 5, 12)
  play(() => {
    [ann] = gather(["Ann"], bots: count - 1)
    ann.deal(jars: List.filled_by(count, i => if i % 2 == 0 { Strength(1) } else { -1 }))
    for _ in 0..5 {
      stage = ann.board().stage
      ann.set_ready(true)
      wait(20s)
      expect ann.board().stage == stage.next()
    }

    expect ann.board().tests.size == 4 * ((count - 1) / 2)
  })
}

test "a bot turns others down while its perfect match is free, and not after" {
  play(() => {
    [ann, bo, cy] = gather(["Ann", "Bo", "Cy"], bots: 1)
    ann.deal(jars: [-3, 1, 2, 3])
    invite_bot(ann, "Bunsen")
    ann.move_on_to(:pairing)
    invite_bot(bo, "Bunsen")
    expect bo.seat_of(bo.bot("Bunsen")).asking is :they_declined
    ann.mix_with(cy)
    invite_bot(bo, "Bunsen")
    expect bo.board().results?.standings.map(it => it.is_chosen) == [true, true]
  })
}

test "a bot with two perfect matches asks the first by seat, and after her no takes whoever asks" {
  play(() => {
    [ann, bo, cy] = gather(["Ann", "Bo", "Cy"], bots: 1)
    bunsen = ann.bot("Bunsen")
    ann.deal(jars: [-2, -2, 1, 2])
    invite_bot(bo, "Bunsen")
    ann.move_on()
    invite_bot(ann, "Bunsen")
    ann.move_on_to(:pairing)
    wait(10s)
    expect [ann, bo, cy].map(it => it.seat_of(bunsen).asking) == [:they_invite_me, :nobody, :nobody]

    ann.decline(bunsen)
    wait(10s)
    expect [ann, bo, cy].all(it => it.seat_of(bunsen).asking is :nobody)
    invite_bot(cy, "Bunsen")
    expect cy.seat_of(bunsen).partner == "Cy"
  })
}

test "a bot answers one player while another keeps making a move that changes nothing" {
  play(() => {
    [ann, bo, cy] = gather(["Ann", "Bo", "Cy"], bots: 1)
    ann.deal()
    ann.invite(ann.bot("Bunsen"))
    for _ in 0..15 {
      bo.decline(cy)
      wait(200ms)
    }

    expect ann.seat_of(ann.bot("Bunsen")).partner == "Ann"
  })
}

// Four people sit down, and bots have the other jars. Only Bo and Bunsen test. This returns who is
// ready on Di's screen at each tenth of a second of the pairing off, and whether Bo is then
// invited.
fn watched_by_di(strengths: List<Strength>) -> (List<List<Text>>, Bool) {
  var sightings = List<List<Text>>(), is_invited = false
  play(() => {
    [ann, bo, _, di] = gather(["Ann", "Bo", "Cy", "Di"], bots: strengths.size - 4)
    ann.deal(jars: strengths)
    invite_bot(bo, "Bunsen")
    ann.move_on_to(:round(4))
    wait(10s)
    ann.move_on()
    wait(50ms)
    for _ in 0..20 {
      sightings.push(di.board().seats.filter(seat => seat.is_ready).map(seat => Text(seat.name)))
      wait(100ms)
    }

    is_invited = bo.seat_of(bo.bot("Bunsen")).asking is :they_invite_me
  })

  (sightings, is_invited)
}

test "the bots get ready as soon, and in the same order, after a purple test as after a green one" {
  more_bots = each(0, 2)
  purple: List<Strength> = [1, -3, 2, 5, 3, -1, -2]
  green: List<Strength> = [1, -3, 2, 5, 4, -1, -2]
  (after_purple, is_invited_after_purple) = watched_by_di(purple[..5 + more_bots])
  (after_green, is_invited_after_green) = watched_by_di(green[..5 + more_bots])
  expect is_invited_after_purple and not is_invited_after_green
  expect after_purple == after_green
  expect after_purple.last()?.size == 1 + more_bots
}

test "two bots who saw purple choose each other, even if the only person is ready at once" {
  play(() => {
    [ann] = gather(["Ann"], bots: 3)
    ann.deal(jars: [1, -3, 3, 5])
    invite_bot(ann, "Litmus")
    ann.move_on_to(:pairing)
    ann.set_ready(true)
    wait(10s)
    expect ann.ranking() == ["1. Bunsen and Fizz: 0", "2. Ann and Litmus: 6"]
    expect ann.board().results?.standings.map(it => it.is_chosen) == [true, false]
  })
}

// ## Generated games
// These call the exports and the bots' job directly, so that people can move between any two turns.

// Ann hosts.
type Person = ann | bo
type Sitter = ann | bo | fizz | tongs | pestle

// With such weak jars, a third of the tests are purple.
type Weak = Int where -1 <= it <= 1

// What a person does.
type Step =
  | invite(Person, Sitter)
  | accept_all(Person)
  | decline_all(Person)
  | withdraw(Person)
  | set_ready(Person, Bool)
  | do_nothing

// How far the bots get before a person's step.
type Turns = no_turn | one_turn | all_turns

type Steps = List<(Turns, Step)> where it.size <= 8

fn dealt_game(strengths: [Weak; 5]) -> State {
  var game = sample_game(:lobby, ["ann", "bo"], bots: ["fizz", "tongs", "pestle"])
  game.begin_next_stage(Moment.epoch())
  sample_state(game, strengths.map(it => Strength(it)))
}

fn saved_game(db: State) -> Game { db.games.get(game_code) else panic("it isn't called off") }

// Gives the bots up to this many turns, while they want one.
fn run_bots(edit db: State, turns: Int) {
  for _ in 0..turns {
    if saved_game(db).bots_due is none { return }
    var tx = saved_state.fake_tx(the_server, Moment.epoch())
    take_turn(edit db, edit tx, game_code)
  }
}

fn run_bots_if_due(edit db: State, now: Moment) {
  if saved_game(db).bots_due is some(due) and due <= now {
    var tx = saved_state.fake_tx(the_server, now)
    take_turn(edit db, edit tx, game_code)
  }
}

fn let_bots_finish(edit db: State) {
  run_bots(edit db, 40)
  expect saved_game(db).bots_due is none
}

fn give_turns(edit db: State, turns: Turns) {
  match turns {
    :no_turn => {}
    :one_turn => run_bots(edit db, 1)
    :all_turns => let_bots_finish(edit db)
  }
}

// A person's move may be refused, as when the bots have got there first.
fn try_step(edit db: State, stage: Stage, step: Step, now: Moment = Moment.epoch()) {
  take_step(edit db, stage, step, now: now) catch CallError(e) { expect e.kind is :invalid }
}

fn take_step(edit db: State, stage: Stage, step: Step, now: Moment = Moment.epoch()) {
  match step {
    :invite(who, other) =>
      moves.invite(backend.fake_user(who.name), edit db, now, game_code, stage, other.name)
    :accept_all(who) => for it in saved_game(db).invitations.filter(it => it.to == who.name) {
      moves.accept(backend.fake_user(who.name), edit db, now, game_code, stage, it.from)
    }
    :decline_all(who) => for other in Sitter.all {
      moves.decline(backend.fake_user(who.name), edit db, now, game_code, stage, other.name)
    }
    :withdraw(who) => moves.withdraw(backend.fake_user(who.name), edit db, now, game_code, stage)
    :set_ready(who, is_ready) =>
      pace.set_ready(backend.fake_user(who.name), edit db, now, game_code, stage, is_ready)
    :do_nothing => {}
  }
}

test "whatever people do, the bots answer, report, come to rest and let the game end" (
  strengths: [Weak; 5],
  plans: [Steps; 5],
) {
  ending: Steps = [
    (:all_turns, :set_ready(:ann, true)),
    (:no_turn, :set_ready(:bo, true)),
    (:all_turns, :do_nothing),
  ]

  var db = dealt_game(strengths)
  for steps in plans {
    stage = saved_game(db).stage
    for (turns, step) in steps + ending {
      give_turns(edit db, turns)
      game = saved_game(db)
      if turns is :all_turns {
        expect game.invitations.all(it => it.is_declined or not game.is_bot(it.to))
      }

      try_step(edit db, stage, step)
    }

    expect saved_game(db).stage != stage
  }

  :inside(shown) = board.visit(backend.fake_user("ann"), db, game_code) else panic("she hosts")
  expect shown.stage == :over
  for it in shown.tests {
    for side in [it.first, it.second].filter(side => side.id != "ann" and side.id != "bo") {
      expect side.said is not none
    }
  }
}

// What Fizz tells the table, in each of 600 games, of a test with Ann that has this total.
fn fizzs_reports(total: Weak) -> List<Color?> {
  List.filled_by(600, _ => {
    var db = dealt_game([0, 0, total, 0, 0])
    take_step(edit db, :round(1), :invite(:ann, :fizz))
    let_bots_finish(edit db)
    saved_game(db).reported_color(1, "fizz")
  })
}

test "a bot tells the truth about one purple test in three" {
  reports = fizzs_reports(0)
  expect 150 <= reports.count(said => said == some(:purple)) <= 250
  expect reports.all(said => said is not none)
}

test "whatever a bot saw, it may say any color, so no report rules one out" {
  // Of 600 reports, this many should say pink, purple and green.
  (total, shares) = each((-1, [480, 60, 60]), (0, [200, 200, 200]), (1, [60, 60, 480]))
  reports = fizzs_reports(total)
  for i, color in Color.all {
    expect (reports.count(said => said == some(color)) - shares[i]).abs() <= min(50, shares[i] / 2)
  }
}

test "a bot answers one player while another bot keeps turning someone down" {
  // Fizz finds that it cancels out Ann, and holds out for her. Pestle would take anyone.
  var db = dealt_game([-1, 0, 1, 1, 1])
  take_step(edit db, :round(1), :invite(:ann, :fizz))
  let_bots_finish(edit db)
  skip_to(edit db, :pairing)
  let_bots_finish(edit db)

  take_step(edit db, :pairing, :invite(:ann, :pestle))
  chosen = Mix { stage: :pairing, first: "ann", second: "pestle" }
  for _ in 0..20 {
    if saved_game(db).mixes.has(chosen) { break }
    take_step(edit db, :pairing, :invite(:bo, :fizz))
    run_bots(edit db, 1)
  }

  expect saved_game(db).mixes.has(chosen)
}

fn skip_to(edit db: State, stage: Stage) {
  while saved_game(db).stage != stage {
    pace.move_on(backend.fake_user("ann"), edit db, Moment.epoch(), game_code, saved_game(db).stage)
  }
}

// Bo repeats one move ten times a second, and the bots move only when they're due.
fn pester(edit db: State, stage: Stage, step: Step) {
  for tick in 0..100 {
    now = Moment.epoch() + 100ms * tick
    run_bots_if_due(edit db, now)
    try_step(edit db, stage, step, now: now)
  }
}

// All that the bots have done, apart from saying no.
fn progress(game: Game) -> (Int, Int, Int, Int) {
  bots_inviting = game.invitations.count(it => game.is_bot(it.from))
  (game.mixes.size, game.reports.size, game.ready.count(id => game.is_bot(id)), bots_inviting)
}

test "whatever move someone keeps making, the bots get their own moves made" (
  strengths: [Weak; 5],
  tested: [Sitter; 3],
  asked: Sitter,
) {
  var start = dealt_game(strengths)
  for i, other in tested {
    try_step(edit start, :round(i + 1), :invite(:ann, other))

    take_step(edit start, :round(i + 1), :set_ready(:bo, true))
    let_bots_finish(edit start)
    skip_to(edit start, :round(i + 2))
  }

  steps = Sitter.all.map(other => Step.invite(:bo, other)) + [
    :accept_all(:bo), :decline_all(:bo), :withdraw(:bo), :set_ready(:bo, true),
    :set_ready(:bo, false),
  ]
  for stage in [Stage.round(4), Stage.pairing] {
    skip_to(edit start, stage)
    try_step(edit start, stage, :invite(:ann, asked))

    for step in steps {
      var db = copy start
      pester(edit db, stage, step)
      meanwhile = progress(saved_game(db))
      let_bots_finish(edit db)
      expect progress(saved_game(db)) == meanwhile
    }
  }
}

// ## What the bots' timing shows

// What anyone at the table can tell at one moment. `unanswered` has the people who are waiting for
// a bot's yes or no.
data Glance { stage: Stage, pairs: List<List<Text>>, ready: List<Text>, unanswered: List<Text> }

fn glance(game: Game) -> Glance {
  Glance {
    stage: game.stage,
    pairs: game.mixes
      .filter(it => it.stage is :pairing)
      .map(it => [it.first, it.second].sorted())
      .sorted(),
    ready: game.players.keys().filter(id => game.is_bot(id) and game.is_ready(id)),
    unanswered: game.invitations
      .filter(it => game.is_bot(it.to) and not it.is_declined)
      .map(it => it.from)
      .filter(id => not game.is_bot(id))
      .sorted(),
  }
}

// In tenths of a second.
type Pause = Int where 0 <= it <= 7
type Moves = List<(Pause, Step)> where it.size <= 8

// These pairs test in the four rounds. At the pairing off, people then make each move after its
// pause, and the bots move only when they're due. There's a glance for each tenth of a second.
fn glances(strengths: [Weak; 5], tested: [(Sitter, Sitter); 4], plan: Moves) -> List<Glance> {
  var db = dealt_game(strengths), now = Moment.epoch()
  var game = saved_game(db)
  for i, (one, other) in tested {
    if one != other {
      game.mixes.push(Mix { stage: :round(i + 1), first: one.name, second: other.name })
    }
  }

  db.games.put(game_code, game)
  let_bots_finish(edit db)
  skip_to(edit db, :pairing)

  var seen = List<Glance>()
  for (pause, step) in plan.map(it => (Int(it.0), it.1)) + [(40, Step.do_nothing)] {
    for _ in 0..pause {
      now += 100ms
      run_bots_if_due(edit db, now)
      seen.push(glance(saved_game(db)))
    }

    try_step(edit db, :pairing, step, now: now)
  }

  seen
}

// Who pairs with whom is fair to read, so two games may go their own ways once that differs. Even
// then, each bot is ready as soon in both, and two bots who pair off in both do that as soon.
fn expect_same_timing(one: [Glance], other: [Glance]) {
  for i in 0..one.size {
    if one[i].stage == other[i].stage { expect one[i].ready == other[i].ready }
  }

  for i in 0..one.size {
    if one[i].pairs != other[i].pairs { break }
    expect one[i] == other[i]
  }

  for pair in one[one.size - 1].pairs.filter(pair => not pair.has("ann") and not pair.has("bo")) {
    when = other.find_where(it => it.pairs.has(pair)) else continue
    expect one.find_where(it => it.pairs.has(pair)) == when
  }
}

test "at the pairing off, the bots get ready, answer and pair as soon for any deal as for another" (
  one: [Weak; 5],
  other: [Weak; 5],
  tested: [(Sitter, Sitter); 4],
  plan: Moves,
) {
  expect_same_timing(glances(one, tested, plan), glances(other, tested, plan))
}

test "two bots choose each other no later for having seen purple with people too" {
  tested: [(Sitter, Sitter); 4] = [(:ann, :fizz), (:bo, :tongs), (:fizz, :tongs), (:ann, :ann)]
  plan: Moves = [(7, :do_nothing), (7, :do_nothing), (7, :do_nothing), (7, :invite(:ann, :pestle))]
  (with_people, without) =
    (glances([-1, 1, 1, -1, 0], tested, plan), glances([0, 0, 1, -1, 0], tested, plan))
  expect [with_people, without].all(seen => seen[seen.size - 1].pairs.has(["fizz", "tongs"]))
  expect_same_timing(with_people, without)
}

// Or the one who's waiting could tell that Bo had answered a bot's invitation.
test "at the pairing off, a bot answers no sooner for someone else's private move" (
  before: Pause,
  between: Pause,
) {
  tested: [(Sitter, Sitter); 4] = [(:bo, :fizz); 4]
  watch = [Step.decline_all(:bo), Step.do_nothing].map(step => glances([0, 1, -1, 0, 0], tested, [
    (7, :do_nothing),
    (7, :do_nothing),
    (before, step),
    (between, :invite(:ann, :pestle)),
  ]))
  expect watch[0] == watch[1]
}

test "in a round, each of the bots' turns shows the table one move, so none hints at an invitation" (
  strengths: [Weak; 5],
  steps: Steps,
) {
  var db = dealt_game(strengths)
  for (turns, step) in steps
      + [(:no_turn, :set_ready(:ann, true)), (:no_turn, :set_ready(:bo, true))] {
    give_turns(edit db, turns)
    try_step(edit db, :round(1), step)
  }

  while saved_game(db).stage == :round(1) {
    was = saved_game(db)
    run_bots(edit db, 1)
    now = saved_game(db)
    if now.stage != was.stage or now.bots_due is none { break }
    shown = [now.mixes != was.mixes, now.reports != was.reports, now.ready.size > was.ready.size]
    expect shown.count(it => it) == 1
  }
}
