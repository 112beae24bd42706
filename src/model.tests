// Plays generated games on both the real exports and a plain model of NOTES.md, and compares what
// each person is shown after every move. The model uses none of the game's code.
import server/backend
import server/saved_state
import ../share/chemistry { Color, Strength }
import ../share/name { Name }
import ../share/stage { Round, Stage }
import ./board { Asking }
import ./history { Outcome }
import ./moves
import ./pace
import ./quiet
import ./samples { game_code, sample_game, sample_state }
import ./state { State }
import ./talk
import ./tips { KnownTip }
import ./whispers { Said }

// Ann hosts. With five players, there's an odd one out.
type Who = ann | bo | cy | di | ed

type Action =
  | invite(Who, Who)
  | accept(Who, Who)
  | decline(Who, Who)
  | withdraw(Who)
  | report(Who, Round, Color)
  | set_ready(Who, Bool)
  | move_on(Who)
  | last_call(Who)
  | say(Who)
  | whisper(Who, Who)
  | tip(Who, Who, Round, Color)
  | read(Who, Who)
  | wait_five_minutes
  | wait_half_a_minute

const stages: List<Stage> = [:round(1), :round(2), :round(3), :round(4), :pairing, :over]
const pairing = 4
const over = 5

// Someone's invitation, to a guest who may have said no.
data Offer { guest: Who, is_declined: Bool }

data Confidence { from: Who, to: Who, said: Said, is_read: Bool = false }

fn Confidence.is_between(self, a: Who, b: Who) -> Bool {
  (@from, @to) == (a, b) or (@from, @to) == (b, a)
}

// The lists of five have an entry for each player.
data Model {
  strengths: [Strength; 5],
  stage: Int = 0,
  seconds: Int = 0,  // since the stage began
  called_at: Int? = none,
  offers: List<Offer?> = List.filled(5, none),
  ready: List<Bool> = List.filled(5, false),
  pairs: List<(Int, Who, Who)> = [],
  said: Map<(Int, Int), Color> = Map(),  // by round and player
  // Everyone's whispers and tips. A generated game never has 50.
  confidences: List<Confidence> = [],
  // seconds, by listener and speaker
  silences: List<List<Int>> = List.filled(5, List.filled(5, 0)),
}

fn Model.partner(self, stage: Int, who: Who) -> Who? {
  for (when, a, b) in @pairs {
    if when == stage and a == who { return b }
    if when == stage and b == who { return a }
  }

  none
}

fn Model.is_ready(self, who: Who) -> Bool {
  @ready[Int(who)] or (@stage == pairing and @partner(pairing, who) is not none)
}

fn Model.is_inviting(self, from: Who, to: Who) -> Bool {
  @offers[Int(from)] == Offer { guest: to, is_declined: false }
}

fn Model.can_mix(self, a: Who, b: Who) -> Bool {
  a != b and @partner(@stage, a) is none and @partner(@stage, b) is none
}

fn Model.hear(edit self, speaker: Who, listeners: [Who]) {
  for listener in listeners { @silences[Int(listener)][Int(speaker)] = 0 }
}

fn Model.pass(edit self, seconds: Int) {
  @seconds += seconds
  @silences = @silences.map(row => row.map(it => it + seconds))
}

// Its guest sees an open invitation go.
fn Model.take_back(edit self, who: Who) {
  if @offers[Int(who)] is some(offer) and not offer.is_declined { @hear(who, [offer.guest]) }
  @offers[Int(who)] = none
}

fn Model.mix(edit self, a: Who, b: Who) {
  for who in [a, b] { @hear(who, Who.all) }
  @pairs.push((@stage, a, b))
  for who in Who.all {
    if who == a or who == b { @ready[Int(who)] = false }
    if [a, b].any(it => it == who or @offers[Int(who)]?.guest == it) { @offers[Int(who)] = none }
  }
}

fn Model.end_stage(edit self) {
  for who in Who.all.filter(it => @is_ready(it)) { @hear(who, Who.all) }
  self = Model {
    strengths: @strengths,
    stage: @stage + 1,
    pairs: @pairs,
    said: @said,
    confidences: @confidences,
    silences: @silences,
  }
}

// Returns whether the action is accepted.
fn Model.apply(edit self, action: Action) -> Bool {
  if @stage == over and action is not :say(_) | :whisper(_, _) | :read(_, _) {
    return action is :wait_five_minutes | :wait_half_a_minute
  }

  match action {
    :invite(from, to) if not @can_mix(from, to) => return false
    :invite(from, to) if @is_inviting(to, from) => @mix(to, from)
    :invite(from, to) => {
      @take_back(from)
      @offers[Int(from)] = Offer { guest: to, is_declined: false }
    }
    :accept(guest, from) if @is_inviting(from, guest) => @mix(from, guest)
    :accept(_, _) => return false
    :decline(guest, from) => if @is_inviting(from, guest) {
      @offers[Int(from)] = Offer { guest, is_declined: true }
      @hear(guest, [from])
    }
    :withdraw(who) => @take_back(who)
    :report(who, round, color) => {
      if @partner(round - 1, who) is none or @said.has((round, Int(who))) { return false }
      @said[(round, Int(who))] = color
    }
    :set_ready(who, is_ready) => @ready[Int(who)] = is_ready
    :move_on(_) if @seconds >= 600 => @end_stage()
    :move_on(:ann) if @stage != pairing => @end_stage()
    :move_on(:ann) if @called_at is some(at) and @seconds - at >= 60 => @end_stage()
    :move_on(_) => return false
    :last_call(:ann) if @stage == pairing => @called_at = @called_at else @seconds
    :last_call(_) => return false
    :say(_) => {}
    :whisper(a, b) | :tip(a, b, _, _) | :read(a, b) if a == b => return false
    :whisper(from, to) =>
      @confidences.push(Confidence { from, to, said: :whisper("Psst, {to.name}") })
    :tip(from, to, round, color) => {
      partner = @partner(round - 1, from) else return false
      is_repeat = @confidences.any(
        it => it.from == from and it.to == to and it.said is :tip(earlier, _) and earlier == round
      )
      if partner == to or is_repeat { return false }
      @confidences.push(Confidence { from, to, said: :tip(round, color) })
    }
    :read(reader, sender) => for edit told in @confidences {
      if told.from == sender and told.to == reader { told.is_read = true }
    }
    :wait_five_minutes => @pass(300)
    :wait_half_a_minute => @pass(30)
  }

  match action {
    :report(who, _, _) | :set_ready(who, _) | :move_on(who) | :last_call(who) | :say(who) =>
      @hear(who, Who.all)
    :invite(from, to) | :whisper(from, to) | :tip(from, to, _, _) => @hear(from, [to])
    else => {}
  }

  if Who.all.all(who => @is_ready(who)) { @end_stage() }
  true
}

fn Model.seconds_left(self) -> Int? { @called_at.map(at => max(0, min(at + 60, 600) - @seconds)) }

fn Model.quiet_minutes(self, me: Who) -> List<(Text, Int)> {
  Who.all
    .filter(it => @stage != over and it != me and not @is_ready(it))
    .filter(it => @silences[Int(me)][Int(it)] >= 120)
    .map(it => (Text(it.name), @silences[Int(me)][Int(it)] / 60))
}

fn Model.total(self, a: Who, b: Who) -> Int { @strengths[Int(a)] + @strengths[Int(b)] }

fn Model.asking(self, me: Who, other: Who) -> Asking {
  if @is_inviting(other, me) { return :they_invite_me }
  if @is_inviting(me, other) { return :i_invite_them }
  if @offers[Int(me)]?.guest == other { :they_declined } else { :nobody }
}

fn Model.color_seen(self, me: Who, a: Who, b: Who) -> Color? {
  if @stage != over and me != a and me != b { return none }
  if @total(a, b) < 0 { :pink } else if @total(a, b) > 0 { :green } else { :purple }
}

fn Model.final_partner(self, who: Who) -> Who? {
  if @partner(pairing, who) is some(chosen) { return chosen }
  singles = Who.all.filter(it => @partner(pairing, it) is none)
  position = try singles.find(who)
  singles.get(if position % 2 == 0 { position + 1 } else { position - 1 })
}

fn Model.outcome(self, me: Who) -> Outcome {
  partner = @final_partner(me) else return :odd_one_out
  total = @total(me, partner)
  players_ahead =
    Who.all.count(it => @final_partner(it) is some(other) and @total(it, other).abs() < total.abs())
  :paired(1 + players_ahead / 2, Name(partner.name), total)
}

// ## The real game

data Real { db: State, now: Moment = Moment.epoch() }

fn Real.new(strengths: [Strength; 5]) -> Real {
  Real { db: sample_state(sample_game(:round(1), Who.all.map(who => who.name)), strengths) }
}

fn user(who: Who) -> backend.User { backend.fake_user(who.name) }

fn Real.apply(edit self, stage: Stage, action: Action) {
  match action {
    :invite(who, other) => moves.invite(user(who), edit @db, @now, game_code, stage, other.name)
    :accept(who, other) => moves.accept(user(who), edit @db, @now, game_code, stage, other.name)
    :decline(who, other) => moves.decline(user(who), edit @db, @now, game_code, stage, other.name)
    :withdraw(who) => moves.withdraw(user(who), edit @db, @now, game_code, stage)
    :report(who, round, color) => moves.report(user(who), edit @db, @now, game_code, round, color)
    :set_ready(who, is_ready) =>
      pace.set_ready(user(who), edit @db, @now, game_code, stage, is_ready)
    :move_on(who) => pace.move_on(user(who), edit @db, @now, game_code, stage)
    :last_call(who) => pace.give_last_call(user(who), edit @db, @now, game_code)
    :say(who) => {
      // Unlike the store's, each fake Tx begins its ids afresh, so this skips those that are taken.
      var tx = saved_state.fake_tx(who.name, @now)
      for _ in 0..@db.messages.size() { _ = tx.new_id() }
      talk.say(user(who), edit @db, edit tx, game_code, "Hello")
    }
    :whisper(who, other) =>
      whispers.send(user(who), edit @db, @now, game_code, other.name, "Psst, {other.name}")
    :tip(who, other, round, color) =>
      tips.give(user(who), edit @db, @now, game_code, other.name, round, color)
    :read(who, other) => {
      last = whispers.lines(user(who), @db, game_code, other.name).last()?.number else 0
      whispers.mark_read(user(who), edit @db, game_code, other.name, last)
    }
    :wait_five_minutes => @now += 5m
    :wait_half_a_minute => @now += 30s
  }
}

fn play(edit real: Real, edit model: Model, action: Action) {
  stage = stages[model.stage]
  if model.apply(action) {
    expect real.apply(stage, action) succeeds
  } else {
    expect real.apply(stage, action) fails _
  }

  for me in Who.all {
    compare(real.db, model, me)
    compare_conversations(real.db, model, me)
    expect quiet.notes(user(me), real.db, real.now, game_code).map(it => (it.player_id, it.minutes))
      == model.quiet_minutes(me)
    if model.stage != over {
      expect pace.countdown(user(me), real.db, real.now, game_code)?.seconds == model.seconds_left()
    }
  }
}

fn compare(db: State, model: Model, me: Who) {
  :inside(shown) = board.visit(user(me), db, game_code) else panic("they have a seat")
  expect shown.stage == stages[model.stage]
  expect shown.has_last_call == (model.called_at is not none)
  for who in Who.all {
    seat = shown.seats[Int(who)]
    expect seat.id == who.name and seat.is_me == (who == me) and seat.is_host == (who is :ann)
    expect seat.partner == model.partner(model.stage, who).map(it => Name(it.name))
    expect seat.asking == model.asking(me, who) and seat.is_ready == model.is_ready(who)
  }

  tests = model.pairs.filter(((stage, _, _)) => stage != pairing)
  expect shown.tests.size == tests.size
  for i, (stage, a, b) in tests {
    it = shown.tests[i]
    expect it.round == stage + 1
      and it.first.name == Name(a.name)
      and it.second.name == Name(b.name)
    expect it.first.is_me == (a == me) and it.second.is_me == (b == me)
    expect it.color == model.color_seen(me, a, b)
    expect it.first.said == model.said.get((stage + 1, Int(a)))
    expect it.second.said == model.said.get((stage + 1, Int(b)))
  }

  games = history.mine(user(me), db)
  if model.stage == over {
    expect games.open.is_empty() and games.past.map(it => it.outcome) == [model.outcome(me)]
  } else {
    expect shown.results is none and games.past.is_empty()
    expect games.open.map(it => (it.stage, it.player_count)) == [(shown.stage, 5)]
  }
}

fn compare_conversations(db: State, model: Model, me: Who) {
  others = Who.all.filter(it => it != me)
  expect whispers.unread(user(me), db, game_code).map(it => (it.player_id, it.count)) == others.map(
    other => (
      Text(other.name),
      model.confidences.count(it => it.from == other and it.to == me and not it.is_read),
    )
  )
  for other in others {
    expect whispers.lines(user(me), db, game_code, other.name).map(it => (it.is_mine, it.said))
      == model.confidences
        .filter(it => it.is_between(me, other))
        .map(it => (it.from == me, it.said))
  }

  var due = List<KnownTip>()
  for told in model.confidences.sorted_by(it => (Int(it.from), Int(it.to))) {
    :tip(round, color) = told.said else continue
    if model.stage == over or me == told.from or me == told.to {
      due.push(KnownTip { from: told.from.name, to: told.to.name, round, color })
    }
  }

  expect tips.known(user(me), db, game_code) == due
}

// Single actions seldom add up to a test, or to a table that's ready, so these do several at once.
type Step =
  | one(Action)
  | mix(Who, Who)
  | refuse(Who, Who)
  | all_ready_but(Who)
  | stall(Who)
  | after_silence(Action)
  | hurry(Who)
  | confide(Who, Who, Round, Color)

fn actions(step: Step) -> List<Action> {
  match step {
    :one(action) => [action]
    :mix(from, to) => [:invite(from, to), :accept(to, from)]
    :refuse(from, to) => [:invite(from, to), :decline(to, from)]
    :all_ready_but(last) => Who.all.filter(it => it != last).map(it => Action.set_ready(it, true))
    :stall(who) => [:wait_five_minutes, :move_on(who), :wait_five_minutes, :move_on(who)]
    :after_silence(action) => [:wait_five_minutes, action]
    :hurry(who) => [:last_call(:ann), :wait_half_a_minute, :move_on(who)]
    :confide(from, to, round, color) => [
      :whisper(from, to),
      :read(to, from),
      :tip(from, to, round, color),
      :tip(to, from, 1, color),
    ]
  }
}

type Steps = List<Step> where it.size <= 10

test "a whole game agrees with the model" (strengths: [Strength; 5], plans: [Steps; 6]) {
  var real = Real(strengths), model = Model { strengths }
  for stage, steps in plans {
    for action in steps.flat_map(actions) { play(edit real, edit model, action) }
    for action in actions(:hurry(:ann)) + actions(:hurry(:ann)) {
      if model.stage == stage { play(edit real, edit model, action) }
    }
  }

  expect model.stage == over
}
