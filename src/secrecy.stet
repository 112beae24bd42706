// The proofs that secrets are kept. There's one for each function that main.stet lets learn about
// the jars, and two for invitations. Nothing calls these.
import server/backend { User }
import server/private_rows { Private }
import ../share/stage { Stage }
import ./access
import ./board
import ./game { Game, Mix }
import ./history
import ./moves
import ./quiet
import ./sight { Sight }
import ./state { Jars, State }

// Take a game that isn't over, and any two ways of filling its jars in which this user's own tests
// come out the same. Whichever game the user asks to see, the reply is the same for both.
pub fn shows_only_own_colors(
  edit db: State,
  user: User,
  asked_code: Text,
  code: Text,
  one: Jars,
  other: Jars,
) -> ProofOnly<Bool> fails nothing {
  claim result

  played = db.games.get(code) else return proof_only(true)
  if played.stage is :over or not looks_alike(played, user.id, one, other) {
    return proof_only(true)
  }

  proof sights_agree(played, user.id, one, other)
  db.jars.put(code, Private(code, one))
  first_reply = outcome(() => board.visit(user, db, asked_code))
  db.jars.put(code, Private(code, other))
  second_reply = outcome(() => board.visit(user, db, asked_code))
  proof_only(identical(first_reply, second_reply))
}

// The same goes for the user's list of games.
pub fn history_shows_only_own_colors(
  edit db: State,
  user: User,
  code: Text,
  one: Jars,
  other: Jars,
) -> ProofOnly<Bool> fails nothing {
  claim result

  played = db.games.get(code) else return proof_only(true)
  if played.stage is :over or not looks_alike(played, user.id, one, other) {
    return proof_only(true)
  }

  proof sights_agree(played, user.id, one, other)
  db.jars.put(code, Private(code, one))
  spec first_db = db
  first_reply = outcome(() => history.mine(user, db))
  db.jars.put(code, Private(code, other))
  spec limit = history.past_games_shown
  prove identical(access.open_games(first_db, user), access.open_games(db, user))
  prove identical(access.past_games(first_db, user, limit), access.past_games(db, user, limit))
  prove every asked: Text {
    if access.own_sight(db, user, asked) returns seen {
      identical(access.own_sight(first_db, user, asked), seen)
    }
  }

  second_reply = outcome(() => history.mine(user, db))
  proof_only(identical(first_reply, second_reply))
}

// A bot knows no more than a person in its seat would.
pub fn bots_see_only_own_colors(
  edit db: State,
  bot: Text,
  asked_code: Text,
  code: Text,
  one: Jars,
  other: Jars,
) -> ProofOnly<Bool> fails nothing {
  claim result

  played = db.games.get(code) else return proof_only(true)
  if played.stage is :over or not looks_alike(played, bot, one, other) { return proof_only(true) }

  proof sights_agree(played, bot, one, other)
  db.jars.put(code, Private(code, one))
  first_sight = access.bot_sight(db, asked_code, bot)
  db.jars.put(code, Private(code, other))
  second_sight = access.bot_sight(db, asked_code, bot)
  proof_only(identical(first_sight, second_sight))
}

// A game's screen is just as it would be if the other players had never invited each other. Nor
// does it depend on who has been quiet, and it's all that a bot goes by.
pub fn shows_only_own_invitations(
  code: Text,
  played: Game,
  jars: Jars,
  me: Text,
  rematch: Text?,
) -> ProofOnly<Bool> {
  claim result

  without = Game {
    ..played,
    invitations: played.invitations.filter(it => it.from == me or it.to == me),
    heard: Map(),
    heard_in_private: Map(),
  }

  seen = sight.of(played, jars, me)
  seen_without = sight.of(without, jars, me)
  prove identical(seen, seen_without)
  one = board.of(code, played, seen, me, rematch)
  other = board.of(code, without, seen_without, me, rematch)
  prove identical(one.seats, other.seats)
  prove identical(one.tests, other.tests)
  prove identical(one.results, other.results)
  proof_only(identical(one, other))
}

pub type PrivateMove = invite | decline | withdraw

// Take an invitation, a no or a taking back between two others, which makes no test or pair and
// doesn't end the stage. The user's notes are just what they'd have been without it.
pub fn notes_show_only_own_invitations(
  db: State,
  user: User,
  now: Moment,
  code: Text,
  mover: User,
  move: PrivateMove,
  at: Moment,
  stage: Stage,
  other: Text,
) -> ProofOnly<Bool> fails nothing {
  claim result

  was = db.games.get(code) else return proof_only(true)
  is_told = user.id == other
    or was.invitations.any(it => it.from == mover.id and it.to == user.id and not it.is_declined)
  if is_told { return proof_only(true) }

  var changed = copy db

  // allow(lost-edit): This copy is only for comparing.
  {
    match move {
      :invite => moves.invite(mover, edit changed, at, code, stage, other)
      :decline => moves.decline(mover, edit changed, at, code, stage, other)
      :withdraw => moves.withdraw(mover, edit changed, at, code, stage)
    }
  } catch _ {
    return proof_only(true)
  }

  saved = changed.games.get(code) else return proof_only(false)
  if saved.mixes != was.mixes or saved.stage != was.stage { return proof_only(true) }
  prove identical(saved, Game {
    ..was,
    invitations: saved.invitations,
    bots_due: saved.bots_due,
    heard_in_private: saved.heard_in_private,
  })

  prove every id: Text {
    saved.heard_in_private.get((id, user.id)) == was.heard_in_private.get((id, user.id))
  }

  prove identical(quiet.awaited(was, user.id), quiet.awaited(saved, user.id))
  prove every id: Text {
    if quiet.last_heard_by(changed, user, code, id) returns heard {
      identical(quiet.last_heard_by(db, user, code, id), heard)
    }
  }

  first = outcome(() => quiet.notes(user, db, now, code))
  second = outcome(() => quiet.notes(user, changed, now, code))
  proof_only(identical(first, second))
}

proof fn sights_agree(played: Game, viewer: Str, one: Jars, other: Jars) {
  require played.stage is not :over and looks_alike(played, viewer, one, other)
  claim identical(sight.of(played, one, viewer), sight.of(played, other, viewer))
}

// This doesn't use sight.stet's helpers, or a slip in one would change the claim with the code.
fn looks_alike(played: Game, viewer: Str, one: Jars, other: Jars) -> Bool {
  played.mixes.all(mix => {
    is_own_test = mix.stage is :round(_) and (mix.first == viewer or mix.second == viewer)
    not is_own_test or sign_of_total(one, mix) == sign_of_total(other, mix)
  })
}

fn sign_of_total(jars: Jars, mix: Mix) -> Int? {
  ((try jars.get(mix.first)) + (try jars.get(mix.second))).clamp(-1, 1)
}

pub type Outcome<T, E> = replied(T) | refused(E)

pub fn outcome<T, E>(call: fn() -> T fails E) -> Outcome<T, E> {
  :replied(call() catch failure { return :refused(failure) })
}
