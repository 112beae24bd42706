// Inviting someone to mix, answering, and reporting the color. In a round, mixing makes a test, and
// at the pairing off it makes a final pair.
import calls
import ../share/chemistry { Color }
import ../share/stage { Round }
import ./game { Game, Invitation, Mix, Report }

// A player has one invitation out at a time, so this replaces any other. Two who have invited each
// other have both consented, and mix at once.
pub fn invite(edit game: Game, from: Str, to: Str, now: Moment) {
  claim succeeds == could_mix(old game, from, to)
  claim never panics

  check_can_mix(game, from, to)
  if game.is_inviting(to, from) { return mix(edit game, to, from, now) }
  withdraw(edit game, from, now)
  game.invitations.push(Invitation { stage: game.stage, from, to })
  game.hear_in_private(from, to, now)
}

pub fn accept(edit game: Game, guest: Str, from: Str, now: Moment) {
  spec is_invited =
    (old game).invitations.has(Invitation { stage: (old game).stage, from, to: guest })
  claim succeeds == (is_invited and could_mix(old game, guest, from))
  claim if succeeds {
    game.mixes.last() == Mix { stage: game.stage, first: from, second: guest }
  }

  claim never panics

  check_can_mix(game, guest, from)
  if not game.is_inviting(from, guest) {
    fail calls.invalid("{game.name_of(from)} isn't inviting you any more.")
  }

  mix(edit game, from, guest, now)
}

// The invitation is kept, so that whoever sent it sees the answer.
pub fn decline(edit game: Game, guest: Str, from: Str, now: Moment) {
  if not game.is_inviting(from, guest) { return }
  open = Invitation { stage: game.stage, from, to: guest }
  game.invitations.retain(it => it != open)
  game.invitations.push(Invitation { ..open, is_declined: true })
  game.hear_in_private(guest, from, now)
}

// A guest who has already said no doesn't see the invitation go, and so hears nothing.
pub fn withdraw(edit game: Game, from: Str, now: Moment) {
  guest = game.invitations.first_where(it => it.from == from and not it.is_declined)?.to
  if guest is some(to) { game.hear_in_private(from, to, now) }
  game.invitations.retain(it => it.from != from)
}

// This isn't given the jars, so nothing about it can show whether the report is true.
pub fn report(edit game: Game, by: Str, round: Round, color: Color) {
  claim succeeds == could_report(old game, by, round)
  claim never panics

  game.check_in_play()
  if not game.mixes.any(it => it.stage == :round(round) and it.has(by)) {
    fail calls.invalid("You didn't test in round {round}.")
  }

  if game.reported_color(round, by) is some(said) {
    fail calls.invalid("You've already told the table that it was {said.name}.")
  }

  game.reports.push(Report { round, by, color })
}

// When a move works, for the claims here and in moves.stet.
pub spec fn could_mix(game: Game, player: Str, other: Str) -> Bool {
  game.stage is :round(_) | :pairing
    and player != other
    and game.players.has(other)
    and every made in game.mixes {
      made.stage != game.stage
        or every id in [player, other] { made.first != id and made.second != id }
    }
}

pub spec fn could_report(game: Game, player: Str, round: Round) -> Bool {
  game.stage is :round(_) | :pairing
    and any made in game.mixes {
      made.stage == :round(round) and (made.first == player or made.second == player)
    }
    and every said in game.reports { said.round != round or said.by != player }
}

fn check_can_mix(game: Game, player: Str, other: Str) {
  game.check_in_play()
  if player == other { fail calls.invalid("You can't mix with yourself.") }
  if not game.players.has(other) { fail calls.invalid("That player isn't in this game.") }

  already = if game.stage is :pairing { "already paired off" } else { "already tested this round" }
  if not game.is_free(player) { fail calls.invalid("You've {already}.") }
  if not game.is_free(other) { fail calls.invalid("{game.name_of(other)} has {already}.") }
}

fn mix(edit game: Game, first: Str, second: Str, now: Moment) {
  made = Mix { stage: game.stage, first, second }
  game.invitations.retain(it => not made.has(it.from) and not made.has(it.to))
  game.ready.retain(id => not made.has(id))  // They need time to see the color.
  game.mixes.push(made)
  game.hear_from(first, now)
  game.hear_from(second, now)
}
