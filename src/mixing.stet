// Inviting someone to mix, and answering. In a round that makes a test, and at the pairing off it
// makes a final pair.
import calls
import ./game { Game, Invitation, Mix }

// A player has one invitation out at a time, so this replaces any other. Two who have invited each
// other have both consented, and mix at once.
pub fn invite(edit game: Game, from: Str, to: Str) {
  check_can_mix(game, from, to)
  if game.is_inviting(to, from) { return mix(edit game, to, from) }
  withdraw(edit game, from)
  game.invitations.push(Invitation { stage: game.stage, from, to })
}

pub fn accept(edit game: Game, guest: Str, from: Str) {
  check_can_mix(game, guest, from)
  if not game.is_inviting(from, guest) {
    fail calls.invalid("{game.name_of(from)} isn't inviting you any more.")
  }

  mix(edit game, from, guest)
}

// The invitation is kept, so that whoever sent it sees the answer.
pub fn decline(edit game: Game, guest: Str, from: Str) {
  if not game.is_inviting(from, guest) { return }
  withdraw(edit game, from)
  game.invitations.push(Invitation { stage: game.stage, from, to: guest, is_declined: true })
}

pub fn withdraw(edit game: Game, from: Str) { game.invitations.retain(it => it.from != from) }

fn check_can_mix(game: Game, player: Str, other: Str) {
  if not game.stage.is_in_play() {
    fail calls.invalid("This game isn't being played right now.")
  }

  if player == other { fail calls.invalid("You can't mix with yourself.") }
  if not game.players.has(other) { fail calls.invalid("That player isn't in this game.") }

  already = if game.stage is :pairing { "already paired off" } else { "already tested this round" }
  if not game.is_free(player) { fail calls.invalid("You've {already}.") }
  if not game.is_free(other) { fail calls.invalid("{game.name_of(other)} has {already}.") }
}

fn mix(edit game: Game, first: Str, second: Str) {
  made = Mix { stage: game.stage, first, second }
  game.invitations.retain(it => not made.has(it.from) and not made.has(it.to))
  game.ready.retain(id => not made.has(id))  // They need time to see the color.
  game.mixes.push(made)
}
