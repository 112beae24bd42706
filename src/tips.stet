// Tips: a color for one of a player's own tests, told in private. Nothing here is given the jars,
// so nothing about a tip can show whether it's true.
import calls
import server/backend { User }
import ../share/chemistry { Color }
import ../share/stage { Round }
import ./access
import ./game { PlayerId }
import ./state { State }

// This leaves out its place in the conversation, which would count the whispers before it.
pub data KnownTip { from: PlayerId, to: PlayerId, round: Round, color: Color }

// The tips that the user sent or got, or at the reveal, everyone's.
export query known(user: User, db: State, code: Text) -> List<KnownTip> {
  access.known_tips(db, user, code)
}

export mutation give(
  user: User,
  edit db: State,
  code: Text,
  player_id: Text,
  round: Round,
  color: Color,
) {
  var between = access.conversation(db, user, code, player_id)
  game = access.game_to_play(db, user, code)
  game.check_in_play()
  made = game.mixes.first_where(it => it.stage == :round(round) and it.has(user.id))
    else fail calls.invalid("You didn't test in round {round}.")
  name = game.name_of(player_id)
  if made.has(player_id) {
    fail calls.invalid("{name} made that test with you, and saw its color.")
  }

  if between.tips.first_where(it => it.from == user.id and it.round == round) is some(given) {
    fail calls.invalid("You've already told {name} that it was {given.color.name}.")
  }

  between.add_tip(user.id, round, color)
  access.save_conversation(edit db, user, code, player_id, between)
}
