// Tips: a color for one of a player's own tests, told in private. Nothing here is given the jars,
// so nothing about a tip can show whether it's true.
import calls
import server/backend { Now, User }
import ../share/chemistry { Color }
import ../share/stage { Round }
import ./access { OpenPair }
import ./fair_conversation
import ./game { PlayerId }
import ./state { State }

pub data KnownTip { from: PlayerId, to: PlayerId, round: Round, color: Color }

// The tips that the user sent or got, or at the reveal, everyone's.
export query known(user: User, db: State, code: Text) -> List<KnownTip> {
  access.open_pairs(db, user, code).flat_map(pair => told(db, pair))
}

// This is only public for the proofs in privacy.stet.
pub fn told(db: State, pair: OpenPair) -> List<KnownTip> {
  access.tips_told(db, pair)
    .map(((round, color)) => KnownTip { from: pair.from, to: pair.to, round, color })
}

export mutation give(
  user: User,
  edit db: State,
  now: Now,
  code: Text,
  player_id: Text,
  round: Round,
  color: Color,
) {
  // Whether it's accepted doesn't depend on the color, and that's saved just as it was given.
  claim succeeds
    == (access.may_confide(old db, user, code, player_id)
      and could_tip(old db, user, code, player_id, round))
  claim access.saved_only_between(old db, db, user, code, player_id)
  claim if succeeds {
    access.conversation(db, user, code, player_id) returns saved
      and saved.tips.last() is some(last)
      and last.from == user.id
      and last.round == round
      and last.color == color
  }

  var between = access.conversation(db, user, code, player_id)
  game = access.game_to_play(db, user, code)
  game.check_in_play()
  made = game.mixes.first_where(it => it.stage == :round(round) and it.has(user.id))
    else fail calls.invalid("You didn't test in round {round}.")
  name = game.name_of(player_id)
  if made.has(player_id) {
    fail calls.invalid("{name} made that test with you, and saw its color.")
  }

  if between.tips.first_where(it => it.from == user.id and it.round == round) is some(given) {
    fail calls.invalid("You've already told {name} that it was {given.color.name}.")
  }

  spec earlier = between
  between.add_tip(user.id, round, color)
  between.heard[user.id] = now
  prove fair_conversation.reading_is_own(earlier, between, user.id)
  access.save_conversation(edit db, user, code, player_id, between)
}

// The game isn't over, they tested with someone else in that round, and they haven't told this
// listener about it.
spec fn could_tip(db: State, user: User, code: Str, listener: Str, round: Round) -> Bool {
  db.games.row(code) is some(game)
    and game.stage is not :over
    and any mix in game.mixes {
      mix.stage == :round(round)
        and (mix.first == user.id or mix.second == user.id)
        and mix.first != listener
        and mix.second != listener
    }
    and access.conversation(db, user, code, listener) returns earlier
    and every tip in earlier.tips { tip.from != user.id or tip.round != round }
}
