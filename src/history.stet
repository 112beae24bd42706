// The games that someone is in, and how their last ones ended.
import server/backend { User }
import ../share/chemistry { Total }
import ../share/stage { Stage }
import ./access
import ./game { Game }
import ./results
import ./state { State }

pub data OpenGame { key code: Text, host_name: Text, stage: Stage, player_count: Int }

pub type Outcome = paired(place: Int, partner: Text, total: Total) | odd_one_out | only_hosted

pub data PastGame { key code: Text, host_name: Text, ended: Moment, outcome: Outcome }

// Each list has the newest first.
pub data History { open: List<OpenGame>, past: List<PastGame> }

const past_games_shown = 20

export query mine(user: User, db: State) -> History {
  open = access.open_games(db, user).map(((code, game)) => OpenGame {
    code,
    host_name: game.host_name,
    stage: game.stage,
    player_count: game.players.size,
  })

  past = access.past_games(db, user, past_games_shown).map(((code, game)) => PastGame {
    code,
    host_name: game.host_name,
    ended: game.stage_began,
    outcome: outcome(db, user, code, game),
  })

  History { open, past }
}

fn outcome(db: State, user: User, code: Str, game: Game) -> Outcome {
  if not game.players.has(user.id) { return :only_hosted }
  jars = access.own_sight(db, user, code).jars else panic("a past game's jars are open")
  for pair in results.of(game, jars, user.id).standings {
    if pair.first.is_me { return :paired(pair.place, pair.second.name, pair.total) }
    if pair.second.is_me { return :paired(pair.place, pair.first.name, pair.total) }
  }

  :odd_one_out
}
