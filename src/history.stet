// The games that someone is in, and how their last ones ended.
import server/backend { User }
import ../share/chemistry { Total }
import ../share/name { Name }
import ../share/stage { Stage }
import ./access
import ./game { Game }
import ./results
import ./sight { Sight }
import ./state { State }

pub data OpenGame { key code: Text, host_name: Name, stage: Stage, player_count: Int }

pub type Outcome = paired(place: Int, partner: Name, total: Total) | odd_one_out | only_hosted

pub data PastGame { key code: Text, host_name: Name, ended: Moment, outcome: Outcome }

// Each list has the newest first.
pub data History { open: List<OpenGame>, past: List<PastGame> }

pub const past_games_shown = 20

export query mine(user: User, db: State) -> History {
  finished = access.past_games(db, user, past_games_shown)
  sights = finished.map(((code, _)) => access.own_sight(db, user, code))
  of(access.open_games(db, user), finished, sights, user.id)
}

// `sights` has one for each finished game.
fn of(unfinished: [(Text, Game)], finished: [(Text, Game)], sights: [Sight], me: Str) -> History {
  open = unfinished.map(((code, game)) => OpenGame {
    code,
    host_name: Name(game.host_name),
    stage: game.stage,
    player_count: game.players.size,
  })

  var past = List<PastGame>()
  for i, (code, game) in finished {
    past.push(PastGame {
      code,
      host_name: Name(game.host_name),
      ended: game.stage_began,
      outcome: outcome(game, sights[i], me),
    })
  }

  History { open, past }
}

fn outcome(game: Game, seen: Sight, me: Str) -> Outcome {
  if not game.players.has(me) { return :only_hosted }
  jars = seen.jars else panic("a past game's jars are open")
  for pair in results.of(game, jars, me).standings {
    if pair.first.is_me { return :paired(pair.place, pair.second.name, pair.total) }
    if pair.second.is_me { return :paired(pair.place, pair.first.name, pair.total) }
  }

  :odd_one_out
}
