// Helpers for tests that make their own saved rows, and call the code with no server.
import server/private_rows { Private }
import ../share/chemistry { Strength }
import ../share/stage { Stage }
import ./game { Game, Player }
import ./state { Jars, State }

pub const game_code = "BCDFGH"

// A game that reached `stage` at the epoch, with no moves made. The first of them hosts, the bots
// sit down last, and everyone's name is their id.
pub fn sample_game(stage: Stage, people: [Str], bots: [Str] = []) -> Game {
  var players = Map<Text, Player>()
  for id in people { players[id] = Player { name: id } }
  for id in bots { players[id] = Player { name: id, is_bot: true } }
  (host, start) = (people[0], Moment.epoch())
  Game { host_id: host, host_name: host, created: start, players, stage, stage_began: start }
}

// `strengths` is in the order of the seats.
pub fn sample_jars(game: Game, strengths: [Strength]) -> Private<Jars> {
  var jars = Jars()
  for seat, id in game.players.keys() { jars[id] = strengths[seat] }
  Private(game_code, jars)
}

// A State with just this game and its jars, and an account for each of its people.
pub fn sample_state(game: Game, strengths: [Strength]) -> State {
  var db = State {}
  for id in game.members() { db.names.put(id, id) }
  db.games.put(game_code, game)
  db.jars.put(game_code, sample_jars(game, strengths))
  db
}
