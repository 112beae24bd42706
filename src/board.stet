// What one person is shown of a game.
import server/backend { User }
import ../share/stage { Stage }
import ./access
import ./codes
import ./game { Game, PlayerId }
import ./state { State }

pub data Seat { key id: PlayerId, name: Text, is_me: Bool, is_host: Bool }

pub data Board {
  code: Text,
  host_name: Text,
  is_host: Bool,
  is_playing: Bool,
  stage: Stage,
  seats: List<Seat>,
}

// All that's shown to someone who has the code but isn't in the game.
pub data Doorstep { code: Text, host_name: Text, player_count: Int, why_closed: Text? }

pub type Visit = outside(Doorstep) | inside(Board)

export query visit(user: User, db: State, typed_code: Text) -> Visit {
  code = codes.tidy(typed_code)
  game = access.game_by_code(db, code)
  if not game.has_member(user.id) { return :outside(doorstep(code, game)) }
  :inside(board(code, game, user.id))
}

fn doorstep(code: Str, game: Game) -> Doorstep {
  Doorstep {
    code,
    host_name: game.host_name,
    player_count: game.players.size,
    why_closed: game.why_closed(),
  }
}

fn board(code: Str, game: Game, me: Str) -> Board {
  Board {
    code,
    host_name: game.host_name,
    is_host: me == game.host_id,
    is_playing: game.players.has(me),
    stage: game.stage,
    seats: game.players.map((id, player) => Seat {
      id,
      name: player.name,
      is_me: id == me,
      is_host: id == game.host_id,
    }),
  }
}
