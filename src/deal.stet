// Dealing the jars, which starts a game.
import calls { Seen }
import server/backend { After, Tx, User }
import server/private_rows { Private }
import ../share/chemistry { Strength }
import ../share/limits { max_players, min_players }
import ./access
import ./dealer { Dealer }
import ./game { Game, Player, PlayerId }
import ./state { Jars, State }

// `players` is the table as the host saw it, so that nobody is dealt in behind their back.
export mutation start(_user: User, code: Text, players: Seen<List<PlayerId>>) -> After<Deal, ()> {
  count = players.value.size
  if not (min_players <= count <= max_players) {
    fail calls.invalid("It takes {min_players} to {max_players} players.")
  }

  After(Deal { code, players, strengths: Dealer.fill(count) })
}

data Deal { code: Text, players: Seen<List<PlayerId>>, strengths: List<Strength> }
  where min_players <= players.value.size <= max_players

Deal is backend.Change {
  fn save(self, user: User, edit db: State, edit tx: Tx) {
    // The host's deal is accepted if the table is as they saw it.
    spec lobby = old db.games.row(@code)
    claim succeeds
      == (lobby is some(was)
        and was.host_id == user.id
        and was.stage is :lobby
        and was.players.keys() == @players.value)

    // The strengths go into the jars, and make no difference to anything else that's saved.
    claim identical(db, State { ..old db, games: db.games, jars: db.jars })
    claim if succeeds { db.games.differs_only_at(old db.games, @code) }
    claim if succeeds and lobby is some(was) {
      db.games.row(@code) is some(saved) and identical(saved, begun(was, tx.now))
    }

    var game = access.hosted_game(db, user, @code)
    game.check_not_dealt()
    @players.check_unchanged(game.players.keys(), message: "Someone has just come or gone.")

    jars = hand_out(game.players, @strengths)
    game.begin_next_stage(tx.now)
    db.jars.insert(@code, Private(@code, jars))
    db.games.put(@code, game)
  }
}

// A claim can't call a method that edits, so it calls this.
fn begun(was: Game, now: Moment) -> Game {
  var game = copy was
  game.begin_next_stage(now)
  game
}

fn hand_out(players: Map<PlayerId, Player>, strengths: [Strength]) -> Jars {
  claim result.keys() == players.keys()
  claim result.values() == strengths[..players.size]

  seats = players.keys()
  var jars = Jars()
  for seat, id in seats {
    invariant jars.keys() == seats[..seat] and jars.values() == strengths[..seat]

    jars[id] = strengths[seat]
  }

  jars
}
