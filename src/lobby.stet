// Hosting a game.
import server/backend { User }
import ./account
import ./codes
import ./game { Game, Player }
import ./state { State }

// Opens a game with the host in its first seat, and returns its code.
export mutation host(user: User, edit db: State) -> Text {
  name = account.name_of(db, user)
  var game = Game { host_id: user.id, host_name: name }
  game.players[user.id] = Player { name }

  var code = codes.random()
  while db.games.has(code) { code = codes.random() }
  db.games.insert(code, game)
  code
}
