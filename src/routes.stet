// The server's routes.
import server/backend
import server/http
import ./account
import ./board
import ./bots
import ./deal
import ./history
import ./lobby
import ./pace
import ./moves
import ./quiet
import ./state { database }
import ./talk
import ./tips
import ./whispers

// The limits keep one account from taking up the whole server, or from trying every game's code.
pub fn config() -> http.Config {
  http.Config { calls_per_tenant: 64, calls_per_tenant_per_second: 20 }
}

// A file's add_routes serves its queries and mutations.
pub fn add(edit router: backend.Router) {
  account.add_routes(edit router)
  board.add_routes(edit router)
  bots.add_routes(edit router)
  deal.add_routes(edit router)
  history.add_routes(edit router)
  lobby.add_routes(edit router)
  pace.add_routes(edit router)
  moves.add_routes(edit router)
  quiet.add_routes(edit router)
  talk.add_routes(edit router)
  tips.add_routes(edit router)
  whispers.add_routes(edit router)
  backend.add_sign_out(edit router, database)
  router.background(bots.keep_playing)
}

// Says who sent each request.
pub fn identify(request: backend.Credentials) -> backend.Identity {
  backend.identify(request, database.members())
}
