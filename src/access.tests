import server/access_test { Customer }
import server/scenarios
import ./account { joined }
import ./main { play }
import ./party { sit_down }
import ./lobby
import ./moves

// This fails if a user can see or change what's another's. It finds each export by itself.
test "each route keeps users apart" with scenarios {
  set_time_limit(5m)
  access_test.run(play, set_up_users, [
    :shared("/_calls/account/join"),
    // A code is an invitation, so these two work for whoever has it.
    :shared("/_calls/board/visit"),
    :shared("/_calls/lobby/sit_down"),
  ])
}

// This is called for each of two hosts, on one server. Each has a game that's under way.
fn set_up_users(name: Str) -> Customer {
  (user, signed_out) = (joined(name), joined("old-{name}"))
  expect signed_out.post("/_calls/sign_out", "").status() == 204

  code = user.send(Server.lobby.host())
  host = sit_down(user, code)
  friends = ["b", "c", "d"].map(letter => sit_down(joined("{letter}-{name}"), code))
  host.deal()
  host.invite(friends[0])
  user.send(Server.moves.withdraw(code, :round(1)))
  friends[0].invite(host)
  user.send(Server.moves.decline(code, :round(1), friends[0].id))
  friends[1].mix_with(host)
  _ = user.send(Server.lobby.host())
  Customer { people: [user], refused: [(signed_out, "/_calls/account/my_name")] }
}
