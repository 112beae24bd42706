import server/access_test { Customer }
import server/scenarios
import ./account { joined }
import ./main { play }
import ./party { Friend, sit_down }
import ./lobby
import ./moves
import ./talk

// This fails if a user can see or change what's another's. It finds each export by itself.
test "each route keeps users apart" with scenarios {
  set_time_limit(5m)
  access_test.run(play, set_up_users, [
    :shared("/_calls/account/join"),
    // A code is an invitation, so these two work for whoever has it.
    :shared("/_calls/board/visit"),
    :shared("/_calls/lobby/sit_down"),
  ])
}

// This is called for each of two hosts, on one server. Each plays a game, and opens another.
fn set_up_users(name: Str) -> Customer {
  (user, signed_out) = (joined(name), joined("old-{name}"))
  expect signed_out.post("/_calls/sign_out", "").status() == 204

  code = user.send(Server.lobby.host())
  host = sit_down(user, code)
  friends = ["b", "c", "d"].map(letter => sit_down(joined("{letter}-{name}"), code))
  user.send(Server.talk.say(code, "Hello from {name}"))
  host.deal()
  take_turn(host, friends[0])
  host.report(1, :pink)
  host.move_on_to(:pairing)
  take_turn(host, friends[1])
  host.move_on()
  _ = user.send(Server.lobby.rematch(code))
  Customer { people: [user], refused: [(signed_out, "/_calls/account/my_name")] }
}

// Makes every kind of move once, which shows the test what a request that works looks like.
fn take_turn(host: Friend, friend: Friend) {
  stage = host.board().stage
  host.set_ready(true)
  host.set_ready(false)
  host.invite(friend)
  host.client.send(Server.moves.withdraw(host.code, stage))
  friend.invite(host)
  host.client.send(Server.moves.decline(host.code, stage, friend.id))
  friend.mix_with(host)
}
