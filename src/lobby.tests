import server/scenarios { anonymous }
import ./account { joined }
import ./main { play }

with scenarios

test "each game gets a code of its own, and a visitor can't host" {
  play(() => {
    ann = joined("Ann")
    (first, second) = (ann.send(Server.lobby.host()), ann.send(Server.lobby.host()))
    expect first.size == 6 and first != second
    expect anonymous().send(Server.lobby.host()) fails e and e.kind is :signed_out
  })
}
