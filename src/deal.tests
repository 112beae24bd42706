import server/scenarios
import ./main { play }
import ./party { four_with, gather, joined, sit_down }
import ./lobby

with scenarios

test "only the host deals, only once, and only to four or more" {
  play(() => {
    [ann, bo, _] = gather(["Ann", "Bo", "Cy"])
    expect ann.deal() fails e and e.message == "It takes 4 to 12 players."
    _ = sit_down(joined("Di"), ann.code)
    expect bo.deal() fails e and e.message == "Only the host can do that."
    ann.deal()
    expect bo.board().stage == :round(1)
    expect ann.deal() fails e and e.message == "The jars have already been dealt."
  })
}

test "the host is asked again if someone sat down just before the deal" {
  play(() => {
    ann = copy gather(["Ann", "Bo", "Cy", "Di"])[0]
    seen = Seen.of(ann.board().seats.map(seat => seat.id))
    _ = sit_down(joined("Ed"), ann.code)
    expect ann.client.send(Server.deal.start(ann.code, seen)) fails e
      and e.message.contains("Someone has just come or gone.")
    expect ann.board().stage == :lobby
  })
}

test "nobody comes or goes once the jars are dealt" {
  play(() => {
    (ann, bo, _, _) = four_with([-3, 3, -1, 2])
    expect joined("Ed").send(Server.lobby.sit_down(ann.code)) fails e
      and e.message == "The jars have already been dealt."
    expect bo.stand_up() fails e and e.kind is :invalid
    expect ann.remove(bo) fails e and e.kind is :invalid
    expect ann.board().seats.size == 4
  })
}
