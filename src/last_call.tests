// Scenes in which a host who plays wants to end the pairing off.
import server/scenarios
import ./dealer { Dealer }
import ./main { play }
import ./party { Friend, gather }

with scenarios

// The pairing off has just begun. Ann, who hosts, has paired with Bo at +1. Cy has invited Ed, and
// they would total 0.
fn six_pairing_off() -> (Friend, Friend, Friend, Friend, Friend, Friend) {
  [ann, bo, cy, di, ed, flo] = gather(["Ann", "Bo", "Cy", "Di", "Ed", "Flo"]) else panic("six")
  Dealer.fill.answer_next([-3, 4, -2, -4, 2, 5])
  ann.deal()
  ann.move_on_to(:pairing)
  ann.mix_with(bo)
  cy.invite(ed)
  (ann, bo, cy, di, ed, flo)
}

test "a host who plays can't end the pairing off without warning" {
  play(() => {
    (ann, _, _, _, _, _) = six_pairing_off()
    expect ann.move_on() fails e and e.kind is :forbidden
    expect ann.board().stage == :pairing
  })
}
