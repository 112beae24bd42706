import server/scenarios
import ./dealer { Dealer }
import ./main { play }
import ./party { Friend, four_with, gather }

with scenarios

fn ranking(friend: Friend) -> List<Text> {
  shown = friend.board().results else panic("the game is over")
  shown.standings.map(it => "{it.place}. {it.first.name} and {it.second.name}: {it.total}")
}

test "the pair closest to neutral wins, and not the one with the lowest total" {
  play(() => {
    (ann, bo, cy, di) = four_with([-5, 1, -1, 3])
    ann.move_on_to(:pairing)
    ann.mix_with(bo)
    expect ann.board().results is none
    di.mix_with(cy)
    expect ranking(bo) == ["1. Di and Cy: 2", "2. Ann and Bo: -4"]
  })
}

test "pairs that are equally close share the win, on either side of zero" {
  play(() => {
    (ann, bo, cy, di) = four_with([-5, 4, -1, 2])
    ann.move_on_to(:pairing)
    ann.mix_with(bo)
    cy.mix_with(di)
    expect ranking(cy) == ["1. Ann and Bo: -1", "1. Cy and Di: 1"]
  })
}

test "a host who cuts the pairing short can still lose to those who were left" {
  play(() => {
    friends = gather(["Ann", "Bo", "Cy", "Di", "Ed"])
    Dealer.fill.answer_next([5, -2, 1, 2, 0])
    friends[0].deal()
    friends[1].mix_with(friends[4])  // A test doesn't make a pair.
    friends[0].move_on_to(:pairing)
    friends[0].mix_with(friends[2])
    friends[0].move_on()
    expect ranking(friends[4]) == ["1. Bo and Di: 0", "2. Ann and Cy: 6"]
    expect friends[4].board().results?.odd_one_out?.name == "Ed"
  })
}

test "every test's true color is shown at the end" {
  play(() => {
    (ann, bo, cy, _) = four_with([-3, 3, -1, 2])
    ann.mix_with(bo)
    ann.move_on_to(:over)
    expect cy.board().tests[0].color == some(:purple)
  })
}
