import ./game { Mix }
import ./samples { sample_game }

type SeatNumber = Int where 0 <= it <= 11

test "everyone ends up in one pair, but for an odd one out" (
  last_seat: SeatNumber,
  choices: List<(SeatNumber, SeatNumber)>,
) {
  ids = List.filled_by(last_seat + 1, seat => "{seat}")
  var played = sample_game(:pairing, ids.map(id => id[..]))
  for (a, b) in choices {
    if a == b or max(a, b) > last_seat { continue }
    if played.is_free("{a}") and played.is_free("{b}") {
      played.mixes.push(Mix { stage: :pairing, first: "{a}", second: "{b}" })
    }
  }

  pairs = couples(played)
  paired = pairs.flat_map(it => [copy it.first, copy it.second])
  expect pairs.size == played.players.size / 2 and Set.of(paired).size == paired.size
  for mix in played.mixes {
    expect pairs.has(Couple { first: mix.first, second: mix.second, is_chosen: true })
  }
}

test "after a tie, the next place is skipped" {
  totals: List<Total> = [3, -1, 1, -10]
  expect totals.map(total => place(total, totals)) == [3, 1, 1, 4]
}
