// Who ends up with whom, and who wins.
import ../share/chemistry { Total }
import ./game { Game, PlayerId }

pub data Couple { first: PlayerId, second: PlayerId, is_chosen: Bool }

// The pairs who chose each other, and then whoever was left, in the order they sat down.
pub fn couples(game: Game) -> List<Couple> {
  chosen = game.mixes.filter(mix => mix.stage is :pairing)
  singles = game.players.keys().filter(id => not chosen.any(mix => mix.has(id)))

  var all = chosen.map(mix => Couple { first: mix.first, second: mix.second, is_chosen: true })
  for i in 0..singles.size / 2 {
    all.push(Couple { first: singles[2 * i], second: singles[2 * i + 1], is_chosen: false })
  }

  all
}

// The place of a pair with this total, among pairs with these. Equals share a place.
pub fn place(total: Total, totals: [Total]) -> Int {
  claim (result == 1) == every other in totals { total * total <= other * other }

  1 + totals.count(other => other.abs() < total.abs())
}
