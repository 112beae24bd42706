// Filling the jars. It's a port so that a scene can stack the deal.
import ../share/chemistry { Strength, strongest }

pub port Dealer {
  fill(count: Int) -> List<Strength>
    require count >= 2
}

pub data AtRandom {}

pub AtRandom is Dealer {
  fn fill(self, count: Int) -> List<Strength> { random_strengths(count) }
}

// A table of nothing but acids would be no fun, so such a deal is thrown back.
fn random_strengths(count: Int) -> List<Strength> {
  require count >= 2
  claim result.size == count
  claim result.any(strength => strength < 0) and result.any(strength => strength > 0)

  loop {
    strengths = List.filled_by(count, _ => random_strength())
    if strengths.any(strength => strength < 0) and strengths.any(strength => strength > 0) {
      return strengths
    }
  }
}

fn random_strength() -> Strength { Random.below(2 * strongest + 1) - strongest }

test "every strength turns up in every seat, about as often as the others" {
  deals = List.filled_by(2_200, _ => random_strengths(6))
  for seat in 0..6 {
    for strength in -5..=5 {
      expect 120 < deals.count(deal => deal[seat] == strength) < 280
    }
  }
}
