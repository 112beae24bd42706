// Who ends up with whom, and who wins.
import ../share/chemistry { Total }
import ./game { Game, PlayerId }

pub data Couple { first: PlayerId, second: PlayerId, is_chosen: Bool }

// The pairs who chose each other, and then whoever was left, in the order they sat down.
pub fn couples(game: Game) -> List<Couple> {
  claim keeps_choices(game, result)
  claim invents_no_choice(game, result)
  claim has_nobody_twice(result)
  claim leaves_out_at_most_one(game, result)

  // Those who are left are paired two by two.
  spec left = game.players.keys().filter(id => is_left_over(game, id))
  claim every i in 0..left.size / 2 {
    result.has(Couple { first: left[2 * i], second: left[2 * i + 1], is_chosen: false })
  }

  chosen = game.mixes.filter(mix => mix.stage is :pairing)
  singles = game.players.keys().filter(id => not chosen.any(mix => mix.has(id)))
  proof filter_same(
    game.players.keys(),
    id => not chosen.any(mix => mix.has(id)),
    id => is_left_over(game, id),
  )

  var all = chosen.map(mix => Couple { first: mix.first, second: mix.second, is_chosen: true })
  prove has_nobody_twice(all)
  for i in 0..singles.size / 2 {
    invariant has_nobody_twice(all)
    invariant every later in 2 * i..singles.size { not is_paired(all, singles[later]) }
    invariant every earlier in 0..2 * i { is_paired(all, singles[earlier]) }

    all.push(Couple { first: singles[2 * i], second: singles[2 * i + 1], is_chosen: false })
  }

  prove every id, _ in game.players { is_paired(all, id) or singles.last() == id }
  all
}

// The place of a pair with this total, among pairs with these. Equals share a place.
pub fn place(total: Total, totals: [Total]) -> Int {
  claim (result == 1) == every other in totals { total * total <= other * other }

  1 + totals.count(other => other.abs() < total.abs())
}

// ## What the final pairs have to be

pub spec fn are_final_pairs(game: Game, pairs: [Couple]) -> Bool {
  keeps_choices(game, pairs)
    and invents_no_choice(game, pairs)
    and has_nobody_twice(pairs)
    and leaves_out_at_most_one(game, pairs)
}

// Two who chose each other are a pair.
spec fn keeps_choices(game: Game, pairs: [Couple]) -> Bool {
  every mix in game.mixes {
    if mix.stage is :pairing {
      pairs.has(Couple { first: mix.first, second: mix.second, is_chosen: true })
    }
  }
}

// Any other pair is two players who chose nobody, and says so.
spec fn invents_no_choice(game: Game, pairs: [Couple]) -> Bool {
  every pair in pairs {
    if pair.is_chosen {
      any mix in game.mixes {
        mix.stage is :pairing and mix.first == pair.first and mix.second == pair.second
      }
    } else {
      is_left_over(game, pair.first) and is_left_over(game, pair.second)
    }
  }
}

spec fn has_nobody_twice(pairs: [Couple]) -> Bool {
  every i in 0..pairs.size {
    pairs[i].first != pairs[i].second and every j in 0..i {
      not is_in(pairs[j], pairs[i].first) and not is_in(pairs[j], pairs[i].second)
    }
  }
}

spec fn leaves_out_at_most_one(game: Game, pairs: [Couple]) -> Bool {
  every a, _ in game.players {
    every b, _ in game.players { a == b or is_paired(pairs, a) or is_paired(pairs, b) }
  }
}

pub spec fn is_paired(pairs: [Couple], id: Str) -> Bool {
  any pair in pairs { is_in(pair, id) }
}

spec fn is_left_over(game: Game, id: Str) -> Bool {
  game.players.has(id) and every mix in game.mixes {
    mix.stage is not :pairing or (mix.first != id and mix.second != id)
  }
}

spec fn is_in(pair: Couple, id: Str) -> Bool { pair.first == id or pair.second == id }

// The reveal sorts the pairs, which changes none of that.
pub proof fn order_is_ignored(game: Game, reordered: [Couple], pairs: [Couple]) {
  require is_permutation(reordered, pairs) and are_final_pairs(game, pairs)
  claim are_final_pairs(game, reordered)
  claim every id: Text { is_paired(reordered, id) == is_paired(pairs, id) }

  proof permutation_has_same_items(reordered, pairs)
  proof permutation_all_pairs(reordered, pairs, are_apart)
}

spec fn are_apart(a: Couple, b: Couple) -> Bool { not is_in(a, b.first) and not is_in(a, b.second) }
