// What everyone is shown once a game is over.
import ../share/chemistry { Strength, Total }
import ../share/name { Name }
import ./game { Game, PlayerId }
import ./scoring { Couple }
import ./state { Jars }

pub data OpenJar { key id: PlayerId, name: Name, is_me: Bool, strength: Strength }

// `is_chosen` is false for two who were left over.
pub data Standing { place: Int, first: OpenJar, second: OpenJar, total: Total, is_chosen: Bool }

// `standings` has the winners first, and `jars` is in the order of the seats.
pub data Results { standings: List<Standing>, jars: List<OpenJar>, odd_one_out: OpenJar? }

pub fn of(game: Game, jars: Jars, me: Str) -> Results {
  claim lists_final_pairs(game, result)
  claim shows_true_jars(game, jars, me, result)
  claim closest_pair_wins(result.standings)

  couples = scoring.couples(game)
  opened = game.players.keys().map(id => open_jar(game, jars, id, me))
  odd_one_out =
    opened.first_where(jar => not couples.any(it => it.first == jar.id or it.second == jar.id))
  ranking = standings(game, jars, couples, me)
  proof scoring.order_is_ignored(game, ranking.map(couple_in), couples)
  Results { standings: ranking, jars: opened, odd_one_out }
}

fn standings(game: Game, jars: Jars, couples: [Couple], me: Str) -> List<Standing> {
  claim is_permutation(result.map(couple_in), couples)
  claim every pair in result {
    is_true_jar(game, jars, me, pair.first) and is_true_jar(game, jars, me, pair.second)
  }

  claim closest_pair_wins(result)

  totals = couples.map(couple => total_of(jars, couple))
  unsorted = couples.map(couple => Standing {
    place: scoring.place(total_of(jars, couple), totals),
    first: open_jar(game, jars, couple.first, me),
    second: open_jar(game, jars, couple.second, me),
    total: total_of(jars, couple),
    is_chosen: couple.is_chosen,
  })

  prove every i in 0..totals.size { unsorted[i].total == totals[i] }
  prove every pair in unsorted {
    (pair.place == 1) == every other in unsorted { pair.total.abs() <= other.total.abs() }
  }

  prove unsorted.map(couple_in) == couples
  spec before_sorting = unsorted
  ranked = unsorted.sorted_by(standing => standing.place)
  proof permutation_map(ranked, before_sorting, couple_in)
  ranked
}

fn total_of(jars: Jars, couple: Couple) -> Total {
  strength_of(jars, couple.first) + strength_of(jars, couple.second)
}

fn strength_of(jars: Jars, id: Str) -> Strength {
  jars.get(id) else panic("every player has a jar")
}

fn open_jar(game: Game, jars: Jars, id: Str, me: Str) -> OpenJar {
  OpenJar { id, name: game.name_of(id), is_me: id == me, strength: strength_of(jars, id) }
}

// ## What a reveal has to say

// It lists each final pair once, and no others. Whoever is in none of them is the odd one out.
pub spec fn lists_final_pairs(game: Game, shown: Results) -> Bool {
  pairs = shown.standings.map(couple_in)
  is_permutation(pairs, scoring.couples(game))
    and scoring.are_final_pairs(game, pairs)
    and every id, _ in game.players {
      scoring.is_paired(pairs, id) == (shown.odd_one_out?.id != id)
    }
}

spec fn couple_in(pair: Standing) -> Couple {
  Couple { first: pair.first.id, second: pair.second.id, is_chosen: pair.is_chosen }
}

// It opens every player's jar, and wherever a jar is shown, it's as it was dealt.
pub spec fn shows_true_jars(game: Game, jars: Jars, me: Str, shown: Results) -> Bool {
  shown.jars.map(jar => jar.id) == game.players.keys()
    and every jar in shown.jars { is_true_jar(game, jars, me, jar) }
    and every pair in shown.standings {
      is_true_jar(game, jars, me, pair.first) and is_true_jar(game, jars, me, pair.second)
    }
    and if shown.odd_one_out is some(jar) { is_true_jar(game, jars, me, jar) }
}

spec fn is_true_jar(game: Game, jars: Jars, me: Str, jar: OpenJar) -> Bool {
  jars.get(jar.id) == jar.strength
    and jar.is_me == (jar.id == me)
    and if game.players.get(jar.id) is some(player) { jar.name == Name(player.name) }
}

// A pair's total is its two strengths, and it wins just if no other pair is closer to zero.
pub spec fn closest_pair_wins(ranking: [Standing]) -> Bool {
  every pair in ranking {
    pair.total == pair.first.strength + pair.second.strength
      and (pair.place == 1) == every other in ranking { pair.total.abs() <= other.total.abs() }
  }
}
