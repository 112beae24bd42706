// What everyone is shown once a game is over.
import ../share/chemistry { Strength, Total }
import ./game { Game, PlayerId }
import ./scoring { Couple }
import ./state { Jars }

pub data OpenJar { key id: PlayerId, name: Text, is_me: Bool, strength: Strength }

// `is_chosen` is false for two who were left over.
pub data Standing { place: Int, first: OpenJar, second: OpenJar, total: Total, is_chosen: Bool }

// `standings` has the winners first, and `jars` is in the order of the seats.
pub data Results { standings: List<Standing>, jars: List<OpenJar>, odd_one_out: OpenJar? }

pub fn of(game: Game, jars: Jars, me: Str) -> Results {
  couples = scoring.couples(game)
  opened = game.players.keys().map(id => open_jar(game, jars, id, me))
  odd_one_out =
    opened.first_where(jar => not couples.any(it => it.first == jar.id or it.second == jar.id))
  Results { standings: standings(game, jars, couples, me), jars: opened, odd_one_out }
}

fn standings(game: Game, jars: Jars, couples: [Couple], me: Str) -> List<Standing> {
  // A pair's total is its two strengths, and it wins just if no other pair is closer to zero.
  claim result.size == couples.size
  claim every pair in result {
    jars.get(pair.first.id) == pair.first.strength
      and jars.get(pair.second.id) == pair.second.strength
      and pair.total == pair.first.strength + pair.second.strength
  }

  claim every pair in result {
    (pair.place == 1) == every other in result { pair.total.abs() <= other.total.abs() }
  }

  totals = couples.map(couple => total_of(jars, couple))
  unsorted = couples.map(couple => Standing {
    place: scoring.place(total_of(jars, couple), totals),
    first: open_jar(game, jars, couple.first, me),
    second: open_jar(game, jars, couple.second, me),
    total: total_of(jars, couple),
    is_chosen: couple.is_chosen,
  })

  prove every i in 0..totals.size { unsorted[i].total == totals[i] }
  prove every pair in unsorted {
    (pair.place == 1) == every other in unsorted { pair.total.abs() <= other.total.abs() }
  }

  unsorted.sorted_by(standing => standing.place)
}

fn total_of(jars: Jars, couple: Couple) -> Total {
  strength_of(jars, couple.first) + strength_of(jars, couple.second)
}

fn strength_of(jars: Jars, id: Str) -> Strength {
  jars.get(id) else panic("every player has a jar")
}

fn open_jar(game: Game, jars: Jars, id: Str, me: Str) -> OpenJar {
  OpenJar { id, name: game.name_of(id), is_me: id == me, strength: strength_of(jars, id) }
}
