// How the jars may change, and that they match their game.
import server/private_rows { Private }
import server/saved_state { Tx }
import ./game { PlayerId }
import ./state { Jars, State }

pub fn keep_rules(before: State, after: State, edit tx: Tx) {
  kept = tx.keeps_rule(
    "a jar never changes once it's dealt",
    after.jars.all_changes(before.jars, (code, was, _) => come_or_go(after, code, was)),
  )
  proved require kept
}

// A game's jars are only ever added, or removed with it.
fn come_or_go(after: State, code: Str, was: Private<Jars>?) -> Bool {
  was is none or not after.games.has(code)
}

// This is State's one invariant.
pub fn fit_their_games(before: State, after: State) -> Bool {
  after.games.all_changes(before.games, (code, _, _) => jars_still_fit(before, after, code))
    and after.jars.all_changes(before.jars, (code, _, _) => jars_still_fit(before, after, code))
}

// A proof starts from any rows at all, so this says that a change breaks nothing that was right. A
// release's test starts from no rows, so there it asks about every game.
fn jars_still_fit(before: State, after: State, code: Str) -> Bool {
  jars_fit(after, code) or not jars_fit(before, code)
}

// Only a game that has been dealt has jars.
fn jars_fit(db: State, code: Str) -> Bool {
  game = db.games.get(code) else return not db.jars.has(code)
  stored = db.jars.get(code) else return game.stage is :lobby
  game.stage is not :lobby
    and 4 <= game.players.size <= 12
    and holders(stored) == game.players.keys()
}

// Whose jars these are, which is no secret.
fn holders(stored: Private<Jars>) -> List<PlayerId> {
  stored.read(private_rows.read_as(stored.owner))?.keys() else []
}
