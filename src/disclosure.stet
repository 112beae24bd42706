// A screen that showed nothing would keep every secret, so this proves what it does show. Nothing
// calls this.
import server/backend { User }
import server/private_rows { Private }
import ../share/chemistry { Color }
import ./board { Board, Test, Tester }
import ./codes
import ./game { Game }
import ./results
import ./sight
import ./state { Jars, State }

// Take any game, with any jars. When a player or the host asks to see it, they're never refused,
// and what they get is true of those jars.
pub fn shows_what_is_due(
  edit db: State,
  user: User,
  typed_code: Text,
  jars: Jars,
) -> ProofOnly<Bool> {
  claim succeeds and result

  code = codes.tidy(typed_code)
  played = db.games.get(code) else return proof_only(true)
  if user.id != played.host_id and not played.players.has(user.id) { return proof_only(true) }

  db.jars.put(code, Private(code, jars))
  :inside(shown) = board.visit(user, db, typed_code) else return proof_only(false)
  prove identical(
    shown,
    board.of(code, played, sight.of(played, jars, user.id), user.id, shown.rematch_code),
  )
  prove board.lists_each_test(played.mixes, shown.tests)

  // Each test's color is right in the sight, and each test that's shown takes its color from there.
  spec colors = sight.of(played, jars, user.id).colors
  prove every i in 0..played.mixes.size {
    mix = played.mixes[i]
    is_due = played.stage is :over or user.id == mix.first or user.id == mix.second
    if mix.stage is :round(_) {
      colors[i] == if is_due { true_color(jars, mix.first, mix.second) } else { none }
    }
  }

  prove every it in shown.tests {
    any i in 0..played.mixes.size {
      played.mixes[i].stage is :round(_)
        and it.first.id == played.mixes[i].first
        and it.second.id == played.mixes[i].second
        and it.color == colors[i]
    }
  }

  prove every shown_test in shown.tests { is_true_test(played, jars, user.id, shown_test) }
  prove reveals_at_the_end(played, jars, user.id, shown)
  proof_only(
    shown.stage == played.stage
      and shown.has_last_call == (played.stage is :pairing and played.last_call is not none)
      and board.lists_each_test(played.mixes, shown.tests)
      and every shown_test in shown.tests { is_true_test(played, jars, user.id, shown_test) }
      and reveals_at_the_end(played, jars, user.id, shown)
  )
}

// Its testers see its color at once, and everyone does at the end. Everyone sees what was reported.
spec fn is_true_test(played: Game, jars: Jars, me: Str, shown: Test) -> Bool {
  is_due = played.stage is :over or me == shown.first.id or me == shown.second.id
  shown.color == (if is_due { true_color(jars, shown.first.id, shown.second.id) } else { none })
    and is_true_report(played, shown, shown.first)
    and is_true_report(played, shown, shown.second)
}

spec fn true_color(jars: Jars, first: Str, second: Str) -> Color? {
  total = (try jars.get(first)) + (try jars.get(second))
  if total < 0 { :pink } else if total == 0 { :purple } else { :green }
}

spec fn is_true_report(played: Game, shown: Test, tester: Tester) -> Bool {
  tester.said
    == played.reports.first_where(it => it.round == shown.round and it.by == tester.id)?.color
}

spec fn reveals_at_the_end(played: Game, jars: Jars, me: Str, shown: Board) -> Bool {
  reveal_shown = shown.results else return played.stage is not :over
  played.stage is :over
    and results.lists_final_pairs(played, reveal_shown)
    and results.shows_true_jars(played, jars, me, reveal_shown)
    and results.closest_pair_wins(reveal_shown.standings)
}

// That claim says nothing of a call that panics. State's rules see to it that each player has a jar
// and that only players mix, and then there's no panic in making the screen.
pub fn screen_is_made(code: Text, played: Game, jars: Jars, me: Text, rematch: Text?) -> Bool {
  claim result
  claim never panics

  has_every_jar = played.players.all((id, _) => jars.has(id))
    and played.mixes.all(mix => played.players.has(mix.first) and played.players.has(mix.second))
  not has_every_jar or board.of(code, played, sight.of(played, jars, me), me, rematch).code == code
}
