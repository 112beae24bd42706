// The proof that a game's screen gives nothing away. Nothing calls this.
import server/backend { User }
import server/private_rows { Private }
import ./board
import ./game { Game, Mix }
import ./state { Jars, State }

// Take a game that isn't over, and any two ways of filling its jars in which this user's own tests
// come out the same. Whichever game the user asks to see, the reply is the same for both.
pub fn shows_only_own_colors(
  edit db: State,
  user: User,
  asked_code: Text,
  code: Text,
  one: Jars,
  other: Jars,
) -> ProofOnly<Bool> fails nothing {
  claim result

  played = db.games.get(code) else return proof_only(true)
  if played.stage is :over or not looks_alike(played, user.id, one, other) {
    return proof_only(true)
  }

  db.jars.put(code, Private(code, one))
  first_reply = outcome(() => board.visit(user, db, asked_code))
  db.jars.put(code, Private(code, other))
  second_reply = outcome(() => board.visit(user, db, asked_code))
  proof_only(identical(first_reply, second_reply))
}

// This doesn't use sight.stet's helpers, or a slip in one would change the claim with the code.
fn looks_alike(played: Game, viewer: Str, one: Jars, other: Jars) -> Bool {
  played.mixes.all(mix => {
    is_own_test = mix.stage is :round(_) and (mix.first == viewer or mix.second == viewer)
    not is_own_test or sign_of_total(one, mix) == sign_of_total(other, mix)
  })
}

fn sign_of_total(jars: Jars, mix: Mix) -> Int? {
  ((try jars.get(mix.first)) + (try jars.get(mix.second))).clamp(-1, 1)
}

type Outcome<T, E> = replied(T) | refused(E)

fn outcome<T, E>(call: fn() -> T fails E) -> Outcome<T, E> {
  :replied(call() catch failure { return :refused(failure) })
}
