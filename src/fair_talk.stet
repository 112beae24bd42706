// How the table talk may change, as fair_play.stet says of a game.
import server/saved_state { Tx }
import ./state { Message, State }

pub fn keep_rules(before: State, after: State, edit tx: Tx) {
  var kept = tx.keeps_rule(
    "people talk only in their own name, and only in their own games",
    after.messages.all_changes(
      before.messages,
      (key, was, now) => words_are_own(after, key.0, was, now, tx.user_id),
    ),
  )
  proved require kept

  kept = tx.keeps_rule(
    "a message goes only with its game, or if 200 are left",
    after.messages.all_changes(
      before.messages,
      (key, _, now) => now is not none or may_drop_message(after, key.0),
    ),
  )
  proved require kept
}

// A message is never edited. A new one is the actor's, under the name on their account.
fn words_are_own(after: State, code: Str, was: Message?, now: Message?, actor: Str) -> Bool {
  said = now else return true
  was is none
    and said.author_id == actor
    and after.names.get(actor) == said.author_name
    and after.games.get(code) is some(game)
    and game.has_member(actor)
}

fn may_drop_message(after: State, code: Str) -> Bool {
  not after.games.has(code) or after.messages.count_under(code) >= 200
}
