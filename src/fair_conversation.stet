// How a conversation may change, as fair_play.stet says of a game. State.rules asks these of every
// change, and they use none of the conversation's own helpers.
import ./conversation { Conversation, ConversationKey }
import ./game { Game }

// The actor is one of the two, and both are people who have seats in a game that has been dealt.
pub fn is_between_players(game: Game, key: ConversationKey, actor: Str) -> Bool {
  (_, first, second) = key
  game.stage is not :lobby
    and first < second
    and (actor == first or actor == second)
    and game.players.get(first)?.is_bot == false
    and game.players.get(second)?.is_bot == false
}

// A new whisper is the actor's own, and goes at the end. All that it may push out is the oldest of
// 50.
pub fn whispers_are_own(was: Conversation, now: Conversation, actor: Str) -> Bool {
  if now.whispers == was.whispers { return true }
  added = now.whispers.last() else return false
  dropped = if was.whispers.size == 50 { 1 } else { 0 }
  added.from == actor
    and added.number == was.last_number + 1
    and now.last_number == added.number
    and now.whispers[..now.whispers.size - 1] == was.whispers[dropped..]
}

// Tips are only ever added, one at a time and until the reveal. A new one is the actor's first to
// this listener about a test that the actor made with someone else.
pub fn tips_are_own(
  game: Game,
  key: ConversationKey,
  was: Conversation,
  now: Conversation,
  actor: Str,
) -> Bool {
  if now.tips == was.tips { return true }
  added = now.tips.last() else return false
  listener = if actor == key.1 { key.2 } else { key.1 }
  game.stage is not :over
    and now.tips[..now.tips.size - 1] == was.tips
    and added.from == actor
    and added.number == was.last_number + 1
    and now.last_number == added.number
    and not was.tips.any(it => it.from == actor and it.round == added.round)
    and game.mixes.any(
      mix => mix.stage == :round(added.round)
        and (mix.first == actor or mix.second == actor)
        and mix.first != listener
        and mix.second != listener
    )
}

// Only the actor's own mark moves, and only forward, over what has been said.
pub fn reading_is_own(was: Conversation, now: Conversation, actor: Str) -> Bool {
  was.read_through.all((id, mark) => now.read_through.get(id) is some(next) and next >= mark)
    and now.read_through.all(
      (id, mark) => was.read_through.get(id) == mark or (id == actor and mark <= was.last_number)
    )
}
