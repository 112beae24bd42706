// How a conversation may change, as fair_play.stet says of a game. These use none of the
// conversation's own helpers.
import server/private_rows { Private }
import server/saved_state { Tx }
import ./conversation { Conversation, ConversationKey }
import ./game { Game }
import ./state { State }

pub fn keep_rules(before: State, after: State, edit tx: Tx) {
  actor = tx.user_id

  var kept = tx.keeps_rule(
    "only its two players change a conversation, and it stays as long as its game",
    after.conversations.all_changes(
      before.conversations,
      (key, _, now) => is_between_players(after.games.get(key.0), key, now is not none, actor),
    ),
  )
  proved require kept

  kept = tx.keeps_rule(
    "a game's conversations go with it",
    after.games.all_changes(before.games, (code, _, now) => leaves_none_behind(after, code, now)),
  )
  proved require kept

  kept = tx.keeps_rule(
    "people whisper only in their own name, and only the oldest of 50 whispers is dropped",
    all_said(before, after, (_, was, now) => whispers_are_own(was, now, actor)),
  )
  proved require kept

  kept = tx.keeps_rule(
    "a player tips only their own tests, once to each listener, and for good",
    all_said(before, after, (key, was, now) => {
      after.games.get(key.0) is some(game) and tips_are_own(game, key, was, now, actor)
    }),
  )
  proved require kept

  kept = tx.keeps_rule(
    "only a player says what they've read",
    all_said(before, after, (_, was, now) => reading_is_own(was, now, actor)),
  )
  proved require kept
}

// A conversation stays for as long as its game does. The actor is one of its two, and both are
// people who have seats in a game that has been dealt.
fn is_between_players(found: Game?, key: ConversationKey, is_there: Bool, actor: Str) -> Bool {
  game = found else return not is_there
  (_, first, second) = key
  is_there
    and game.stage is not :lobby
    and first < second
    and (actor == first or actor == second)
    and game.players.get(first)?.is_bot == false
    and game.players.get(second)?.is_bot == false
}

// Or they'd turn up in the next game to be given that code.
fn leaves_none_behind(after: State, code: Str, now: Game?) -> Bool {
  now is not none or after.conversations.count_under(code) == 0
}

// A new whisper is the actor's own, and goes at the end. All that it may push out is the oldest of
// 50.
fn whispers_are_own(was: Conversation, now: Conversation, actor: Str) -> Bool {
  if now.whispers == was.whispers { return true }
  added = now.whispers.last() else return false
  dropped = if was.whispers.size == 50 { 1 } else { 0 }
  added.from == actor
    and added.number == was.last_number + 1
    and now.last_number == added.number
    and now.whispers[..now.whispers.size - 1] == was.whispers[dropped..]
}

// Tips are only ever added, one at a time and until the reveal. A new one is the actor's first to
// this listener about a test that the actor made with someone else.
fn tips_are_own(
  game: Game,
  key: ConversationKey,
  was: Conversation,
  now: Conversation,
  actor: Str,
) -> Bool {
  if now.tips == was.tips { return true }
  added = now.tips.last() else return false
  listener = if actor == key.1 { key.2 } else { key.1 }
  game.stage is not :over
    and now.tips[..now.tips.size - 1] == was.tips
    and added.from == actor
    and added.number == was.last_number + 1
    and now.last_number == added.number
    and not was.tips.any(it => it.from == actor and it.round == added.round)
    and game.mixes.any(
      mix => mix.stage == :round(added.round)
        and (mix.first == actor or mix.second == actor)
        and mix.first != listener
        and mix.second != listener
    )
}

// Only the actor's own mark moves, and only forward, over what has been said.
pub fn reading_is_own(was: Conversation, now: Conversation, actor: Str) -> Bool {
  was.read_through.all((id, mark) => now.read_through.get(id) is some(next) and next >= mark)
    and now.read_through.all(
      (id, mark) => was.read_through.get(id) == mark or (id == actor and mark <= was.last_number)
    )
}

// Whether `rule` is true of each conversation that a change began or edited. One that it began was
// empty.
fn all_said(
  before: State,
  after: State,
  rule: fn(ConversationKey, Conversation, Conversation) -> Bool,
) -> Bool {
  after.conversations.all_changes(
    before.conversations,
    (key, was, now) => now is none or rule(key, contents(was), contents(now)),
  )
}

fn contents(row: Private<Conversation>?) -> Conversation {
  stored = row else return Conversation {}
  stored.read(private_rows.read_as(stored.owner)) else panic("that's its owner")
}
