// The proofs that a conversation stays between its two players. They cover every export that
// main.stet lets look inside one. Nothing calls these.
import server/backend { User }
import server/private_rows { Private }
import ../share/chemistry { Color }
import ../share/message_text { MessageText }
import ../share/stage { Round }
import ./access { OpenPair }
import ./conversation { Conversation, ConversationKey, Tip }
import ./game { PlayerId }
import ./quiet { Quiet }
import ./secrecy { outcome }
import ./state { Jars, State }
import ./tips
import ./whispers { PrivateLine, Unread }

// A call of one of those exports, apart from `tips.known`, with its time if it takes one, and what
// comes after its game's code.
pub type Call =
  | lines(PlayerId)
  | unread
  | whisper(Moment, PlayerId, MessageText)
  | tip(Moment, PlayerId, Round, Color)
  | mark_read(PlayerId, Int)
  | notes(Moment)

type Reply = lines(List<PrivateLine>) | unread(List<Unread>) | notes(List<Quiet>) | saved

fn reply(saved: State, user: User, code: Text, call: Call) -> Reply {
  var db = copy saved

  // allow(lost-edit): Only a mutation's reply matters here.
  match call {
    :lines(other) => return :lines(whispers.lines(user, db, code, other))
    :unread => return :unread(whispers.unread(user, db, code))
    :whisper(now, other, text) => whispers.send(user, edit db, now, code, other, text)
    :tip(now, other, round, color) => tips.give(user, edit db, now, code, other, round, color)
    :mark_read(other, number) => whispers.mark_read(user, edit db, code, other, number)
    :notes(now) => return :notes(quiet.notes(user, db, now, code))
  }

  :saved
}

// Take a conversation that the user isn't in, whether it has begun or not. Whatever is said in it,
// every reply and refusal that they get stays the same.
pub fn hides_others_conversations(
  db: State,
  user: User,
  code: Text,
  call: Call,
  key: ConversationKey,
  said: Conversation,
) -> ProofOnly<Bool> fails nothing {
  claim result

  if user.id == key.1 or user.id == key.2 { return proof_only(true) }
  changed = with_conversation(db, key, said)
  prove every other: Text {
    identical(
      db.conversations.row(conversation.key_for(code, user.id, other)),
      changed.conversations.row(conversation.key_for(code, user.id, other)),
    )
  }

  prove every other: Text {
    if access.conversation(changed, user, code, other) returns seen {
      identical(access.conversation(db, user, code, other), seen)
    }
  }

  first = outcome(() => reply(db, user, code, call))
  second = outcome(() => reply(changed, user, code, call))
  prove identical(first, second) by { cases call }
  proof_only(identical(first, second))
}

// Until its game is over, that goes for their list of tips too.
pub fn hides_others_tips(
  db: State,
  user: User,
  code: Text,
  key: ConversationKey,
  said: Conversation,
) -> ProofOnly<Bool> fails nothing {
  claim result

  is_over = db.games.get(key.0) is some(played) and played.stage is :over
  if is_over or user.id == key.1 or user.id == key.2 { return proof_only(true) }
  changed = with_conversation(db, key, said)
  if outcome(() => access.open_pairs(db, user, code)) is :replied(pairs) {
    prove every pair in pairs { conversation.key_for(pair.code, pair.from, pair.to) != key }
    proof tips_agree(db, changed, pairs)
  }

  first = outcome(() => tips.known(user, db, code))
  second = outcome(() => tips.known(user, changed, code))
  proof_only(identical(first, second))
}

// Even at the reveal, that list is the same whatever was whispered or read, and however the tips
// are numbered. Whispers with no tips look just like a conversation that hasn't begun.
pub fn tips_show_no_whisper(
  db: State,
  user: User,
  code: Text,
  key: ConversationKey,
  one: Conversation,
  other: Conversation,
) -> ProofOnly<Bool> fails nothing {
  claim result

  if not has_same_tips(one, other) { return proof_only(true) }
  var first_db = with_conversation(db, key, one)

  // allow(lost-edit): This copy is only for comparing.
  if one.tips.is_empty() { first_db.conversations.remove(key) }
  second_db = with_conversation(db, key, other)
  prove every from: Text {
    identical(
      one.tips.filter_map(it => if it.from == from { some((it.round, it.color)) } else { none }),
      other.tips.filter_map(it => if it.from == from { some((it.round, it.color)) } else { none }),
    )
  }

  if outcome(() => access.open_pairs(first_db, user, code)) is :replied(pairs) {
    proof tips_agree(first_db, second_db, pairs)
  }

  first = outcome(() => tips.known(user, first_db, code))
  second = outcome(() => tips.known(user, second_db, code))
  proof_only(identical(first, second))
}

fn has_same_tips(one: Conversation, other: Conversation) -> Bool {
  one.tips.size == other.tips.size and every i in 0..one.tips.size {
    Tip { ..one.tips[i], number: 0 } == Tip { ..other.tips[i], number: 0 }
  }
}

// What someone else has read makes no difference, even in the user's own conversation.
pub fn hides_what_others_have_read(
  db: State,
  user: User,
  code: Text,
  call: Call,
  key: ConversationKey,
  said: Conversation,
  reader: Text,
  mark: Int,
) -> ProofOnly<Bool> fails nothing {
  claim result

  if reader == user.id { return proof_only(true) }
  var marked = copy said
  marked.read_through[reader] = mark
  (first_db, second_db) = (with_conversation(db, key, said), with_conversation(db, key, marked))
  prove said.unread_by(user.id) == marked.unread_by(user.id)
  prove every other: Text {
    if access.conversation(second_db, user, code, other) returns seen {
      access.conversation(first_db, user, code, other).unread_by(user.id) == seen.unread_by(user.id)
    }
  }

  prove every other: Text {
    if access.conversation(second_db, user, code, other) returns seen {
      access.conversation(first_db, user, code, other) returns was
        and identical(was.whispers, seen.whispers)
        and identical(was.tips, seen.tips)
        and was.last_number == seen.last_number
        and identical(was.heard, seen.heard)
    }
  }

  first = outcome(() => reply(first_db, user, code, call))
  second = outcome(() => reply(second_db, user, code, call))
  prove if call is :lines(_) { identical(first, second) }
  prove if call is :whisper(_, _, _) { identical(first, second) }
  prove if call is :tip(_, _, _, _) { identical(first, second) }
  prove if call is :mark_read(_, _) { identical(first, second) }
  prove if call is :unread { identical(first, second) }
  prove if call is :notes(_) { identical(first, second) }
  prove identical(first, second) by { cases call }
  proof_only(identical(first, second))
}

// None of those exports gives anything away about the jars, such as whether a tip is true.
pub fn ignores_the_jars(
  db: State,
  user: User,
  code: Text,
  call: Call,
  dealt_code: Text,
  jars: Jars,
) -> ProofOnly<Bool> fails nothing {
  claim result

  var changed = copy db

  // allow(lost-edit): This copy is only for comparing.
  changed.jars.put(dealt_code, Private(dealt_code, jars))
  first = outcome(() => reply(db, user, code, call))
  second = outcome(() => reply(changed, user, code, call))
  first_tips = outcome(() => tips.known(user, db, code))
  second_tips = outcome(() => tips.known(user, changed, code))
  proof_only(identical(first, second) and identical(first_tips, second_tips))
}

// Likewise, what a person or a bot is shown of the jars has nothing from any conversation.
pub fn sights_ignore_conversations(
  db: State,
  user: User,
  bot: Text,
  code: Text,
  key: ConversationKey,
  said: Conversation,
) -> ProofOnly<Bool> fails nothing {
  claim result

  changed = with_conversation(db, key, said)
  first = outcome(() => access.own_sight(db, user, code))
  second = outcome(() => access.own_sight(changed, user, code))
  (first_bots, second_bots) =
    (access.bot_sight(db, code, bot), access.bot_sight(changed, code, bot))
  proof_only(identical(first, second) and identical(first_bots, second_bots))
}

proof fn tips_agree(one: State, other: State, pairs: [OpenPair]) {
  require every pair in pairs { identical(tips.told(one, pair), tips.told(other, pair)) }
  claim identical(
    pairs.flat_map(pair => tips.told(one, pair)),
    pairs.flat_map(pair => tips.told(other, pair)),
  )
}

fn with_conversation(db: State, key: ConversationKey, said: Conversation) -> State {
  var changed = copy db
  changed.conversations.put(key, Private(key.0, said))
  changed
}
