// Whispers, which only their two players can read. `player_id` is always the other of the two.
import calls
import server/backend { Now, User }
import ../share/chemistry { Color }
import ../share/message_text { MessageText }
import ../share/stage { Round }
import ./access
import ./fair_conversation
import ./state { State }

pub type Said = whisper(Text) | tip(Round, Color)

pub data PrivateLine { key number: Int, is_mine: Bool, said: Said }

// A conversation's whispers and tips. The oldest comes first.
export query lines(user: User, db: State, code: Text, player_id: Text) -> List<PrivateLine> {
  between = access.conversation(db, user, code, player_id)
  whispered = between.whispers.map(it => PrivateLine {
    number: it.number,
    is_mine: it.from == user.id,
    said: :whisper(it.text),
  })

  tipped = between.tips.map(it => PrivateLine {
    number: it.number,
    is_mine: it.from == user.id,
    said: :tip(it.round, it.color),
  })

  (whispered + tipped).sorted_by(line => line.number)
}

export mutation send(
  user: User,
  edit db: State,
  now: Now,
  code: Text,
  player_id: Text,
  text: MessageText,
) {
  claim succeeds == access.may_confide(old db, user, code, player_id)
  claim access.saved_only_between(old db, db, user, code, player_id)
  claim if succeeds {
    access.conversation(db, user, code, player_id) returns saved
      and saved.whispers.last() is some(last)
      and last.from == user.id
      and last.text == text
  }

  var between = access.conversation(db, user, code, player_id)
  spec earlier = between
  between.add_whisper(user.id, text)
  between.heard[user.id] = now
  prove fair_conversation.reading_is_own(earlier, between, user.id)
  access.save_conversation(edit db, user, code, player_id, between)
}

pub data Unread { key player_id: Text, count: Int }

// This has everyone that the user can whisper to, in the order of the seats.
export query unread(user: User, db: State, code: Text) -> List<Unread> {
  others = access.confidants(db, user, code)
  others.map(id => Unread {
    player_id: id,
    count: access.conversation(db, user, code, id).unread_by(user.id),
  })
}

// `number` is that of the last line that the page has shown, so one that's on its way stays unread.
export mutation mark_read(user: User, edit db: State, code: Text, player_id: Text, number: Int) {
  run in background  // so that it never holds up a move

  claim access.saved_only_between(old db, db, user, code, player_id)

  // Reading doesn't count as being heard from, or the sender would be told of it.
  claim if succeeds {
    access.conversation(old db, user, code, player_id) returns was
      and access.conversation(db, user, code, player_id) returns saved
      and identical(saved.heard, was.heard)
  }

  var between = access.conversation(db, user, code, player_id)
  if number > between.last_number { fail calls.invalid("That hasn't been said yet.") }
  if number <= (between.read_through.get(user.id) else 0) { return }
  between.read_through[user.id] = number
  access.save_conversation(edit db, user, code, player_id, between)
}
