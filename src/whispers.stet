// Whispers, which only their two players can read. `player_id` is always the other of the two.
import server/backend { User }
import ./access
import ./state { State }

pub type WhisperText = state.MessageText

pub data PrivateLine { key number: Int, is_mine: Bool, text: Text }

// The oldest comes first.
export query lines(user: User, db: State, code: Text, player_id: Text) -> List<PrivateLine> {
  access.conversation(db, user, code, player_id).whispers
    .map(it => PrivateLine { number: it.number, is_mine: it.from == user.id, text: it.text })
}

export mutation send(user: User, edit db: State, code: Text, player_id: Text, text: WhisperText) {
  var between = access.conversation(db, user, code, player_id)
  between.add_whisper(user.id, text)
  access.save_conversation(edit db, user, code, player_id, between)
}
