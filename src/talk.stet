// Table talk, which everyone in a game can read.
import server/backend { Tx, User }
import ../share/message_text { MessageText }
import ../share/name { Name }
import ./access
import ./account
import ./game { Game }
import ./state { Message, State }

pub data Line { key id: Text, author: Name, is_mine: Bool, text: Text }

const max_messages = 200

// The oldest comes first.
export query lines(user: User, db: State, code: Text) -> List<Line> {
  claim succeeds
    == (db.games.row(code) is some(found)
      and (found.host_id == user.id or found.players.has(user.id)))

  access.messages(db, user, code).map(((id, message)) => Line {
    id,
    author: Name(message.author_name),
    is_mine: message.author_id == user.id,
    text: message.text,
  })
}

export mutation say(user: User, edit db: State, edit tx: Tx, code: Text, text: MessageText) {
  // Talking ends the speaker's quiet, and changes nothing in the play.
  claim if succeeds and old db.games.row(code) is some(was) {
    db.games.row(code) is some(saved) and identical(saved, Game { ..was, heard: saved.heard })
  }

  earlier = access.messages(db, user, code)
  message = Message { author_id: user.id, author_name: account.name_of(db, user), text }
  db.messages.insert((code, tx.new_id()), message)
  if db.messages.count_under(code) > max_messages { db.messages.remove((code, earlier[0].0)) }

  var game = access.game(db, user, code)
  if game.stage.is_in_play() {
    game.hear_from(user.id, tx.now)
    db.games.put(code, game)
  }
}
