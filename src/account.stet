// Joining, signing in, and a user's own account. An account is just a name and a password, so that
// a friend can get from a link to the table without waiting for mail.
import calls
import unicode
import server/backend { Password, Session, User }
import ../share/name { Name }
import ./bots
import ./state { database, State }

// A form shows the message that follows the `where`.
pub type UserName = Text
  where not it.is_blank() and it.char_count() <= 16, "Enter a name of up to 16 characters."

pub fn name_of(db: State, user: User) -> Text {
  db.names.get(user.id) else panic("joining saves a name")
}

export query my_name(user: User, db: State) -> Name { Name(name_of(db, user)) }

// The function that's passed last runs in the transaction that adds the user.
export mutation join(edit session: Session, name: UserName, password: Password) by anyone {
  check_distinct(name.trim())
  backend.sign_up(edit session, name.trim(), password, database, (draft, user) => {
    draft.state.names.insert(user.id, name.trim())
  })
}

// Players know each other only by name. The sign-up itself refuses another account's, in any case.
fn check_distinct(name: Str) {
  if name.contains("  ") {
    fail calls.invalid("A name can't have two spaces in a row.", field: "name")
  }

  key = unicode.name_key(name)
  if key == "you" or bots.names.any(other => unicode.name_key(other) == key) {
    fail calls.invalid("The game uses that name. Try adding an initial.", field: "name")
  }
}

export mutation sign_in(edit session: Session, name: Text, password: Password) by anyone {
  safe to repeat

  backend.sign_in(edit session, name.trim(), password, database)
}

export mutation change_password(
  edit session: Session,
  user: User,
  old_password: Password,
  new_password: Password,
) {
  backend.change_password(edit session, user, old_password, new_password, database, (_, _) => {})
}
