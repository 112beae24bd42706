import test_tabs { open_tab }
import unicode
import server/scenarios { anonymous, as_user }
import ./browsing { join_by_form, sign_in_by_form }
import ./main { play }
import ./party { gather, joined }

with scenarios

test "signing in takes the right password, which its owner can change" with test_tabs {
  play(() => {
    (_, tab) = (joined("Ann"), open_tab("/"))
    tab.click("I have an account")
    sign_in_by_form(tab, "Ann", "a-wrong-one")
    expect tab.is_visible("Those details don't match an account.")
    sign_in_by_form(tab, "ann ", "a-password")
    tab.visit("/account")
    tab.type("Current password", "a-password")
    tab.type("New password", "another-password")
    tab.click("Change password")
    expect tab.is_visible("Your password has been changed.")
  })
}

test "nobody takes a name that's in use, even in another case" with test_tabs {
  play(() => {
    (_, tab) = (joined("Ann"), open_tab("/"))
    join_by_form(tab, "ANN")
    expect tab.is_visible("Someone has that name. Try adding an initial.")
    join_by_form(tab, "Ann Ö ")
    expect tab.is_visible("Hello, Ann Ö")
  })
}

test "a name has to fit on a jar" with test_tabs {
  play(() => {
    tab = open_tab("/")
    join_by_form(tab, each(" ", "Bartholomew the Third"))
    expect tab.is_visible("Enter a name of up to 16 characters.")
    join_by_form(tab, "AC/DC")
    expect tab.is_visible("A name can't have a slash or an invisible character.")
  })
}

test "nobody takes a name that would pass for a bot, another player or the reader" with test_tabs {
  (name, reason) = each(
    ("Bunsen", "The game uses that name. Try adding an initial."),
    ("You", "The game uses that name. Try adding an initial."),
    ("Jo  Ann", "A name can't have two spaces in a row."),
  )
  play(() => {
    (_, tab) = (joined("Jo Ann"), open_tab("/"))
    join_by_form(tab, name)
    expect tab.is_visible(reason)
  })
}

// A browser shows any run of spaces as one.
fn as_read(name: Str) -> Text { unicode.name_key(unicode.words(name).join(" ")) }

fn disguises(name: Str) -> List<Text> {
  spaces = [" ", "  ", "\t", "\u{a0}"]
  [Text(name), name.upper_ascii(), name.lower_ascii()]
    + spaces.flat_map(space => ["{space}{name}", "{name}{space}", name.replace(" ", space)])
}

test "however they're typed, no two names that can be at a table read the same" {
  play(() => {
    [host] = gather(["Jo Ann"])
    host.stand_up()
    host.add_bots(12)
    var names = host.board().seats.map(seat => Text(seat.name)) + ["Jo Ann", "You"]

    for typed in (names + ["Di Lu"]).flat_map(disguises) {
      reply = anonymous().post_call(Server.account.join(typed, "a-password"))
      if reply.status() != 200 { continue }
      name = Text(as_user(typed).with_login(reply).send(Server.account.my_name()))
      expect not names.any(other => as_read(other) == as_read(name))
      names.push(name)
    }

    expect names[14..] == ["Di Lu"]
  })
}
