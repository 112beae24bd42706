// Scenes about half-typed words. It's usually Bo who is typing.
import test_tabs { BrowserTab, css }
import server/scenarios { anonymous, as_user, becomes_true, wait }
import ../share/stage { Stage }
import ./account
import ./browsing { choose, shown_lines, sign_in_by_form }
import ./main { play }
import ./party { Friend, five_in_round_one, four_with, gather, joined, sit_down }

with scenarios, test_tabs

// ## While the game goes on

// Presses a key for each character, wherever the focus is.
fn type_on(tab: BrowserTab, text: Str) {
  for key in text.chars {
    tab.press(if key == ' ' { "space" } else { "{key}" })
  }
}

test "talk that's half typed outlasts the deal and the reveal, but not the game" {
  set_time_limit(2m)
  play(() => {
    [ann, bo, _, _] = gather(["Ann", "Bo", "Cy", "Di"])
    tab = bo.open_tab()
    tab.type("Message", "Shall we test")
    ann.deal()
    expect becomes_true(3s, () => tab.title() == "Round 1")
    expect tab.value("Message") == "Shall we test" and not tab.has_text(css("body"), "has changed")
    type_on(tab, " first?")
    tab.press("enter")
    expect shown_lines(tab) == ["Shall we test first?"]

    ann.move_on_to(:pairing)
    tab.type("Message", "Good game")
    ann.move_on_to(:over)
    _ = ann.play_again()
    expect becomes_true(3s, () => tab.is_visible("Join the rematch"))
    expect tab.value("Message") == "Good game" and not tab.has_text(css("body"), "has changed")

    wait(1s)
    tab.click("Join the rematch")
    tab.click("Take a seat")
    expect tab.value("Message") == "" and not tab.has_text(css("body"), "Good game")
    expect ann.table_talk().size == 1
  })
}

// Whatever has just happened, the next key goes in where the caret was, which is before the "!".
fn expect_typing_goes_on(tab: BrowserTab, edit typed: Text) {
  wait(1s)
  tab.press("o")
  typed.add("o")
  expect tab.value("Message") == "{typed}!" and not tab.has_text(css("body"), "has changed")
}

test "nothing that happens in a game disturbs someone who's typing" {
  set_time_limit(2m)
  typist = each("player", "host", "host with no seat")
  play(() => {
    [ann, bo, cy, _] = gather(["Ann", "Bo", "Cy", "Di"])
    tab = if typist == "player" { bo.open_tab() } else { ann.open_tab() }
    var typed = "N"
    tab.type("Message", "N!")
    tab.press("left")

    _ = sit_down(joined("Ed"), ann.code)
    if typist == "host with no seat" { ann.stand_up() }
    cy.say("Hello")
    expect_typing_goes_on(tab, edit typed)
    ann.deal()
    for stage in [Stage.round(1), :round(2), :round(3), :round(4), :pairing] {
      ann.move_on_to(stage)
      expect_typing_goes_on(tab, edit typed)
      cy.invite(bo)
      expect_typing_goes_on(tab, edit typed)
      bo.accept(cy)
      expect_typing_goes_on(tab, edit typed)
    }

    ann.move_on_to(:over)
    expect_typing_goes_on(tab, edit typed)
    _ = ann.play_again()
    expect_typing_goes_on(tab, edit typed)
    expect tab.title() == "The reveal" and shown_lines(tab) == ["Hello"]
  })
}

test "a whisper that's begun on a phone stays in its own box, and goes to her alone, once" {
  set_time_limit(2m)
  play(() => {
    (ann, bo, cy, _, _) = five_in_round_one()
    tab = bo.open_tab()
    tab.resize(390, 800)
    tab.click("Whisper to Ann")
    expect tab.is_focused("Message to Ann")
    expect tab.texts(css(".readers")) == ["Only Ann will read this"]
    (words, box) = (tab.bounding_box(css(".readers")), tab.bounding_box("Message to Ann"))
    expect words.y >= 0.0 and box.y + box.height <= 800.0

    tab.type("Message to Ann", "Trust e")
    tab.press("left")
    cy.whisper(bo, "Psst")
    ann.move_on()
    expect becomes_true(3s, () => tab.title() == "Round 2")
    tab.press("m")
    expect tab.value("Message to Ann") == "Trust me" and shown_lines(tab).is_empty()

    wait(1s)
    choose(tab, "Cy")
    expect tab.value("Message to Cy") == "" and shown_lines(tab) == ["Psst"]
    choose(tab, "The table")
    expect tab.value("Message") == "" and shown_lines(tab).is_empty()
    expect tab.texts(css(".readers")) == ["The whole table will read this"]
    choose(tab, "Ann")
    expect tab.value("Message to Ann") == "Trust me"
    tab.press_in("Message to Ann", "enter")
    expect tab.value("Message to Ann") == "" and shown_lines(tab) == ["Trust me"]
    expect ann.lines_with(bo) == ["< Trust me"] and cy.lines_with(bo) == ["> Psst"]
    expect cy.table_talk().is_empty()
  })
}

test "a whisper that's half typed keeps its caret through every stage, but not into a rematch" {
  set_time_limit(2m)
  play(() => {
    (ann, bo, cy, di, _) = five_in_round_one()
    tab = bo.open_tab()
    tab.type("Message", "To all")
    choose(tab, "Cy")
    tab.type("Message to Cy", "N!")
    tab.press("left")
    for stage in [Stage.round(2), :round(3), :round(4), :pairing, :over] {
      ann.move_on_to(stage)
      for friend in [ann, cy] { friend.whisper(bo, "Psst") }
      wait(1s)
      tab.press("o")
    }

    expect tab.value("Message to Cy") == "Nooooo!" and tab.title() == "The reveal"
    choose(tab, "The table")
    expect tab.value("Message") == "To all"

    code = ann.play_again().code
    again = [ann, bo, cy, di].map(friend => sit_down(friend.client, code))
    again[0].deal()
    wait(2s)
    tab.click("Join the rematch")
    expect tab.value("Message") == ""
    choose(tab, "Cy")
    expect tab.value("Message to Cy") == "" and shown_lines(tab).is_empty()
  })
}

test "a slow or repeated whisper goes once to its own listener, and clears no other box" {
  set_time_limit(2m)
  play(() => {
    (ann, bo, cy, _, _) = five_in_round_one()
    tab = bo.open_tab()
    choose(tab, "Ann")
    tab.type("Message to Ann", "For Ann")
    tab.set_network(each(:late_request(5s), :lost_reply(1), :repeat(5s)))
    tab.press("enter")
    choose(tab, "Cy")
    tab.type("Message to Cy", "For Cy")
    wait(45s)
    expect tab.value("Message to Cy") == "For Cy" and cy.lines_with(bo).is_empty()
    choose(tab, "Ann")
    expect tab.value("Message to Ann") == "" and ann.lines_with(bo) == ["< For Ann"]
  })
}

// ## When he leaves the game's screen

table Box  | title: Str  | label: Str {
  everyone | "The table" | "Message"
  ann      | "Ann"       | "Message to Ann"
  cy       | "Cy"        | "Message to Cy"
  di       | "Di"        | "Message to Di"
}

type Trip = reload | account_and_back

fn type_in(tab: BrowserTab, box: Box, text: Str) {
  choose(tab, box.title)
  tab.type(box.label, text)
}

fn go_on(tab: BrowserTab, trip: Trip) {
  match trip {
    :reload => tab.reload()
    :account_and_back => {
      tab.click("Your account")
      tab.back()
    }
  }

  wait(1s)
}

// What's in each box, in their order.
fn contents(tab: BrowserTab) -> List<Text> {
  Box.all.map(box => {
    choose(tab, box.title)
    tab.value(box.label)
  })
}

// What has reached the table, and each of the others.
fn sent_by(bo: Friend, others: [Friend]) -> List<List<Text>> {
  [bo.table_talk().map(line => "< {line}")] + others.map(friend => friend.lines_with(bo))
}

fn three_half_typed(bo: Friend, width: Int = 1280) -> BrowserTab {
  tab = bo.open_tab()
  tab.resize(width, 800)
  type_in(tab, :everyone, "Ann is fibbing")
  type_in(tab, :cy, "pair with me")
  type_in(tab, :di, "not you")
  tab
}

test "a reload puts a half-typed whisper back in its own box, and in no other" {
  set_time_limit(2m)
  play(() => {
    (_, bo, _, _, _) = five_in_round_one()
    tab = bo.open_tab()
    choose(tab, "Cy")
    tab.type("Message to Cy", "Trust me")
    wait(2s)
    tab.reload()
    expect tab.value("Message") == "" and not tab.has_text(css("body"), "Trust me")
    choose(tab, "Ann")
    expect tab.value("Message to Ann") == ""
    choose(tab, "Cy")
    expect tab.value("Message to Cy") == "Trust me"
  })
}

test "what's half typed in three conversations comes back, whichever was open" {
  set_time_limit(2m)
  (open, trip, width) =
    (each(Box.ann, :everyone, :di), each(Trip.reload, :account_and_back), each(1280, 390))
  play(() => {
    (ann, bo, cy, di) = four_with([-3, 3, -1, 2])
    tab = three_half_typed(bo, width: width)
    choose(tab, open.title)
    go_on(tab, trip)
    expect contents(tab) == ["Ann is fibbing", "", "pair with me", "not you"]
    expect sent_by(bo, [ann, cy, di]) == [[], [], [], []]
  })
}

test "what was sent doesn't come back with the rest" {
  set_time_limit(2m)
  play(() => {
    (ann, bo, cy, di) = four_with([-3, 3, -1, 2])
    tab = three_half_typed(bo)
    choose(tab, "Cy")
    tab.press_in("Message to Cy", "enter")
    choose(tab, "The table")
    go_on(tab, :reload)
    expect not tab.has_text(css("body"), "pair with me")
    expect contents(tab) == ["Ann is fibbing", "", "", "not you"]
    expect sent_by(bo, [ann, cy, di]) == [[], [], ["< pair with me"], []]
  })
}

test "what he discards in one box stays gone, and the other boxes keep theirs" {
  set_time_limit(2m)
  play(() => {
    (ann, bo, cy, di) = four_with([-3, 3, -1, 2])
    tab = bo.open_tab()
    type_in(tab, :everyone, "Ann is fibbing")
    type_in(tab, :cy, "pair with me")
    go_on(tab, :reload)
    choose(tab, "Cy")
    expect tab.has_text(css("[role=tabpanel]"), "You typed this earlier, and it hasn't been saved.")
    tab.click("Discard")
    expect tab.value("Message to Cy") == ""

    go_on(tab, :reload)
    expect contents(tab) == ["Ann is fibbing", "", "", ""]
    expect sent_by(bo, [ann, cy, di]) == [[], [], [], []]
  })
}

test "a whisper that's on its way at a reload comes back only if it didn't arrive" {
  set_time_limit(2m)
  has_arrived = each(true, false)
  play(() => {
    (_, bo, _, di) = four_with([-3, 3, -1, 2])
    tab = bo.open_tab()
    type_in(tab, :di, "not you")
    tab.set_network(if has_arrived { :lost_reply(1000) } else { :lost_request(1000) })
    tab.press("enter")
    choose(tab, "The table")
    tab.reload()
    tab.set_network(:ok)
    wait(45s)
    expect contents(tab) == ["", "", "", if has_arrived { "" } else { "not you" }]
    expect di.lines_with(bo).size == if has_arrived { 1 } else { 0 }
  })
}

// A new release only puts back a draft that has the name and the key that it would give one.
test "drafts are stored under the names and keys that earlier releases gave them" {
  set_time_limit(2m)
  play(() => {
    (_, bo, cy, di) = four_with([-3, 3, -1, 2])
    tab = three_half_typed(bo)
    wait(1s)
    stored = tab.stored_keys(:unsent).filter_map(key => tab.stored(:unsent, key))
    for (name, key) in [
      ("{bo.code} table", "{bo.code}"),
      ("{bo.code} {cy.id}", "{bo.code} {cy.id}"),
      ("{bo.code} {di.id}", "{bo.code} {di.id}"),
    ] {
      expect stored.any(it => it.contains("\"/games/{name}\"") and it.contains("\"{key}[]\""))
    }
  })
}

test "signing out leaves none of it for the next person, or on the device" {
  set_time_limit(2m)
  (next, is_another_tab) = (each("Cy", "Bo"), each(false, true))
  play(() => {
    (_, bo, _, _) = four_with([-3, 3, -1, 2])
    first = three_half_typed(bo)
    tab = if is_another_tab { bo.open_tab() } else { first }
    tab.click("Your account")
    tab.click("Sign out")
    tab.click("I have an account")
    sign_in_by_form(tab, next, "a-password")
    tab.click("Ann's game")
    for box in Box.all.filter(it => it.title != next) {
      choose(tab, box.title)
      expect tab.value(box.label) == "" and not tab.has_text(css("body"), "You typed")
    }
  })
}

// That ends his other sessions.
fn change_password_elsewhere() {
  login = anonymous().post_call(Server.account.sign_in("Bo", "a-password"))
  changing = Server.account.change_password("a-password", "another-password")
  expect as_user("Bo elsewhere").with_login(login).post_call(changing).status() == 200
}

test "if his session ends, the game is hidden until he signs in, and is then as he left it" {
  set_time_limit(2m)
  play(() => {
    (_, bo, cy, _) = four_with([-3, 3, -1, 2])
    tab = bo.open_tab()
    type_in(tab, :cy, "pair with me")
    change_password_elsewhere()
    expect becomes_true(10s, () => tab.title() == "Sign in again")
    expect tab.is_visible("Your session has ended.") and not tab.is_visible("Round 1")

    sign_in_by_form(tab, "Bo", "another-password")
    expect tab.title() == "Round 1" and tab.is_visible("Whispers with Cy")
    expect tab.value("Message to Cy") == "pair with me" and cy.lines_with(bo).is_empty()
  })
}

test "if his session ends and he reloads, it's back once he signs in, and nobody else is shown it" {
  set_time_limit(2m)
  (next, password, words) = each(("Bo", "another-password", "not you"), ("Cy", "a-password", ""))
  play(() => {
    (_, bo, _, _) = four_with([-3, 3, -1, 2])
    tab = three_half_typed(bo)
    change_password_elsewhere()
    go_on(tab, :reload)
    tab.click("I have an account")
    sign_in_by_form(tab, next, password)
    choose(tab, "Di")
    expect tab.value("Message to Di") == words and not tab.has_text(css("body"), "not you")
  })
}

test "it's quoted if the game is called off, even after a reload" {
  set_time_limit(2m)
  play(() => {
    (ann, bo, _, _) = four_with([-3, 3, -1, 2])
    tab = three_half_typed(bo)
    ann.call_off()
    go_on(tab, :reload)
    for words in ["Ann is fibbing", "pair with me", "not you"] {
      expect tab.has_text(css("main"), words)
    }
  })
}

test "it's quoted to a player who has been removed, and is back in its box if he sits down again" {
  set_time_limit(2m)
  play(() => {
    [ann, bo] = gather(["Ann", "Bo"])
    tab = bo.open_tab()
    tab.type("Message", "Wait for me")
    ann.remove(bo)
    go_on(tab, :reload)
    expect tab.has_text(css("main"), "Wait for me")
    tab.click("Take a seat")
    expect tab.value("Message") == "Wait for me"
  })
}

type Step = type_in(Box) | send(Box) | open(Box) | go_on(Trip) | home_and_link | next_stage
type Steps = List<Step> where it.size <= 8

test "whatever Bo does, each box has what he last typed there and hasn't sent" (steps: Steps) {
  set_time_limit(2m)
  play(() => {
    (ann, bo, cy, di) = four_with([-3, 3, -1, 2])
    tab = bo.open_tab()
    var typed = Box.all.map(_ => Text("")), sent = Box.all.map(_ => List<Text>())
    for i, step in steps + [:go_on(:reload)] {
      match step {
        :type_in(box) => {
          typed[Int(box)] = "Words {i}"
          type_in(tab, box, typed[Int(box)])
        }
        :send(box) => if typed[Int(box)] != "" {
          choose(tab, box.title)
          tab.press_in(box.label, "enter")
          sent[Int(box)].push("< {replace(edit typed[Int(box)], "")}")
        }
        :open(box) => choose(tab, box.title)
        :go_on(trip) => go_on(tab, trip)
        :home_and_link => {
          tab.click(css(".brand"))
          tab.click("Ann's game")
        }
        :next_stage => if ann.board().stage is :round(_) { ann.move_on() }
      }

      wait(1s)
    }

    expect not tab.has_text(css("body"), "You had typed")
    expect contents(tab) == typed and sent_by(bo, [ann, cy, di]) == sent
  })
}
