import test_tabs { BrowserTab, css }
import server/backend
import server/saved_state
import server/scenarios { becomes_true, wait }
import ../share/stage { Stage }
import ./browsing { shown_lines }
import ./lobby
import ./main { play }
import ./party { four_with, gather, joined, sit_down }

with scenarios

test "what one player says, the others read in order" with test_tabs {
  set_time_limit(2m)
  play(() => {
    (ann, bo, _, _) = four_with([-3, 3, -1, 2])
    (anns, bos) = (ann.open_tab(), bo.open_tab())
    bo.say("I feel sour")
    anns.type("Message", "Trust me")
    anns.click("Send")
    expect anns.value("Message") == ""
    expect becomes_true(3s, () => shown_lines(bos) == ["I feel sour", "Trust me"])
    expect bos.texts(css(".line small")) == ["You", "Ann"]

    anns.type("Message", " ")
    anns.click("Send")
    expect anns.is_visible("Say something, in up to 280 characters.")
  })
}

// Presses a key for each character, wherever the focus is.
fn type_on(tab: BrowserTab, text: Str) {
  for key in text.chars {
    tab.press(if key == ' ' { "space" } else { "{key}" })
  }
}

test "talk that's half typed outlasts the deal and the reveal, but not the game" with test_tabs {
  set_time_limit(2m)
  play(() => {
    [ann, bo, _, _] = gather(["Ann", "Bo", "Cy", "Di"])
    tab = bo.open_tab()
    tab.type("Message", "Shall we test")
    ann.deal()
    expect becomes_true(3s, () => tab.title() == "Round 1")
    expect tab.value("Message") == "Shall we test" and not tab.has_text(css("body"), "has changed")
    type_on(tab, " first?")
    tab.press("enter")
    expect shown_lines(tab) == ["Shall we test first?"]

    ann.move_on_to(:pairing)
    tab.type("Message", "Good game")
    ann.move_on_to(:over)
    _ = ann.play_again()
    expect becomes_true(3s, () => tab.is_visible("Join the rematch"))
    expect tab.value("Message") == "Good game" and not tab.has_text(css("body"), "has changed")

    wait(1s)
    tab.click("Join the rematch")
    tab.click("Take a seat")
    expect tab.value("Message") == "" and not tab.has_text(css("body"), "Good game")
    expect ann.table_talk().size == 1
  })
}

// Whatever has just happened, the next key goes in where the caret was, which is before the "!".
fn expect_typing_goes_on(tab: BrowserTab, edit typed: Text) {
  wait(1s)
  tab.press("o")
  typed.add("o")
  expect tab.value("Message") == "{typed}!" and not tab.has_text(css("body"), "has changed")
}

test "nothing that happens in a game disturbs someone who's typing" with test_tabs {
  set_time_limit(2m)
  typist = each("player", "host", "host with no seat")
  play(() => {
    [ann, bo, cy, _] = gather(["Ann", "Bo", "Cy", "Di"])
    tab = if typist == "player" { bo.open_tab() } else { ann.open_tab() }
    var typed = "N"
    tab.type("Message", "N!")
    tab.press("left")

    _ = sit_down(joined("Ed"), ann.code)
    if typist == "host with no seat" { ann.stand_up() }
    cy.say("Hello")
    expect_typing_goes_on(tab, edit typed)
    ann.deal()
    for stage in [Stage.round(1), :round(2), :round(3), :round(4), :pairing] {
      ann.move_on_to(stage)
      expect_typing_goes_on(tab, edit typed)
      cy.invite(bo)
      expect_typing_goes_on(tab, edit typed)
      bo.accept(cy)
      expect_typing_goes_on(tab, edit typed)
    }

    ann.move_on_to(:over)
    expect_typing_goes_on(tab, edit typed)
    _ = ann.play_again()
    expect_typing_goes_on(tab, edit typed)
    expect tab.title() == "The reveal" and shown_lines(tab) == ["Hello"]
  })
}

test "nobody outside a game reads its talk or adds to it" {
  play(() => {
    [ann, bo] = gather(["Ann", "Bo"])
    ann.say("Hello")
    ann.remove(bo)
    for outsider in [joined("Mal"), copy bo.client] {
      expect outsider.send(Server.talk.lines(ann.code)) fails e and e.kind is :forbidden
      expect outsider.send(Server.talk.say(ann.code, "Hi")) fails e and e.kind is :forbidden
    }

    expect ann.host_another().table_talk().is_empty()
  })
}

test "a game keeps its last 200 messages" {
  play(() => {
    [ann] = gather(["Ann"])
    for number in 1..=202 {
      ann.say("{number}")
      wait(100ms)
    }

    kept = ann.table_talk()
    expect kept.size == 200 and kept[0] == "3" and kept[199] == "202"
  })
}

test "calling a game off removes its talk, and no other game's" {
  (ann, now) = (backend.fake_user("ann"), Moment.epoch())
  var db = State {}, tx = saved_state.fake_tx("ann", now)
  db.names.put("ann", "Ann")
  (gone, kept) = (lobby.host(ann, edit db, now), lobby.host(ann, edit db, now))
  for code in [gone, gone, kept] { say(ann, edit db, edit tx, code, "Hello") }
  lobby.call_off(ann, edit db, gone)
  expect db.messages.all().map(row => row.key().0) == [kept]
}
