// Scenes in which players whisper through the page.
import test_tabs { BrowserTab, css, role }
import server/scenarios { becomes_true, kill, start, wait }
import ../share/stage { Stage }
import ./browsing { choose, shown_lines }
import ./main { play }
import ./party { five_in_round_one, gather, sit_down }

with scenarios, test_tabs

test "a whisper that's begun on a phone stays in its own box, and goes to her alone, once" {
  set_time_limit(2m)
  play(() => {
    (ann, bo, cy, _, _) = five_in_round_one()
    tab = bo.open_tab()
    tab.resize(390, 800)
    tab.click("Whisper to Ann")
    expect tab.is_focused("Message to Ann")
    expect tab.texts(css(".readers")) == ["Only Ann will read this"]
    (words, box) = (tab.bounding_box(css(".readers")), tab.bounding_box("Message to Ann"))
    expect words.y >= 0.0 and box.y + box.height <= 800.0

    tab.type("Message to Ann", "Trust e")
    tab.press("left")
    cy.whisper(bo, "Psst")
    ann.move_on()
    expect becomes_true(3s, () => tab.title() == "Round 2")
    tab.press("m")
    expect tab.value("Message to Ann") == "Trust me" and shown_lines(tab).is_empty()

    wait(1s)
    choose(tab, "Cy")
    expect tab.value("Message to Cy") == "" and shown_lines(tab) == ["Psst"]
    choose(tab, "The table")
    expect tab.value("Message") == "" and shown_lines(tab).is_empty()
    expect tab.texts(css(".readers")) == ["The whole table will read this"]
    choose(tab, "Ann")
    expect tab.value("Message to Ann") == "Trust me"
    tab.press_in("Message to Ann", "enter")
    expect tab.value("Message to Ann") == "" and shown_lines(tab) == ["Trust me"]
    expect ann.lines_with(bo) == ["< Trust me"] and cy.lines_with(bo) == ["> Psst"]
    expect cy.table_talk().is_empty()
  })
}

test "a whisper that's half typed keeps its caret through every stage, but not into a rematch" {
  set_time_limit(2m)
  play(() => {
    (ann, bo, cy, di, _) = five_in_round_one()
    tab = bo.open_tab()
    tab.type("Message", "To all")
    choose(tab, "Cy")
    tab.type("Message to Cy", "N!")
    tab.press("left")
    for stage in [Stage.round(2), :round(3), :round(4), :pairing, :over] {
      ann.move_on_to(stage)
      for friend in [ann, cy] { friend.whisper(bo, "Psst") }
      wait(1s)
      tab.press("o")
    }

    expect tab.value("Message to Cy") == "Nooooo!" and tab.title() == "The reveal"
    choose(tab, "The table")
    expect tab.value("Message") == "To all"

    code = ann.play_again().code
    again = [ann, bo, cy, di].map(friend => sit_down(friend.client, code))
    again[0].deal()
    wait(2s)
    tab.click("Join the rematch")
    expect tab.value("Message") == ""
    choose(tab, "Cy")
    expect tab.value("Message to Cy") == "" and shown_lines(tab).is_empty()
  })
}

test "a slow or repeated whisper goes once to its own listener, and clears no other box" {
  set_time_limit(2m)
  play(() => {
    (ann, bo, cy, _, _) = five_in_round_one()
    tab = bo.open_tab()
    choose(tab, "Ann")
    tab.type("Message to Ann", "For Ann")
    tab.set_network(each(:late_request(5s), :lost_reply(1), :repeat(5s)))
    tab.press("enter")
    choose(tab, "Cy")
    tab.type("Message to Cy", "For Cy")
    wait(45s)
    expect tab.value("Message to Cy") == "For Cy" and cy.lines_with(bo).is_empty()
    choose(tab, "Ann")
    expect tab.value("Message to Ann") == "" and ann.lines_with(bo) == ["< For Ann"]
  })
}

test "a reload puts a half-typed whisper back in its own box, and in no other" {
  set_time_limit(2m)
  play(() => {
    (_, bo, _, _, _) = five_in_round_one()
    tab = bo.open_tab()
    choose(tab, "Cy")
    tab.type("Message to Cy", "Trust me")
    wait(2s)
    tab.reload()
    expect tab.value("Message") == "" and not tab.has_text(css("body"), "Trust me")
    choose(tab, "Ann")
    expect tab.value("Message to Ann") == ""
    choose(tab, "Cy")
    expect tab.value("Message to Cy") == "Trust me"
  })
}

test "a whisper that's blank or too long is refused at its box" {
  set_time_limit(2m)
  play(() => {
    (ann, bo, _, _, _) = five_in_round_one()
    tab = bo.open_tab()
    choose(tab, "Ann")
    tab.type("Message to Ann", each(" ", "x".repeat(281)))
    tab.press("enter")
    expect tab.is_visible("Say something, in up to 280 characters.")
    expect ann.lines_with(bo).is_empty()
  })
}

test "only people with seats are offered whispers, and only to each other, after the deal" {
  set_time_limit(2m)
  play(() => {
    [flo, ann, _, _] = gather(["Flo", "Ann", "Bo", "Cy"])
    flo.stand_up()
    flo.add_bots(1)
    (host, player) = (flo.open_tab(), ann.open_tab())
    expect player.count(role(:tab)) == 0
    flo.deal()
    wait(1s)
    expect player.texts(role(:tab)) == ["The table", "Bo", "Cy"]
    expect player.count(css(".seats .whisper")) == 2
    expect host.count(role(:tab)) == 0 and host.count(css(".seats .whisper")) == 0
  })
}

// ## Noticing them

// What's unread from a player, on their card and then on their conversation's tab.
fn counts_for(tab: BrowserTab, name: Str) -> List<Text> {
  places = [
    css(".seats li:has([aria-label^='Whisper to {name}']) .unread"),
    css("[role=tab]", showing: name),
  ]
  places.flat_map(place => tab.texts(place))
}

// All that a tab has received, apart from the answers on its beat that it can't move on and that
// nobody is quiet. traffic.tests checks when those come.
fn news(tab: BrowserTab) -> List<Text> {
  tab.received_text().lines().filter(line => line != "false" and line != "[]").map(it => Text(it))
}

test "a background tab tells of a whisper, which is read only when the tab is shown" {
  set_time_limit(2m)
  play(() => {
    (ann, bo, cy, di, ed) = five_in_round_one()
    (anns, bos) = (ann.open_tab(), bo.open_tab())
    others = [cy, di, ed].map(friend => friend.open_tab())
    wait(1s)
    received = others.map(tab => news(tab))
    bos.click("Whisper to Ann")
    bos.hide()
    anns.click("Whisper to Bo")
    anns.type("Message to Bo", "Let's both say pink")
    anns.press("enter")
    expect becomes_true(10s, () => bos.title() == "1 unread! Round 1")
    wait(10s)
    expect bo.unread_from(ann) == 1 and counts_for(bos, "Ann") == ["1 unread", "Ann 1 unread"]

    before = news(anns)
    bos.show()
    wait(1s)
    expect bo.unread_from(ann) == 0 and counts_for(bos, "Ann") == ["Ann"]
    expect bos.title() == "Round 1" and news(anns) == before

    bos.type("Message to Ann", "Agreed")
    bos.press("enter")
    wait(1s)
    expect shown_lines(anns) == ["Let's both say pink", "Agreed"] and ann.unread_from(bo) == 0
    expect others.map(tab => news(tab)) == received
  })
}

test "two devices have the same counts after a restart, and opening it on one reads it on both" {
  set_time_limit(2m)
  play(() => {
    (ann, _, cy, di, _) = five_in_round_one()
    ann.tip(cy, 1, :green)
    di.whisper(cy, "Psst")
    for number in 1..=55 { ann.whisper(cy, "{number}") }
    kill()
    start([])
    tabs = [cy.open_tab(), cy.client.open_tab("/games/{cy.code}", browser: "phone")]
    expect tabs.all(tab => counts_for(tab, "Ann") == ["51 unread", "Ann 51 unread"])

    tabs[0].click("Whisper to Ann, 51 unread")
    wait(1s)
    expect tabs[0].count(css(".line")) == 51 and shown_lines(tabs[0]).last() == "55"
    expect tabs.all(tab => counts_for(tab, "Ann") == ["Ann"])
    expect tabs.all(tab => counts_for(tab, "Di") == ["1 unread", "Di 1 unread"])
  })
}

test "a background tab's title puts an invitation and a last call before what's unread" {
  set_time_limit(2m)
  play(() => {
    [ann, bo, cy, _] = gather(["Ann", "Bo", "Cy", "Di"])
    tab = bo.open_tab()
    tab.hide()
    ann.deal()
    for friend in [ann, cy] { friend.whisper(bo, "Psst") }
    expect becomes_true(10s, () => tab.title() == "2 unread! Round 1")
    cy.invite(bo)
    expect becomes_true(10s, () => tab.title() == "You're invited! Round 1")
    ann.move_on_to(:pairing)
    expect becomes_true(10s, () => tab.title() == "2 unread! Pairing off")
    ann.give_last_call()
    cy.whisper(bo, "Hurry")
    wait(70s)
    expect tab.title() == "Last call! Pairing off"
    ann.move_on()
    expect becomes_true(10s, () => tab.title() == "3 unread! The reveal")
    ann.whisper(bo, "Well played")
    expect becomes_true(10s, () => tab.title() == "4 unread! The reveal")
  })
}

test "what was shown during an outage counts as read once it's over" {
  set_time_limit(2m)
  play(() => {
    (ann, bo, _, _, _) = five_in_round_one()
    ann.whisper(bo, "Psst")
    tab = bo.open_tab()
    tab.set_network(:lost_request(1000), only: "/_calls/whispers/mark_read")
    choose(tab, "Ann")
    wait(50s)
    expect shown_lines(tab) == ["Psst"] and bo.unread_from(ann) == 1
    tab.set_network(:ok)
    expect becomes_true(40s, () => bo.unread_from(ann) == 0)
  })
}

test "a whisper that was shown is read, even if its conversation is left at once" {
  set_time_limit(2m)
  play(() => {
    (ann, bo, _, _, _) = five_in_round_one()
    tab = bo.open_tab()
    choose(tab, "Ann")
    for text in ["One", "Two"] {
      ann.whisper(bo, text)
      expect becomes_true(1s, () => shown_lines(tab).last() == text)
    }

    choose(tab, "Cy")
    ann.whisper(bo, "Three")
    wait(3s)
    expect bo.unread_from(ann) == 1
  })
}

test "a flood of whispers doesn't use up the calls of the player who's reading them" {
  set_time_limit(2m)
  play(() => {
    (ann, bo, _, _, _) = five_in_round_one()
    tabs = List.filled_by(3, _ => bo.open_tab())
    for tab in tabs { choose(tab, "Ann") }
    for number in 1..=120 {
      ann.whisper(bo, "{number}")
      wait(60ms)
    }

    bo.set_ready(true)
    wait(2s)
    expect not tabs.any(tab => tab.received_text().contains("too quickly"))
    expect bo.unread_from(ann) == 0
  })
}
