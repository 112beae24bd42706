// Scenes in which players whisper through the page.
import test_tabs { BrowserTab, css, role }
import server/scenarios { becomes_true, kill, start, wait }
import ./browsing { choose, shown_lines }
import ./main { play }
import ./party { five_in_round_one, gather }

with scenarios, test_tabs

test "a whisper that's blank or too long is refused at its box" {
  set_time_limit(2m)
  play(() => {
    (ann, bo, _, _, _) = five_in_round_one()
    tab = bo.open_tab()
    choose(tab, "Ann")
    tab.type("Message to Ann", each(" ", "x".repeat(281)))
    tab.press("enter")
    expect tab.is_visible("Say something, in up to 280 characters.")
    expect ann.lines_with(bo).is_empty()
  })
}

test "only people with seats are offered whispers, and only to each other, after the deal" {
  set_time_limit(2m)
  play(() => {
    [flo, ann, _, _] = gather(["Flo", "Ann", "Bo", "Cy"])
    flo.stand_up()
    flo.add_bots(1)
    (host, player) = (flo.open_tab(), ann.open_tab())
    expect player.count(role(:tab)) == 0
    flo.deal()
    wait(1s)
    expect player.texts(role(:tab)) == ["The table", "Bo", "Cy"]
    expect player.count(css(".seats .whisper")) == 2
    expect host.count(role(:tab)) == 0 and host.count(css(".seats .whisper")) == 0
  })
}

// ## Noticing them

// What's unread from a player, on their card and then on their conversation's tab.
fn counts_for(tab: BrowserTab, name: Str) -> List<Text> {
  places = [
    css(".seats li:has([aria-label^='Whisper to {name}']) .unread"),
    css("[role=tab]", showing: name),
  ]
  places.flat_map(place => tab.texts(place))
}

// All that a tab has received, apart from the answers on its beat that it can't move on and that
// nobody is quiet. traffic.tests checks when those come.
fn news(tab: BrowserTab) -> List<Text> {
  tab.received_text().lines().filter(line => line != "false" and line != "[]").map(it => Text(it))
}

test "a background tab tells of a whisper, which is read only when the tab is shown" {
  set_time_limit(2m)
  play(() => {
    (ann, bo, cy, di, ed) = five_in_round_one()
    (anns, bos) = (ann.open_tab(), bo.open_tab())
    others = [cy, di, ed].map(friend => friend.open_tab())
    wait(1s)
    received = others.map(tab => news(tab))
    bos.click("Whisper to Ann")
    bos.hide()
    anns.click("Whisper to Bo")
    anns.type("Message to Bo", "Let's both say pink")
    anns.press("enter")
    expect becomes_true(10s, () => bos.title() == "1 unread! Round 1")
    wait(10s)
    expect bo.unread_from(ann) == 1 and counts_for(bos, "Ann") == ["1 unread", "Ann 1 unread"]

    before = news(anns)
    bos.show()
    wait(1s)
    expect bo.unread_from(ann) == 0 and counts_for(bos, "Ann") == ["Ann"]
    expect bos.title() == "Round 1" and news(anns) == before

    bos.type("Message to Ann", "Agreed")
    bos.press("enter")
    wait(1s)
    expect shown_lines(anns) == ["Let's both say pink", "Agreed"] and ann.unread_from(bo) == 0
    expect others.map(tab => news(tab)) == received
  })
}

test "two devices have the same counts after a restart, and opening it on one reads it on both" {
  set_time_limit(2m)
  play(() => {
    (ann, _, cy, di, _) = five_in_round_one()
    ann.tip(cy, 1, :green)
    di.whisper(cy, "Psst")
    for number in 1..=55 { ann.whisper(cy, "{number}") }
    kill()
    start([])
    tabs = [cy.open_tab(), cy.client.open_tab("/games/{cy.code}", browser: "phone")]
    expect tabs.all(tab => counts_for(tab, "Ann") == ["51 unread", "Ann 51 unread"])

    tabs[0].click("Whisper to Ann, 51 unread")
    wait(1s)
    expect tabs[0].count(css(".line")) == 51 and shown_lines(tabs[0]).last() == "55"
    expect tabs.all(tab => counts_for(tab, "Ann") == ["Ann"])
    expect tabs.all(tab => counts_for(tab, "Di") == ["1 unread", "Di 1 unread"])
  })
}

test "a background tab's title puts an invitation and a last call before what's unread" {
  set_time_limit(2m)
  play(() => {
    [ann, bo, cy, _] = gather(["Ann", "Bo", "Cy", "Di"])
    tab = bo.open_tab()
    tab.hide()
    ann.deal()
    for friend in [ann, cy] { friend.whisper(bo, "Psst") }
    expect becomes_true(10s, () => tab.title() == "2 unread! Round 1")
    cy.invite(bo)
    expect becomes_true(10s, () => tab.title() == "You're invited! Round 1")
    ann.move_on_to(:pairing)
    expect becomes_true(10s, () => tab.title() == "2 unread! Pairing off")
    ann.give_last_call()
    cy.whisper(bo, "Hurry")
    wait(70s)
    expect tab.title() == "Last call! Pairing off"
    ann.move_on()
    expect becomes_true(10s, () => tab.title() == "3 unread! The reveal")
    ann.whisper(bo, "Well played")
    expect becomes_true(10s, () => tab.title() == "4 unread! The reveal")
  })
}

test "what was shown during an outage counts as read once it's over" {
  set_time_limit(2m)
  play(() => {
    (ann, bo, _, _, _) = five_in_round_one()
    ann.whisper(bo, "Psst")
    tab = bo.open_tab()
    tab.set_network(:lost_request(1000), only: "/_calls/whispers/mark_read")
    choose(tab, "Ann")
    wait(50s)
    expect shown_lines(tab) == ["Psst"] and bo.unread_from(ann) == 1
    tab.set_network(:ok)
    expect becomes_true(40s, () => bo.unread_from(ann) == 0)
  })
}

test "a whisper that was shown is read, even if its conversation is left at once" {
  set_time_limit(2m)
  play(() => {
    (ann, bo, _, _, _) = five_in_round_one()
    tab = bo.open_tab()
    choose(tab, "Ann")
    for text in ["One", "Two"] {
      ann.whisper(bo, text)
      expect becomes_true(1s, () => shown_lines(tab).last() == text)
    }

    choose(tab, "Cy")
    ann.whisper(bo, "Three")
    wait(3s)
    expect bo.unread_from(ann) == 1
  })
}

test "a flood of whispers doesn't use up the calls of the player who's reading them" {
  set_time_limit(2m)
  play(() => {
    (ann, bo, _, _, _) = five_in_round_one()
    tabs = List.filled_by(3, _ => bo.open_tab())
    for tab in tabs { choose(tab, "Ann") }
    for number in 1..=120 {
      ann.whisper(bo, "{number}")
      wait(60ms)
    }

    bo.set_ready(true)
    wait(2s)
    expect not tabs.any(tab => tab.received_text().contains("too quickly"))
    expect bo.unread_from(ann) == 0
  })
}
