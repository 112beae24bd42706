// Scenes in which players whisper through the page.
import test_tabs { BrowserTab, css, role }
import server/scenarios { becomes_true, kill, start, wait }
import ../share/stage { Stage }
import ./bots
import ./lobby
import ./main { play }
import ./party { five_in_round_one, gather, sit_down }
import ./talk

with scenarios, test_tabs

// "The table" is the table talk.
pub fn choose(tab: BrowserTab, name: Str) { tab.click(css("[role=tab]", showing: name)) }

fn shown_lines(tab: BrowserTab) -> List<Text> { tab.texts(css(".line p")) }

test "a whisper that's begun on a phone stays in its own box, and goes to her alone, once" {
  set_time_limit(2m)
  play(() => {
    (ann, bo, cy, _, _) = five_in_round_one()
    tab = bo.open_tab()
    tab.resize(390, 800)
    tab.click("Whisper to Ann")
    expect tab.is_focused("Message to Ann")
    expect tab.texts(css(".readers")) == ["Only Ann will read this"]
    (words, box) = (tab.bounding_box(css(".readers")), tab.bounding_box("Message to Ann"))
    expect words.y >= 0.0 and box.y + box.height <= 800.0

    tab.type("Message to Ann", "Trust e")
    tab.press("left")
    cy.whisper(bo, "Psst")
    ann.move_on()
    expect becomes_true(3s, () => tab.title() == "Round 2")
    tab.press("m")
    expect tab.value("Message to Ann") == "Trust me" and shown_lines(tab).is_empty()

    wait(1s)
    choose(tab, "Cy")
    expect tab.value("Message to Cy") == "" and shown_lines(tab) == ["Psst"]
    choose(tab, "The table")
    expect tab.value("Message") == "" and shown_lines(tab).is_empty()
    expect tab.texts(css(".readers")) == ["The whole table will read this"]
    choose(tab, "Ann")
    expect tab.value("Message to Ann") == "Trust me"
    tab.press_in("Message to Ann", "enter")
    expect tab.value("Message to Ann") == "" and shown_lines(tab) == ["Trust me"]
    expect ann.lines_with(bo) == ["< Trust me"] and cy.lines_with(bo) == ["> Psst"]
    expect cy.client.send(Server.talk.lines(cy.code)).is_empty()
  })
}

test "a whisper that's half typed keeps its caret through every stage, but not into a rematch" {
  set_time_limit(2m)
  play(() => {
    (ann, bo, cy, di, _) = five_in_round_one()
    tab = bo.open_tab()
    tab.type("Message", "To all")
    choose(tab, "Cy")
    tab.type("Message to Cy", "N!")
    tab.press("left")
    for stage in [Stage.round(2), :round(3), :round(4), :pairing, :over] {
      ann.move_on_to(stage)
      for friend in [ann, cy] { friend.whisper(bo, "Psst") }
      wait(1s)
      tab.press("o")
    }

    expect tab.value("Message to Cy") == "Nooooo!" and tab.title() == "The reveal"
    choose(tab, "The table")
    expect tab.value("Message") == "To all"

    code = ann.client.send(Server.lobby.rematch(ann.code))
    again = [ann, bo, cy, di].map(friend => sit_down(friend.client, code))
    again[0].deal()
    wait(2s)
    tab.click("Join the rematch")
    expect tab.value("Message") == ""
    choose(tab, "Cy")
    expect tab.value("Message to Cy") == "" and shown_lines(tab).is_empty()
  })
}

test "a slow or repeated whisper goes once to its own listener, and clears no other box" {
  set_time_limit(2m)
  play(() => {
    (ann, bo, cy, _, _) = five_in_round_one()
    tab = bo.open_tab()
    choose(tab, "Ann")
    tab.type("Message to Ann", "For Ann")
    tab.set_network(each(:late_request(5s), :lost_reply(1), :repeat(5s)))
    tab.press("enter")
    choose(tab, "Cy")
    tab.type("Message to Cy", "For Cy")
    wait(45s)
    expect tab.value("Message to Cy") == "For Cy" and cy.lines_with(bo).is_empty()
    choose(tab, "Ann")
    expect tab.value("Message to Ann") == "" and ann.lines_with(bo) == ["< For Ann"]
  })
}

test "a reload quotes a half-typed whisper, and puts it in no box" {
  set_time_limit(2m)
  play(() => {
    (_, bo, _, _, _) = five_in_round_one()
    tab = bo.open_tab()
    choose(tab, "Cy")
    tab.type("Message to Cy", "Trust me")
    wait(2s)
    tab.reload()
    expect tab.value("Message") == "" and tab.has_text(css("#notices"), "You had typed: “Trust me”")
    choose(tab, "Ann")
    expect tab.value("Message to Ann") == ""
    choose(tab, "Cy")
    expect tab.value("Message to Cy") == ""
  })
}

test "a whisper that's blank or too long is refused at its box" {
  set_time_limit(2m)
  play(() => {
    (ann, bo, _, _, _) = five_in_round_one()
    tab = bo.open_tab()
    choose(tab, "Ann")
    tab.type("Message to Ann", each(" ", "x".repeat(281)))
    tab.press("enter")
    expect tab.is_visible("Say something, in up to 280 characters.")
    expect ann.lines_with(bo).is_empty()
  })
}

test "only people with seats are offered whispers, and only to each other, after the deal" {
  set_time_limit(2m)
  play(() => {
    [flo, ann, _, _] = gather(["Flo", "Ann", "Bo", "Cy"]) else panic("four friends")
    flo.client.send(Server.lobby.stand_up(flo.code))
    flo.client.send(Server.bots.add(flo.code))
    (host, player) = (flo.open_tab(), ann.open_tab())
    expect player.count(role(:tab)) == 0
    flo.deal()
    wait(1s)
    expect player.texts(role(:tab)) == ["The table", "Bo", "Cy"]
    expect player.count(css(".seats .whisper")) == 2
    expect host.count(role(:tab)) == 0 and host.count(css(".seats .whisper")) == 0
  })
}
