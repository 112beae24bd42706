// Scenes in which a game is played through the page.
import test_tabs { BrowserTab, css }
import server/scenarios { becomes_true, wait }
import ../share/stage { Stage }
import ./board { Asking }
import ./browsing { sees }
import ./main { play }
import ./party { four_with, gather, joined, sit_down }

with scenarios, test_tabs

test "the host can deal once four have sat down" {
  set_time_limit(2m)
  play(() => {
    [ann, bo, _] = gather(["Ann", "Bo", "Cy"])
    (host, guest) = (ann.open_tab(), bo.open_tab())
    expect host.is_disabled("Deal the jars") and host.is_visible("It takes 1 more player.")
    _ = sit_down(joined("Di"), ann.code)
    expect sees(guest, "Ann will deal when everyone's here.")
      and not guest.is_visible("Deal the jars")
    host.click("Deal the jars")
    expect sees(guest, "Who will you test with?") and guest.title() == "Round 1"
  })
}

test "two players agree to a test, and see a color that the others don't" {
  set_time_limit(2m)
  play(() => {
    (ann, bo, cy, _) = four_with([-3, 2, -1, 2])
    (anns, bos, cys) = (ann.open_tab(), bo.open_tab(), cy.open_tab())
    anns.click("Invite Bo")
    expect anns.is_visible("Waiting for Bo to answer")
    expect sees(bos, "Ann wants to test with you") and not cys.is_visible("Accept Ann")
    bos.click("Accept Ann")
    expect bos.is_visible("It turned pink")
    expect sees(anns, "You and Bo add up to less than zero. Nobody else saw it.")
    expect cys.texts(css(".seats .state"))
      == ["Tested with Bo", "Tested with Ann", "That's you", "Free"]
    expect cys.texts(css(".seats button:not(.whisper)")) == ["Invite to test"]
      and anns.count(css(".seats button:not(.whisper)")) == 0
    expect not cys.has_text(css("main"), "It turned")

    anns.click("Say green for round 1")
    bos.click("Say pink for round 1")
    expect anns.is_visible("You told the table green, which is a fib.")
    expect bos.is_visible("You told the table pink, which is true.")
  })
}

test "whoever is turned down is told, and can take back another invitation" {
  set_time_limit(2m)
  play(() => {
    (ann, bo, _, _) = four_with([-3, 2, -1, 2])
    (anns, bos) = (ann.open_tab(), bo.open_tab())
    anns.click("Invite Bo")
    expect sees(bos, "Decline Ann")
    bos.click("Decline Ann")
    expect sees(anns, "Said no thanks")
    anns.click("Invite Cy")
    wait(1s)
    anns.click("Stop inviting Cy")
    expect anns.is_visible("Who will you test with?")
  })
}

test "the button on the card of someone who's inviting me says that it accepts" {
  set_time_limit(2m)
  play(() => {
    (ann, _, cy, _) = four_with([-3, 4, -2, -4])
    ann.move_on()
    cy.invite(ann)
    tab = ann.open_tab()
    expect tab.texts(css(".seats button:not(.whisper)"))
      == ["Invite to test", "Accept and test", "Invite to test"]
    tab.click(css(".seats button", text: "Accept and test"))
    expect tab.is_visible("pink with Cy in round 2")
  })
}

test "the button on a player's card does what it says, to the eye and to a screen reader" {
  set_time_limit(2m)
  stage = each(Stage.round(1), Stage.pairing)
  asking = each(Asking.nobody, Asking.they_invite_me, Asking.i_invite_them, Asking.they_declined)
  play(() => {
    (ann, bo, _, _) = four_with([-3, 4, -2, -4])
    ann.move_on_to(stage)
    if asking is :they_invite_me { bo.invite(ann) } else if asking is not :nobody { ann.invite(bo) }
    if asking is :they_declined { bo.decline(ann) }

    (tab, button) = (ann.open_tab(), css(".seats li:nth-child(2) button:not(.whisper)"))
    words = [copy tab.texts(button)[0], tab.name_of(button)]
    tab.click(button)
    if tab.count(css("dialog")) > 0 { tab.click(css("dialog button", text: "Pair off")) }
    seat = ann.seat_of(bo)
    for said in words {
      expect said.starts_with("Accept") == (seat.partner == "Ann")
      expect said.starts_with("Invite") == (seat.asking is :i_invite_them)
    }
  })
}

test "a tab that's showing has its stage for a title, after any invitation but not what's unread" {
  set_time_limit(2m)
  play(() => {
    [ann, bo, _, _] = gather(["Ann", "Bo", "Cy", "Di"])
    tab = bo.open_tab()
    expect tab.title() == "Ann's game"
    ann.deal()
    ann.whisper(bo, "Psst")
    expect sees(tab, "Whisper to Ann, 1 unread") and tab.title() == "Round 1"
    ann.invite(bo)
    expect becomes_true(3s, () => tab.title() == "You're invited! Round 1")
    ann.move_on_to(:over)
    expect sees(tab, "The pairs") and tab.title() == "The reveal"
  })
}

test "a tab in the background tells of an invitation, and of a new round" {
  set_time_limit(2m)
  play(() => {
    (ann, bo, _, _) = four_with([-3, 2, -1, 2])
    tab = bo.open_tab()
    tab.hide()
    wait(1s)
    ann.invite(bo)
    expect becomes_true(10s, () => tab.title() == "You're invited! Round 1")
    ann.move_on()
    expect becomes_true(10s, () => tab.title() == "Round 2")
  })
}

test "a player whose yes is overtaken is told why" {
  set_time_limit(2m)
  play(() => {
    (ann, bo, cy, _) = four_with([-3, 2, -1, 2])
    ann.invite(bo)
    bos = bo.open_tab()
    bos.set_network(:late_request(1s))
    bos.click("Accept Ann")
    cy.mix_with(ann)
    expect sees(bos, "Ann has already tested this round.")
  })
}

test "a lost or repeated Ready doesn't carry over into the next round" {
  set_time_limit(2m)
  play(() => {
    (ann, bo, cy, di) = four_with([-3, 2, -1, 2])
    for friend in [ann, cy] { friend.set_ready(true) }
    bos = bo.open_tab()
    expect bos.is_visible("Waiting for you and Di.") and not bos.is_visible("Don't wait")
    di.set_ready(true)
    expect sees(bos, "Waiting for you.")
    bos.set_network(each(:lost_request(1), :lost_reply(1), :repeat(5s)))
    bos.click("Ready for round 2")
    wait(45s)
    expect bos.texts(css("h1")) == ["Round 2"] and bos.texts(css("[aria-current=step]")) == ["2"]
    expect bos.is_visible("Waiting for Ann, you, Cy and Di.")
  })
}

test "pairing off and not waiting both ask first" {
  set_time_limit(2m)
  play(() => {
    (ann, bo, _, _) = four_with([-3, 2, -1, 2])
    ann.move_on_to(:round(4))
    anns = ann.open_tab()
    anns.click("Don't wait")
    anns.click("Go on")
    bo.invite(ann)
    expect sees(anns, "Bo wants to pair off with you")
    anns.click("Accept Bo")
    anns.click("Cancel")
    expect ann.seat_of(ann).partner is none
    anns.click("Accept Bo")
    anns.click(css("dialog button", text: "Pair off"))
    expect anns.is_visible("You've paired off with Bo")
      and not anns.has_text(css("main"), "It turned")
  })
}

test "a player is offered Don't wait once a round has lasted ten minutes, and not in the next" {
  set_time_limit(2m)
  play(() => {
    (_, bo, _, _) = four_with([-3, 2, -1, 2])
    wait(9m + 50s)
    tab = bo.open_tab()
    expect not tab.is_visible("Don't wait")
    wait(15s)
    tab.click("Don't wait")
    tab.click("Go on")
    expect becomes_true(3s, () => tab.title() == "Round 2" and not tab.is_visible("Don't wait"))
  })
}

test "the list and the map show what was said, and not what was seen" {
  set_time_limit(2m)
  play(() => {
    (ann, bo, cy, di) = four_with([-3, 3, -1, 2])
    ann.mix_with(bo)
    ann.report(1, :pink)
    bo.report(1, :green)
    ann.move_on()
    di.mix_with(cy)
    cy.report(2, :purple)

    tab = ann.open_tab()
    expect tab.texts(css(".testimony h3")) == ["Round 2", "Round 1"]
    expect tab.texts(css(".word strong")) == ["Di", "Cy", "Ann", "Bo"]
    expect tab.texts(css(".word small"))
      == ["hasn't said", "says purple", "says pink", "says green"]
    expect tab.texts(css(".between")) == ["+", "Someone fibs"]

    // Ann sits at the top of the map, and the others follow clockwise.
    expect tab.texts(css("svg .name")) == ["Ann", "Bo", "Cy", "Di"]
    starts = ["pink", "green", "purple", "clear"].map(tint => {
      Text((tab.attribute(css(".half.tint-{tint}"), "d") else "").cut('Q').0)
    })

    expect starts == ["M190 45 ", "M325 180 ", "M190 315 ", "M55 180 "]
  })
}

test "the notebook has one's own tests, and odds that go by them" {
  set_time_limit(2m)
  play(() => {
    (ann, bo, cy, di) = four_with([-3, 3, -1, 2])
    cy.mix_with(ann)
    bo.mix_with(di)
    ann.move_on()
    ann.mix_with(cy)
    ann.move_on()

    tab = ann.open_tab()
    expect tab.texts(css(".entry")) == ["pink with Cy in round 1", "pink with Cy in round 2"]

    // Counted separately, 5,395 deals fit. Ann has an acid in 3,760 of them, and a base in 1,210.
    expect tab.is_visible("By your tests alone, it's 70% likely an acid and 22% a base.")
    bars = tab.texts(css(".bars small"))
    expect [bars[0], bars[5], bars[10]] == ["−5 is 18% likely", "0 is 8% likely", "+5 is 0% likely"]
    printed = tab.texts(css(".bars .chance"))
    expect printed.size == 11 and [printed[0], printed[5], printed[10]] == ["18%", "8%", "0%"]

    expect tab.texts(css(".seats .seen")) == ["You saw pink"]
    expect tab.has_text(css(".seats li", showing: "Cy"), "You saw pink")
    tab.click("Say green for round 1")
    expect tab.is_visible("You told the table green, which is a fib.")
    expect bo.board().tests.map(it => it.second.said) == [some(:green), none, none]
  })
}

test "no screen of a game keeps anything in a tooltip, which only a mouse can open" {
  set_time_limit(2m)
  play(() => {
    [ann, bo, _, _] = gather(["Ann", "Bo", "Cy", "Di"])
    (tab, tooltips) = (ann.open_tab(), css("main [title], main svg title"))
    expect tab.count(tooltips) == 0
    ann.deal()
    ann.mix_with(bo)
    bo.report(1, :pink)
    for (stage, sign) in [
      (Stage.round(1), "What's in your jar?"),
      (:pairing, "Pairing off"),
      (:over, "The pairs"),
    ] {
      ann.move_on_to(stage)
      expect sees(tab, sign) and tab.count(tooltips) == 0
    }
  })
}

test "the report buttons fit their card on a narrow phone" {
  set_time_limit(2m)
  play(() => {
    (ann, bo, _, _) = four_with([-3, 3, -1, 2])
    ann.mix_with(bo)
    tab = ann.open_tab()
    tab.resize(320, 640)
    (card, button) = (tab.bounding_box(css(".move")), tab.bounding_box("Say green for round 1"))
    expect button.x + button.width <= card.x + card.width
  })
}

fn fits_phone(tab: BrowserTab) -> Bool {
  boxes = tab.bounding_boxes(css("main :is(button, input, h1, h2, p, strong)"))
  boxes.all(box => box.x >= 0.0 and box.x + box.width <= 320.0)
    and not tab.overflows_horizontally(css("html"))
}

test "every screen of a game fits a narrow phone, even with the widest names" {
  set_time_limit(2m)
  play(() => {
    [ann, bo, _, _] = gather(["W".repeat(16), "M".repeat(16), "Cy", "Di"])
    tab = ann.open_tab()
    tab.resize(320, 640)
    expect fits_phone(tab)
    ann.deal()
    for stage in [Stage.round(1), Stage.round(2), Stage.pairing] {
      ann.move_on_to(stage)
      bo.invite(ann)
      expect sees(tab, "No thanks") and fits_phone(tab)
      ann.accept(bo)
      expect sees(
        tab,
        "{if stage is :pairing { "Paired" } else { "Tested" }} with {"M".repeat(16)}",
      )
      expect fits_phone(tab)
    }

    ann.move_on_to(:over)
    expect sees(tab, "The pairs") and fits_phone(tab)
  })
}

fn top_of(tab: BrowserTab, heading: Str) -> F64 { tab.bounding_box(css("h2", text: heading)).y }

test "a phone has what's been said above the table talk" {
  set_time_limit(2m)
  play(() => {
    (ann, _, _, _) = four_with([-3, 3, -1, 2])
    tab = ann.open_tab()
    tab.resize(390, 800)
    expect top_of(tab, "What's been said") < top_of(tab, "Table talk")
  })
}

test "at every stage, one column ends with the table talk, and two columns have it at the side" {
  set_time_limit(2m)
  play(() => {
    (ann, bo, _, _) = four_with([-3, 3, -1, 2])
    ann.mix_with(bo)
    tab = ann.open_tab()
    for (stage, first, own, tests) in [
      (Stage.round(2), "Who will you test with?", "Your notebook", "What's been said"),
      (:pairing, "Who cancels you out?", "Your notebook", "What's been said"),
      (:over, "The pairs", "Your jar", "What really happened"),
    ] {
      ann.move_on_to(stage)
      expect sees(tab, first)
      headings = [first, own, tests, "Table talk"]
      for width in [320, 390, 800] {
        tab.resize(width, 800)
        expect headings.sorted_by(heading => top_of(tab, heading).to_int_clamped(-9999, 9999))
          == headings
      }

      tab.resize(1200, 800)
      is_aside = headings.map(heading => tab.bounding_box(css("h2", text: heading)).x > 600.0)
      expect is_aside == [false, true, false, true]
    }
  })
}

test "at every stage, a heading partway down a card is set apart from what's above it" {
  set_time_limit(2m)
  play(() => {
    (ann, bo, _, _) = four_with([-3, 3, -1, 2])
    ann.mix_with(bo)
    tab = ann.open_tab()
    for stage in [Stage.round(1), :pairing, :over] {
      ann.move_on_to(stage)
      expect becomes_true(3s, () => tab.title() == stage.title())
      if tab.count(css(".card * + h2")) == 0 { continue }
      above = tab.bounding_boxes(css(".card :has(+ h2)"))
      for i, heading in tab.bounding_boxes(css(".card * + h2")) {
        expect heading.y - (above[i].y + above[i].height) >= 20.0
      }
    }
  })
}

test "someone on their own plays a whole game against bots" {
  set_time_limit(2m)
  play(() => {
    tab = joined("Ann").open_tab("/")
    tab.click("Set up a table")
    for _ in 0..3 { tab.click("Add a bot") }
    tab.click("Deal the jars")
    for (bot, next) in [
      ("Bunsen", "round 2"), ("Fizz", "round 3"), ("Litmus", "round 4"), ("Fizz", "pairing off"),
    ] {
      wait(5s)
      tab.click("Invite {bot}")
      wait(5s)
      expect tab.has_text(css("main"), "You and {bot}")
      tab.click("Ready for {next}")
    }

    wait(5s)
    expect tab.count(css(".entry")) == 4 and tab.count(css(".test-row")) == 8
    tab.click("Ready for the reveal")
    expect sees(tab, "What really happened")
  })
}

test "the quickest host, with three tabs open on a full table, is never told to slow down" {
  set_time_limit(2m)
  play(() => {
    [ann] = gather(["Ann"])
    tabs = List.filled_by(3, _ => ann.open_tab())
    for _ in 0..11 { tabs[0].click("Add a bot") }
    tabs[0].click("Deal the jars")
    tabs[0].click("Ready for round 2")
    for number in 0..20 {
      tabs[0].type("Message", "{number}")
      tabs[0].click("Send")
      wait(500ms)
    }

    for tab in tabs {
      expect sees(tab, "Round 2") and tab.count(css(".line")) == 20
      expect not tab.received_text().contains("too quickly")
    }
  })
}

test "the rules are at hand during a game, and only the host can call it off" {
  set_time_limit(2m)
  play(() => {
    (ann, bo, _, _) = four_with([-3, 3, -1, 2])
    tab = bo.open_tab()
    tab.resize(390, 640)
    tab.click("How to play")
    expect tab.bounding_box(css("dialog h2")).y >= 0.0
    expect tab.is_visible("You cancel out exactly") and tab.is_visible("Whisper, and trade tips.")
    expect tab.has_text(css("dialog"), "A tip is private until the reveal")
    tab.click("Back to the game")
    expect not tab.is_visible("Call off the game")

    host = ann.open_tab()
    host.click("Call off the game")
    host.click("Call it off")
    expect host.address() == "/" and not host.is_visible("Your games")
  })
}
