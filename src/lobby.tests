import tasks
import test_tabs { css, open_tab }
import server/backend
import server/scenarios { anonymous, becomes_true, kill, start, wait }
import ./browsing { join_by_form, sees }
import ./main { play }
import ./party { four_with, gather, joined }
import ./board

with scenarios

test "each game gets a code of its own, and a visitor can't host" {
  play(() => {
    ann = joined("Ann")
    (first, second) = (ann.send(Server.lobby.host()), ann.send(Server.lobby.host()))
    expect first.size == 6 and first != second
    expect anonymous().send(Server.lobby.host()) fails e and e.kind is :signed_out
  })
}

test "friends sit down in order, once each, however they type the code" {
  play(() => {
    [ann, bo] = gather(["Ann", "Bo"])
    expect joined("Cy").send(Server.lobby.sit_down(" {ann.code.lower_ascii()} ")) == ann.code
    _ = bo.client.send(Server.lobby.sit_down(bo.code))
    expect ann.board().seats.map(seat => seat.name) == ["Ann", "Bo", "Cy"]
    expect bo.client.send(Server.lobby.sit_down("AAAAAA")) fails e and e.kind is :not_found
  })
}

test "of three people who race for the last seat, one gets it" {
  play(() => {
    ann = copy gather(["Ann", "B", "C", "D", "E", "F", "G", "H", "I", "J", "K"])[0]
    late = ["X", "Y", "Z"].map(name => joined(name))
    replies = tasks.map_index(3, i => late[i].post_call(Server.lobby.sit_down(ann.code)))
    expect replies.count(reply => reply.contains("The table is full.")) == 2
    expect ann.board().seats.size == 12
  })
}

test "only the host removes a player or calls the game off, even without a seat" {
  play(() => {
    [ann, bo, cy] = gather(["Ann", "Bo", "Cy"])
    expect bo.remove(cy) fails e and e.message == "Only the host can do that."
    expect bo.call_off() fails e and e.kind is :forbidden

    ann.stand_up()
    ann.remove(cy)
    expect ann.board().seats.map(seat => seat.name) == ["Bo"]
    expect cy.client.send(Server.board.visit(ann.code)) is :outside(_)
    ann.call_off()
    expect bo.client.send(Server.board.visit(ann.code)) fails e and e.kind is :not_found
  })
}

test "one person can host 20 unfinished games" {
  play(() => {
    ann = joined("Ann")
    for _ in 0..20 { _ = ann.send(Server.lobby.host()) }
    expect ann.send(Server.lobby.host()) fails e and e.message.contains("hosting 20 games")
  })
}

// Ends a game as the host could in a moment, with some bots and five presses.
fn finish(edit db: State, code: Str, now: Moment) {
  _ = db.games.update(code, game => game = Game { ..game, stage: :over, stage_began: now })
}

test "one person can finish 200 games in a day, and then has to wait" {
  (ann, bo, start) = (backend.fake_user("ann"), backend.fake_user("bo"), Moment.epoch())
  var db = State {}, last = ""
  for id in ["ann", "bo"] { db.names.put(id, id) }
  for minute in 0..200 {
    last = host(ann, edit db, start + 1m * minute)
    finish(edit db, last, start + 1m * minute)
  }

  almost = start + 24h - 1ms
  expect host(ann, edit db, almost) fails calls.CallError(e)
    and e.message.contains("200 games in a day")
  expect rematch(ann, edit db, almost, last) fails calls.CallError(e)
    and e.message.contains("200 games in a day")
  expect host(bo, edit db, almost) succeeds
  expect host(ann, edit db, start + 24h) succeeds
}

test "one person can't try more than a few dozen codes a second" {
  by_sitting = each(false, true)
  play(() => {
    (mal, began) = (joined("Mal"), Clock.now())
    var answered = 0
    for _ in 0..400 {
      reply = if by_sitting {
        mal.post_call(Server.lobby.sit_down(codes.random()))
      } else {
        mal.post_call(Server.board.visit(codes.random()))
      }

      if reply.status() == 404 { answered += 1 } else { expect reply.status() == 429 }
    }

    // A first burst of 100 is allowed, and then 20 a second.
    expect 100 <= answered <= 101 + (Clock.now() - began).ms() / 50
  })
}

test "playing again opens a new table once the first rematch is over too" {
  play(() => {
    [ann] = gather(["Ann"], bots: 3)
    ann.deal()
    ann.move_on_to(:over)
    second = ann.play_again()
    second.deal()
    expect ann.play_again().code == second.code
    second.move_on_to(:over)

    third = ann.play_again()
    expect third.board().stage == :lobby and ann.board().rematch_code == third.code
  })
}

// ## Through the page

test "friends join by the link and by the code, and the host sees them arrive" with test_tabs {
  set_time_limit(2m)
  play(() => {
    host = joined("Ann").open_tab("/")
    host.click("Set up a table")
    code = copy host.texts(css(".code"))[0]
    expect host.address() == "/games/{code}" and host.count(css(".vacant")) == 3

    newcomer = open_tab("/games/{code}", browser: "phone")
    expect newcomer.is_visible("You've been invited to a game. Sign in to take your seat.")
    join_by_form(newcomer, "Bo")
    expect newcomer.is_visible("1 at the table so far, and there's a jar for you.")
    newcomer.click("Take a seat")

    regular = joined("Cy").open_tab("/")
    regular.type("Game code", "AAAAAA")
    regular.click("Join")
    expect regular.has_text(css("form"), "There's no game with that code.")
    regular.type("Game code", code.lower_ascii())
    regular.click("Join")
    expect becomes_true(2s, () => host.texts(css(".shelf strong")) == ["Ann", "Bo", "Cy"])
    expect not regular.is_visible("Remove Bo") and not regular.is_visible("Call off the game")
  })
}

test "a player is told when the host calls the game off" with test_tabs {
  set_time_limit(2m)
  play(() => {
    [ann, bo] = gather(["Ann", "Bo"])
    (host, guest) = (ann.open_tab(), bo.open_tab())
    host.click("Call off the game")
    host.click("Call it off")
    expect host.address() == "/" and not host.has_text(css("body"), "no game with that code")
    expect becomes_true(2s, () => guest.has_text(css("body"), "It may have been called off."))
  })
}

test "a rematch keeps the host and the bots, and invites the others" with test_tabs {
  set_time_limit(2m)
  play(() => {
    [ann, bo] = gather(["Ann", "Bo"], bots: 2)
    ann.deal()
    expect ann.play_again() fails e and e.message == "Finish this game first."
    ann.move_on_to(:over)
    expect bo.play_again() fails e and e.kind is :forbidden

    (host, guest) = (ann.open_tab(), bo.open_tab())
    host.click("Play again")
    expect host.address() == "/games/{ann.play_again().code}"
    expect becomes_true(3s, () => guest.is_visible("Join the rematch"))
    wait(1s)
    guest.click("Join the rematch")
    guest.click("Take a seat")
    expect guest.texts(css(".shelf strong")) == ["Ann", "Bunsen", "Fizz", "Bo"]
  })
}

test "the offer of a rematch goes when it's called off, and comes back with another"
    with test_tabs {
  set_time_limit(2m)
  play(() => {
    (ann, bo, _, _) = four_with([-3, 3, -1, 2])
    ann.move_on_to(:over)
    tab = bo.open_tab()
    first = ann.play_again()
    expect becomes_true(3s, () => tab.is_visible("Join the rematch"))
    first.call_off()
    expect becomes_true(5s, () => not tab.is_visible("Join the rematch"))
    kill()
    start([])
    tab.reload()
    expect tab.is_visible("The pairs") and not tab.is_visible("Join the rematch")

    second = ann.play_again().code
    expect becomes_true(5s, () => tab.is_visible("Join the rematch"))
    wait(1s)
    tab.click("Join the rematch")
    expect tab.address() == "/games/{second}" and tab.is_visible("Take a seat")
  })
}

test "a rematch that was played without Bo is offered to him until there's another" with test_tabs {
  set_time_limit(2m)
  play(() => {
    (ann, bo, _, _) = four_with([-3, 3, -1, 2])
    ann.move_on_to(:over)
    second = ann.play_again()
    second.add_bots(3)
    second.deal()
    second.move_on_to(:over)

    guest = bo.open_tab()
    guest.click("Join the rematch")
    expect guest.address() == "/games/{second.code}" and guest.texts(css("h1")) == ["Ann's game"]
    expect guest.is_visible("The jars have already been dealt.")
    guest.back()

    host = ann.open_tab()
    host.click("Play again")
    third = host.address()
    expect third != "/games/{ann.code}" and third != "/games/{second.code}"
    wait(3s)
    guest.click("Join the rematch")
    expect guest.address() == third and guest.is_visible("Take a seat")
  })
}

test "a host with no seat keeps the bots in their order for a rematch, and still has no seat"
    with test_tabs {
  set_time_limit(2m)
  play(() => {
    [ed, _, _] = gather(["Ed", "Ann", "Bo"])
    (tab, seats) = (ed.open_tab(), css(".shelf strong"))
    tab.click("Host without playing")
    for _ in 0..3 { tab.click("Add a bot") }
    expect sees(tab, "With 5 players, one will end up without a partner.")
    tab.click("Remove Bunsen")
    tab.click("Add a bot")
    expect tab.texts(seats) == ["Ann", "Bo", "Fizz", "Litmus", "Bunsen"]

    tab.click("Deal the jars")
    ed.move_on_to(:over)
    expect sees(tab, "Play again")
    tab.click("Play again")
    expect tab.texts(seats) == ["Fizz", "Litmus", "Bunsen"]
    expect tab.is_visible("It takes 1 more player.") and tab.is_visible("Take a seat")
  })
}

test "a saved game doesn't offer a rematch that's gone, even if a stranger's game has its code" {
  (ann, mal, now) = (backend.fake_user("ann"), backend.fake_user("mal"), Moment.epoch())
  var db = State {}
  for id in ["ann", "mal"] { db.names.put(id, id) }
  (code, strangers) = (host(ann, edit db, now), host(mal, edit db, now))
  stand_up(ann, edit db, code)  // so that the reveal needs no jars
  finish(edit db, code, now)
  _ = db.games.update(code, game => game.rematch_code = each("BCDFGH", strangers))
  :inside(shown) = board.visit(ann, db, code) else panic("she hosts")
  expect shown.rematch_code is none
}
