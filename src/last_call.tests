// Scenes in which a host who plays wants to end the pairing off.
import tasks
import test_tabs { BrowserTab, css, role }
import server/scenarios { becomes_true, kill, start, wait }
import ./browsing { sees }
import ./history
import ./main { play }
import ./moves
import ./pace
import ./party { four_with, gather, joined, six_pairing_off, wait_until }

with scenarios

test "a host who plays can't end the pairing off without warning" {
  play(() => {
    (ann, _, _, _, _, _) = six_pairing_off()
    expect ann.move_on() fails e
      and e.kind is :forbidden
      and e.message == "Give the table a last call first."
    expect ann.board().stage == :pairing
  })
}

test "a last call gives the others 60 seconds to pair off" {
  play(() => {
    (ann, _, cy, _, ed, _) = six_pairing_off()
    ann.give_last_call()
    wait(30s)
    ed.accept(cy)
    wait(29s)
    expect ann.move_on() fails e
      and e.message == "The table has 60 seconds from your last call, and they aren't up yet."
    wait(1s)
    ann.move_on()
    expect ann.ranking() == ["1. Cy and Ed: 0", "2. Ann and Bo: 1", "2. Di and Flo: 1"]
  })
}

test "neither a second last call nor a restart moves the end of the 60 seconds" {
  play(() => {
    (ann, _, cy, _, ed, _) = six_pairing_off()
    ann.give_last_call()
    end = Clock.now() + 60s
    wait(40s)
    ann.give_last_call()
    kill()
    start([])
    wait_until(end - 1s)
    expect ann.move_on() fails e and e.kind is :forbidden
    wait_until(end)
    expect ann.board().stage == :pairing and ed.seat_of(cy).asking is :they_invite_me
    ann.move_on()
    expect ann.ranking() == ["1. Ann and Bo: 1", "2. Cy and Di: -6", "3. Ed and Flo: 7"]
  })
}

test "a last call is only the host's to give and to act on, and only at the pairing off" {
  play(() => {
    (ann, bo, _, _) = four_with([-3, 4, -2, -4])
    ann.move_on_to(:round(4))
    expect ann.give_last_call() fails e
      and e.message == "A last call is only for the pairing off, from a host who plays."
    ann.move_on()
    expect bo.give_last_call() fails e and e.message == "Only the host can do that."
    ann.give_last_call()
    wait(2m)
    expect bo.move_on() fails e and e.kind is :forbidden
    expect bo.board().stage == :pairing
  })
}

test "a host with no seat has no last call, and ends the pairing off at once" {
  play(() => {
    [host, _, _, _, _] = gather(["Flo", "Ann", "Bo", "Cy", "Di"])
    host.stand_up()
    host.deal()
    host.move_on_to(:pairing)
    expect host.give_last_call() fails e and e.kind is :forbidden
    host.move_on()
    expect host.board().stage == :over
  })
}

test "the reveal doesn't wait for a last call to run out once everyone is ready" {
  play(() => {
    (ann, _, cy, di, ed, flo) = six_pairing_off()
    ann.give_last_call()
    wait(9s)
    ed.accept(cy)
    di.mix_with(flo)
    expect ann.ranking()[0] == "1. Cy and Ed: 0"
  })
}

test "after ten minutes any player ends the pairing off, with or without a last call" {
  (is_host, is_called) = (each(true, false), each(false, true))
  play(() => {
    (ann, bo, _, _, _, _) = six_pairing_off()
    ender = if is_host { copy ann } else { copy bo }
    wait(9m + 50s)
    if is_called { ann.give_last_call() }
    expect ender.move_on() fails e and e.kind is :forbidden
    wait(10s)
    ender.move_on()
    expect ann.board().stage == :over
  })
}

test "a yes that arrives with the last call and the host's Don't wait is never lost" {
  play(() => {
    (ann, _, cy, _, ed, _) = six_pairing_off()
    simulate(only: [], () => {
      statuses = tasks.map_index(3, i => match i {
        0 => ann.client.post_call(Server.pace.give_last_call(ann.code)).status()
        1 => ann.client.post_call(Server.pace.move_on(ann.code, :pairing)).status()
        else => ed.client.post_call(Server.moves.accept(ed.code, :pairing, cy.id)).status()
      })

      expect statuses == [200, 403, 200] and ed.seat_of(ed).partner == "Cy"
    })
  })
}

test "someone who isn't in the game isn't told of its last call" {
  play(() => {
    (ann, bo, _, _, _, _) = six_pairing_off()
    ann.give_last_call()
    asking = Server.pace.countdown(ann.code)
    expect bo.client.send(asking)?.seconds == 60
    expect joined("Mal").send(asking) fails e and e.kind is :forbidden
  })
}

// ## Through the page

fn counts(tab: BrowserTab, text: Str) -> Bool { tab.texts(role(:timer)) == [text] }

test "all six see the last call and its seconds, and the host can go on once they're up"
    with test_tabs {
  set_time_limit(2m)
  play(() => {
    (ann, bo, cy, di, ed, flo) = six_pairing_off()
    host = ann.open_tab()
    guests = [bo, cy, di, ed, flo].map(friend => friend.open_tab())
    expect not host.is_visible("Don't wait") and not host.is_visible("Last call!")
    expect not guests.any(
      tab => tab.is_visible(role(:button, "Last call")) or tab.is_visible("Last call!")
    )

    host.click("Last call")
    host.click("Give it")
    wait(500ms)
    expect counts(host, "You can end the pairing off in 60 seconds.")
    expect host.is_visible("Last call!") and guests.all(tab => tab.is_visible("Last call!"))
    expect guests.all(tab => counts(tab, "Ann can end the pairing off in 60 seconds."))
    for left in reverse 1..60 {
      words = "Ann can end the pairing off in {left.with_noun("second", "seconds")}."
      expect becomes_true(1100ms, () => counts(guests[0], words))
      expect not host.is_visible("Don't wait") and not host.is_visible(role(:button, "Last call"))
    }

    wait(4s)
    expect guests.all(tab => counts(tab, "Ann can end the pairing off at any moment."))
    expect not guests.any(tab => tab.is_visible("Don't wait"))
    host.click("Don't wait")
    host.click("Go on")
    expect host.is_visible("You and Bo win!") and not host.is_visible("Last call!")
  })
}

test "no second of a last call is drawn out, whenever the server's count comes" with test_tabs {
  set_time_limit(2m)
  lag = each(0ms, 300ms, 700ms, 1200ms)
  play(() => {
    (ann, bo, _, di, ed, _) = six_pairing_off()
    tab = bo.open_tab()
    wait(lag)
    ann.give_last_call()
    expect becomes_true(500ms, () => counts(tab, "Ann can end the pairing off in 60 seconds."))
    end = Clock.now() + 60s + 50ms
    for left in reverse 52..60 {
      wait_until(end - 1s * left)
      expect counts(tab, "Ann can end the pairing off in {left} seconds.")
      wait(600ms)
      di.whisper(ed, "Hurry")
    }
  })
}

test "a tab that's opened late counts only what's left, up to the ten minutes" with test_tabs {
  set_time_limit(2m)
  (before, left) = each((0s, 40), (9m + 30s, 10))
  play(() => {
    (ann, bo, _, _, _, _) = six_pairing_off()
    wait(before)
    ann.give_last_call()
    wait(20s)
    expect counts(bo.open_tab(), "Ann can end the pairing off in {left} seconds.")
  })
}

test "a rematch's last call is counted afresh, in a tab that counted down the first"
    with test_tabs {
  set_time_limit(2m)
  play(() => {
    [ann] = gather(["Ann"], bots: 3)
    ann.deal()
    tab = ann.open_tab()
    ann.move_on_to(:over)
    expect sees(tab, "Play again")
    tab.click("Play again")
    again = ann.play_again()
    again.deal()
    again.move_on_to(:pairing)
    again.give_last_call()
    expect becomes_true(1s, () => tab.title() == "Last call, 60 s! Pairing off")
  })
}

test "a tab in the background tells of a last call, beside any invitation" with test_tabs {
  set_time_limit(2m)
  play(() => {
    (ann, _, _, _, ed, _) = six_pairing_off()
    tab = ed.open_tab()
    tab.hide()
    wait(1s)
    ann.give_last_call()
    expect becomes_true(11s, () => tab.title() == "Last call, 50 s! You're invited! Pairing off")
    wait(55s)
    expect tab.title() == "Last call! You're invited! Pairing off"
    ann.move_on()
    expect becomes_true(10s, () => tab.title() == "The reveal")
  })
}

test "a last call is in sight for someone who's typing at the foot of a phone" with test_tabs {
  set_time_limit(2m)
  play(() => {
    (ann, bo, _, _, _, _) = six_pairing_off()
    tab = bo.open_tab()
    tab.resize(320, 640)
    tab.type("Message", "Hurry up")
    ann.give_last_call()
    wait(1s)
    (bar, notice) = (tab.bounding_box(css(".shell > header")), tab.bounding_box(css(".last-call")))
    expect notice.y >= max(0.0, bar.y + bar.height) and notice.y + notice.height <= 640.0
  })
}

test "a host with no seat is offered Don't wait, and no last call" with test_tabs {
  set_time_limit(2m)
  play(() => {
    [host, _, _, _, _] = gather(["Flo", "Ann", "Bo", "Cy", "Di"])
    host.stand_up()
    host.deal()
    host.move_on_to(:pairing)
    tab = host.open_tab()
    expect tab.is_visible("Don't wait") and not tab.is_visible(role(:button, "Last call"))
  })
}

test "the host can call the game off during a last call, and its title goes with it"
    with test_tabs {
  set_time_limit(2m)
  play(() => {
    (ann, bo, cy, _) = four_with([-3, 3, -1, 2])
    ann.move_on_to(:pairing)
    bo.mix_with(cy)
    tab = bo.open_tab()
    ann.give_last_call()
    wait(10s)
    expect tab.title().starts_with("Last call, ")
    ann.call_off()
    gone = "There's no game with that code. It may have been called off."
    expect becomes_true(5s, () => tab.is_visible(gone))
    expect tab.title() == "Pink, Purple or Green"
    games = bo.client.send(Server.history.mine())
    expect games.open.is_empty() and games.past.is_empty()
  })
}
