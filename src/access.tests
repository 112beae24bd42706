import calls { Seen }
import server/access_test { Customer }
import server/scenarios { Reply, wait }
import server/two_worlds
import ../share/chemistry { Strength }
import ../share/stage { Stage }
import ./main { play }
import ./party { Friend, four_with, gather, joined, new_table }
import ./deal
import ./dealer { Dealer }
import ./moves
import ./tips
import ./whispers

// This fails if a user can see or change what's another's. It finds each export by itself.
test "each route keeps users apart" with scenarios {
  set_time_limit(5m)
  access_test.run(play, set_up_users, [
    :shared("/_calls/account/join"),
    // A code is an invitation, so these two work for whoever has it.
    :shared("/_calls/board/visit"),
    :shared("/_calls/lobby/sit_down"),
  ])
}

// These two play a scene twice, changing only a secret, and fail if any route then sends an
// outsider something different. Here Ann and Di see pink both times, but Bo and Cy don't.
test "nothing tells a player or the host a strength, or another test's color" with scenarios {
  set_time_limit(5m)
  two_worlds.run(play, worlds => {
    [ann, bo, cy, di] = gather(["Ann", "Bo", "Cy", "Di"])
    _ = worlds.secretly_either(
      owner: bo.client,
      outsiders: [copy ann.client, copy di.client, joined("Mal")],
      () => post_deal(ann, [-5, 3, -3, 1]),
      () => post_deal(ann, [2, 4, -1, -3]),
    )

    bo.mix_with(cy)
    ann.mix_with(di)
    bo.report(1, :purple)
    ann.report(1, :green)
    bo.tip(ann, 1, :green)  // This is true in just one of the worlds.
    ann.move_on()
    cy.invite(di)
    di.decline(cy)
  })
}

// Bo and the bot cancel out in one world, and make green in the other. The bot fibs "pink" in both.
test "nothing tells the others what a bot saw, at any stage up to the reveal" with scenarios {
  set_time_limit(5m)
  last_stage = each(Stage.round(4), Stage.pairing)
  two_worlds.run(play, worlds => {
    [ann, bo, cy] = gather(["Ann", "Bo", "Cy"], bots: 1)
    _ = worlds.secretly_either(
      owner: bo.client,
      outsiders: [copy ann.client, copy cy.client, joined("Mal")],
      () => post_deal(ann, [-5, 3, 1, -3]),
      () => post_deal(ann, [2, 4, -3, -1]),
    )

    bo.invite(bo.bot("Bunsen"))
    for _ in 0..2 { Random.below.answer_next(0) }
    wait(10s)
    expect ann.board().tests[0].second.said == some(:pink)
    ann.mix_with(cy)
    pry(ann, bo)
    ann.move_on_to(last_stage)
    if last_stage is :pairing { ann.give_last_call() }
    wait(10s)
  })
}

fn post_deal(host: Friend, strengths: List<Strength>) -> Reply {
  Dealer.fill.answer_next(strengths)
  players = Seen.of(host.board().seats.map(seat => seat.id))
  host.client.post_call(Server.deal.start(host.code, players))
}

// The outsiders try every route when the scene ends, and an invitation lapses with its round.
test "nothing tells the others that one player has invited another" with scenarios {
  set_time_limit(5m)
  round_ends = each(false, true)
  two_worlds.run(play, worlds => {
    (ann, bo, cy, di) = four_with([-3, 3, -1, 2])
    ann.move_on()
    _ = worlds.secretly(
      owner: cy.client,
      outsiders: [copy ann.client, copy di.client],
      () => bo.client.post_call(Server.moves.invite(bo.code, :round(2), cy.id)),
    )

    _ = cy.board()
    for other in [bo, cy] {
      _ = di.client.post_call(Server.moves.accept(di.code, :round(2), other.id))
      di.decline(other)
      pry(di, other)
      di.invite(other)
      di.withdraw()
    }

    _ = di.client.post_call(Server.moves.report(di.code, 2, :pink))
    di.set_ready(true)
    if round_ends { ann.move_on() }
  })
}

// These are refused or not by what has been said so far, so they could give that away.
fn pry(outsider: Friend, other: Friend) {
  (client, code) = (outsider.client, outsider.code)
  for number in 0..=2 {
    _ = client.post_call(Server.whispers.mark_read(code, other.id, number))
  }

  _ = client.post_call(Server.tips.give(code, other.id, 1, :pink))
}

// Bo and Cy are in on it. What comes next would show a gap if anything counted their whisper.
test "nothing tells the others or the host of a whisper, even after the reveal" with scenarios {
  set_time_limit(5m)
  is_revealed = each(false, true)
  two_worlds.run(play, worlds => {
    (ann, bo, cy, di) = four_with([-3, 3, -1, 2])
    bo.mix_with(di)
    _ = worlds.secretly(
      owner: cy.client,
      outsiders: [copy ann.client, copy di.client],
      () => bo.client.post_call(Server.whispers.send(bo.code, cy.id, "Psst")),
    )

    for other in [bo, cy] { pry(di, other) }
    ann.move_on()
    bo.tip(cy, 1, :pink)
    bo.tip(ann, 1, :pink)
    bo.whisper(di, "Hello")
    bo.say("Hello, all")
    if is_revealed { ann.move_on_to(:over) }
    _ = cy.lines_with(bo)
  })
}

test "nothing tells the others or the host of a tip before the reveal" with scenarios {
  set_time_limit(5m)
  two_worlds.run(play, worlds => {
    (ann, bo, cy, di) = four_with([-3, 3, -1, 2])
    bo.mix_with(di)
    _ = worlds.secretly(
      owner: cy.client,
      outsiders: [copy ann.client, copy di.client],
      () => bo.client.post_call(Server.tips.give(bo.code, cy.id, 1, :pink)),
    )

    bo.tip(ann, 1, :green)
    for other in [bo, cy] { pry(di, other) }
    ann.move_on_to(:pairing)
    take_turn(ann, di)
  })
}

test "nothing tells a sender what has been read" with scenarios {
  set_time_limit(5m)
  two_worlds.run(play, worlds => {
    (ann, bo, _, _) = four_with([-3, 3, -1, 2])
    ann.whisper(bo, "Psst")
    _ = worlds.secretly(
      owner: bo.client,
      outsiders: [copy ann.client],
      () => bo.client.post_call(Server.whispers.mark_read(bo.code, ann.id, 1)),
    )

    ann.whisper(bo, "Are you there?")
    ann.move_on()
    pry(ann, bo)
  })
}

// By then the others see a note on Bo's card, which mustn't go or start again.
test "a quiet player's note tells the others of no invitation or whisper" with scenarios {
  set_time_limit(5m)
  is_whisper = each(false, true)
  two_worlds.run(play, worlds => {
    (ann, bo, cy, di) = four_with([-3, 3, -1, 2])
    wait(3m + 10s)
    _ = worlds.secretly(
      owner: cy.client,
      outsiders: [copy ann.client, copy di.client],
      () => if is_whisper {
        bo.client.post_call(Server.whispers.send(bo.code, cy.id, "Psst"))
      } else {
        bo.client.post_call(Server.moves.invite(bo.code, :round(1), cy.id))
      },
    )

    expect ann.notes() == "Bo 3, Cy 3, Di 3" and di.notes() == "Ann 3, Bo 3, Cy 3"
    pry(di, bo)
    take_turn(ann, di)
    ann.move_on()
  })
}

// This is called for each of two hosts, on one server. Each plays a game, and opens another.
fn set_up_users(name: Str) -> Customer {
  (user, signed_out) = (joined(name), joined("old-{name}"))
  expect signed_out.post("/_calls/sign_out", "").status() == 204

  others = ["b", "c", "d"].map(letter => joined("{letter}-{name}"))
  [host, partner, listener, _] = new_table([user] + others) else panic("four friends")
  host.say("Hello from {name}")
  host.deal()
  take_turn(host, partner)
  host.report(1, :pink)
  _ = host.notes()
  host.whisper(listener, "Psst from {name}")
  listener.whisper(host, "Psst to {name}")
  host.mark_read(listener, 2)
  host.tip(listener, 1, :green)
  host.move_on_to(:pairing)
  take_turn(host, listener)
  host.move_on_to(:over)
  _ = host.play_again()
  Customer { people: [user], refused: [(signed_out, "/_calls/account/my_name")] }
}

// Makes every kind of move once, which shows the test what a request that works looks like.
fn take_turn(host: Friend, friend: Friend) {
  host.set_ready(true)
  host.set_ready(false)
  host.invite(friend)
  host.withdraw()
  friend.invite(host)
  host.decline(friend)
  friend.mix_with(host)
}
