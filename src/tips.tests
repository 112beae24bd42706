import tasks
import server/scenarios { kill, start, wait }
import ../share/chemistry { Color }
import ./main { play }
import ./party { Friend, five_in_round_one, gather, joined, wait_until }

with scenarios

// The tips that a friend can see, as in "Ann to Cy: 1 green".
fn tips_for(friend: Friend) -> List<Text> {
  names = Map.of(friend.board().seats, seat => (copy seat.id, copy seat.name))
  friend.client.send(Server.tips.known(friend.code)).map(
    it => "{names.get(it.from) else "?"} to {names.get(it.to) else "?"}: {it.round} {it.color.name}"
  )
}

test "a tip is seen by its two players, and at the reveal by everyone" {
  play(() => {
    (ann, bo, cy, di, ed) = five_in_round_one()
    for friend in [ann, bo] { friend.report(1, :pink) }
    ann.tip(cy, 1, :green)
    ann.tip(di, 1, :purple)
    expect tips_for(ann) == ["Ann to Cy: 1 green", "Ann to Di: 1 purple"]
    expect tips_for(cy) == ["Ann to Cy: 1 green"] and cy.board().tests[0].color is none
    expect tips_for(bo).is_empty() and tips_for(ed).is_empty()

    ann.move_on_to(:round(3))
    cy.tip(ed, 1, :green)
    cy.report(1, :pink)
    ann.move_on_to(:pairing)
    expect tips_for(ed) == ["Cy to Ed: 1 green"] and tips_for(bo).is_empty()

    ann.move_on_to(:over)
    for friend in [ann, bo, cy, di, ed] {
      expect tips_for(friend) == ["Ann to Cy: 1 green", "Ann to Di: 1 purple", "Cy to Ed: 1 green"]
    }

    expect bo.tip(ed, 1, :pink) fails e and e.message == "This game is over."
  })
}

test "there's one tip for each sender, test and listener, and none for a partner in that test" {
  play(() => {
    (ann, bo, cy, _, ed) = five_in_round_one()
    ann.tip(cy, 1, :green)
    expect ann.tip(cy, 1, :pink) fails e
      and e.message == "You've already told Cy that it was green."
    expect ann.tip(bo, 1, :pink) fails e
      and e.message == "Bo made that test with you, and saw its color."
    expect ed.tip(ann, 1, :pink) fails e and e.message == "You didn't test in round 1."

    cy.tip(ann, 1, :pink)
    ann.move_on()
    expect ann.tip(cy, 2, :pink) fails e and e.message == "You didn't test in round 2."
    ann.mix_with(ed)
    for listener in [bo, cy] { ann.tip(listener, 2, :purple) }
    expect cy.lines_with(ann) == ["< round 1: green", "> round 1: pink", "< round 2: purple"]
  })
}

test "a host with no seat sees the tips only at the reveal" {
  play(() => {
    [flo, ann, bo, cy, _] = gather(["Flo", "Ann", "Bo", "Cy", "Di"])
    flo.stand_up()
    flo.deal()
    ann.mix_with(bo)
    ann.tip(cy, 1, :green)
    flo.move_on_to(:pairing)
    expect tips_for(flo).is_empty()
    flo.move_on()
    expect tips_for(flo) == ["Ann to Cy: 1 green"]
    expect joined("Mal").send(Server.tips.known(flo.code)) fails e and e.kind is :forbidden
  })
}

test "a tip keeps its place, is unread like a whisper, and outlasts 50 of them and a restart" {
  play(() => {
    (ann, _, cy, _, _) = five_in_round_one()
    ann.tip(cy, 1, :green)
    for number in 1..=55 { ann.whisper(cy, "{number}") }
    kill()
    start([])
    expect cy.lines_with(ann) == ["< round 1: green"] + List.filled_by(50, i => "< {i + 6}")
    expect [cy.unread_from(ann), ann.unread_from(cy)] == [51, 0]

    cy.tip(ann, 1, :pink)
    cy.whisper(ann, "Thanks")
    expect ann.lines_with(cy)[49..] == ["> 55", "< round 1: pink", "< Thanks"]
  })
}

test "of two tips that race for one test and listener, just one is given" {
  play(() => {
    (ann, _, cy, _, _) = five_in_round_one()
    simulate(only: [], () => {
      statuses = tasks.map_index(
        2,
        i => ann.client.post_call(Server.tips.give(ann.code, cy.id, 1, Color.all[i])).status(),
      )
      winner = statuses.find(200) else panic("one is given")
      expect statuses.count(it => it == 200) == 1
      expect tips_for(cy) == ["Ann to Cy: 1 {Color.all[winner].name}"]
    })
  })
}

test "whispers, tips and reading leave an invitation, readiness and a last call as they were" {
  play(() => {
    (ann, bo, cy, di, ed) = five_in_round_one()
    ann.move_on_to(:pairing)
    ann.mix_with(bo)
    cy.invite(ed)
    di.set_ready(true)
    ann.give_last_call()
    end = Clock.now() + 60s
    boards = [ann, bo, cy, di, ed].map(friend => friend.board())

    wait(30s)
    di.whisper(ed, "Not Cy")
    bo.whisper(cy, "Hurry")
    di.tip(ed, 1, :pink)
    ed.mark_read(di, 2)
    expect [ann, bo, cy, di, ed].map(friend => friend.board()) == boards
    wait_until(end - 1s)
    expect ann.move_on() fails e and e.kind is :forbidden
    wait_until(end)
    ann.move_on()
  })
}
