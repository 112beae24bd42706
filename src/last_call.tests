// Scenes in which a host who plays wants to end the pairing off.
import tasks
import server/scenarios { kill, start, wait }
import ./dealer { Dealer }
import ./main { play }
import ./lobby
import ./moves
import ./pace
import ./party { Friend, four_with, gather }
import ./results { ranking }

with scenarios

// The pairing off has just begun. Ann, who hosts, has paired with Bo at +1. Cy has invited Ed, and
// they would total 0.
fn six_pairing_off() -> (Friend, Friend, Friend, Friend, Friend, Friend) {
  [ann, bo, cy, di, ed, flo] = gather(["Ann", "Bo", "Cy", "Di", "Ed", "Flo"]) else panic("six")
  Dealer.fill.answer_next([-3, 4, -2, -4, 2, 5])
  ann.deal()
  ann.move_on_to(:pairing)
  ann.mix_with(bo)
  cy.invite(ed)
  (ann, bo, cy, di, ed, flo)
}

test "a host who plays can't end the pairing off without warning" {
  play(() => {
    (ann, _, _, _, _, _) = six_pairing_off()
    expect ann.move_on() fails e
      and e.kind is :forbidden
      and e.message == "Give the table a last call first."
    expect ann.board().stage == :pairing
  })
}

test "a last call gives the others 60 seconds to pair off" {
  play(() => {
    (ann, _, cy, _, ed, _) = six_pairing_off()
    ann.give_last_call()
    wait(30s)
    ed.accept(cy)
    wait(29s)
    expect ann.move_on() fails e
      and e.message == "The table has 60 seconds from your last call, and they aren't up yet."
    wait(1s)
    ann.move_on()
    expect ranking(ann) == ["1. Cy and Ed: 0", "2. Ann and Bo: 1", "2. Di and Flo: 1"]
  })
}

test "neither a second last call nor a restart moves the end of the 60 seconds" {
  play(() => {
    (ann, _, cy, _, ed, _) = six_pairing_off()
    ann.give_last_call()
    end = Clock.now() + 60s
    wait(40s)
    ann.give_last_call()
    kill()
    start([])
    wait(end - 1s - Clock.now())
    expect ann.move_on() fails e and e.kind is :forbidden
    wait(end - Clock.now())
    expect ann.board().stage == :pairing and ed.seat_of(cy).asking is :they_invite_me
    ann.move_on()
    expect ranking(ann) == ["1. Ann and Bo: 1", "2. Cy and Di: -6", "3. Ed and Flo: 7"]
  })
}

test "a last call is only the host's to give and to act on, and only at the pairing off" {
  play(() => {
    (ann, bo, _, _) = four_with([-3, 4, -2, -4])
    ann.move_on_to(:round(4))
    expect ann.give_last_call() fails e
      and e.message == "A last call is only for the pairing off, from a host who plays."
    ann.move_on()
    expect bo.give_last_call() fails e and e.message == "Only the host can do that."
    ann.give_last_call()
    wait(2m)
    expect bo.move_on() fails e and e.kind is :forbidden
    expect bo.board().stage == :pairing
  })
}

test "a host with no seat has no last call, and ends the pairing off at once" {
  play(() => {
    host = copy gather(["Flo", "Ann", "Bo", "Cy", "Di"])[0]
    host.client.send(Server.lobby.stand_up(host.code))
    host.deal()
    host.move_on_to(:pairing)
    expect host.give_last_call() fails e and e.kind is :forbidden
    host.move_on()
    expect host.board().stage == :over
  })
}

test "the reveal doesn't wait for a last call to run out once everyone is ready" {
  play(() => {
    (ann, _, cy, di, ed, flo) = six_pairing_off()
    ann.give_last_call()
    wait(9s)
    ed.accept(cy)
    di.mix_with(flo)
    expect ranking(ann)[0] == "1. Cy and Ed: 0"
  })
}

test "after ten minutes any player ends the pairing off, with or without a last call" {
  (is_host, is_called) = (each(true, false), each(false, true))
  play(() => {
    (ann, bo, _, _, _, _) = six_pairing_off()
    ender = if is_host { copy ann } else { copy bo }
    wait(9m + 50s)
    if is_called { ann.give_last_call() }
    expect ender.move_on() fails e and e.kind is :forbidden
    wait(10s)
    ender.move_on()
    expect ann.board().stage == :over
  })
}

test "a yes that arrives with the last call and the host's Don't wait is never lost" {
  play(() => {
    (ann, _, cy, _, ed, _) = six_pairing_off()
    simulate(only: [], () => {
      statuses = tasks.map_index(3, i => match i {
        0 => ann.client.post_call(Server.pace.give_last_call(ann.code)).status()
        1 => ann.client.post_call(Server.pace.move_on(ann.code, :pairing)).status()
        else => ed.client.post_call(Server.moves.accept(ed.code, :pairing, cy.id)).status()
      })

      expect statuses == [200, 403, 200] and ed.seat_of(ed).partner == "Cy"
    })
  })
}
