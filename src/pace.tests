import tasks
import server/scenarios { wait }
import ./main { play }
import ./party { four_with }
import ./moves

with scenarios

test "a round ends when the last player is ready, and its invitations lapse" {
  play(() => {
    (ann, bo, cy, di) = four_with([-3, 3, -1, 2])
    ann.invite(bo)
    for friend in [copy ann, copy bo, copy cy] { friend.set_ready(true) }
    cy.set_ready(false)
    di.set_ready(true)
    expect ann.board().stage == :round(1)
    expect ann.board().seats.map(seat => seat.is_ready) == [true, true, false, true]

    cy.set_ready(true)
    expect ann.board().stage == :round(2) and not ann.board().seats.any(seat => seat.is_ready)
    expect bo.accept(ann) fails e and e.message == "Ann isn't inviting you any more."
  })
}

test "a new test gives both testers time to look at it, even if they were ready" {
  play(() => {
    (ann, bo, _, _) = four_with([-3, 3, -1, 2])
    ann.invite(bo)
    ann.set_ready(true)
    bo.set_ready(true)
    bo.accept(ann)
    expect not ann.board().seats.any(seat => seat.is_ready)
  })
}

test "presses that arrive together end just one round" {
  play(() => {
    (ann, bo, cy, di) = four_with([-3, 3, -1, 2])
    friends = [copy ann, bo, cy, di]
    simulate(only: [], () => {
      _ = tasks.map_index(6, i => {
        if i >= 4 {
          return ann.client.post_call(Server.pace.move_on(ann.code, :round(1)))
        }

        friends[i].client.post_call(Server.pace.set_ready(ann.code, :round(1), true))
      })

      expect ann.board().stage == :round(2) and not ann.board().seats.any(seat => seat.is_ready)
    })
  })
}

test "a player may only move the game on once a stage has lasted ten minutes" {
  play(() => {
    (_, bo, _, _) = four_with([-3, 3, -1, 2])
    wait(9m)
    expect not bo.client.send(Server.pace.may_move_on(bo.code))
    expect bo.move_on() fails e and e.kind is :forbidden
    wait(61s)
    expect bo.client.send(Server.pace.may_move_on(bo.code))
    bo.move_on()
    expect bo.move_on() fails e and e.kind is :forbidden
    expect bo.board().stage == :round(2)
  })
}

test "a yes to a test that arrives late isn't a yes to pairing off for good" {
  play(() => {
    (ann, bo, _, _) = four_with([-3, 3, -1, 2])
    ann.move_on_to(:pairing)
    ann.invite(bo)
    expect bo.client.send(Server.moves.accept(bo.code, :round(4), ann.id)) fails e
      and e.message == "Too late: the game has moved on to pairing off."
    expect bo.seat_of(bo).partner is none
  })
}

test "the game ends once everyone has paired off, and then takes no more moves" {
  play(() => {
    (ann, bo, cy, di) = four_with([-3, 3, -1, 2])
    ann.move_on_to(:pairing)
    ann.mix_with(bo)
    expect cy.invite(ann) fails e and e.message == "Ann has already paired off."
    expect ann.board().stage == :pairing
    cy.mix_with(di)
    expect ann.board().stage == :over
    expect ann.invite(cy) fails e and e.message == "This game is over."
    expect ann.move_on() fails e and e.message == "This game is over."
    expect ann.call_off() fails e and e.message == "This game is over, and its result stands."
  })
}
