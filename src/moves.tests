import tasks
import server/scenarios { anonymous, kill, start }
import ../share/chemistry { Color }
import ./main { play }
import ./party { Friend, four_with, joined }
import ./board

with scenarios

fn colors_seen(friend: Friend) -> List<Color?> { friend.board().tests.map(it => it.color) }

test "a test's color goes by the total, and only its two testers see it" {
  (strength, color) = each((2, Color.pink), (3, Color.purple), (4, Color.green))
  play(() => {
    (ann, bo, cy, di) = four_with([5, -3, strength, -5])
    bo.mix_with(cy)
    expect colors_seen(bo) == [some(color)] and colors_seen(cy) == [some(color)]
    expect colors_seen(ann) == [none] and colors_seen(di) == [none]
    expect di.seat_of(bo).partner == "Cy"
  })
}

test "an invitation alone shows nothing, and only the one who's invited can accept it" {
  play(() => {
    (ann, bo, cy, _) = four_with([-3, 3, -1, 2])
    ann.invite(bo)
    expect ann.seat_of(bo).asking is :i_invite_them and bo.seat_of(ann).asking is :they_invite_me
    expect cy.accept(ann) fails e and e.message == "Ann isn't inviting you any more."
    expect ann.accept(bo) fails e and e.message == "Bo isn't inviting you any more."
    expect ann.board().tests.is_empty()
  })
}

test "an invitation that was withdrawn, replaced or declined can't be accepted" {
  ending = each("withdrawn", "replaced", "declined")
  play(() => {
    (ann, bo, cy, _) = four_with([-3, 3, -1, 2])
    ann.invite(bo)
    match ending {
      "withdrawn" => ann.withdraw()
      "replaced" => ann.invite(cy)
      else => bo.decline(ann)
    }

    expect bo.accept(ann) fails e and e.message == "Ann isn't inviting you any more."
    expect (ann.seat_of(bo).asking is :they_declined) == (ending == "declined")
  })
}

test "an invitation outlasts whatever the other players do" {
  play(() => {
    (ann, bo, cy, di) = four_with([-3, 3, -1, 2])
    ann.invite(bo)
    cy.invite(bo)
    bo.decline(cy)
    for other in [copy bo, copy cy, copy di] { other.withdraw() }

    di.decline(ann)
    cy.mix_with(di)
    expect bo.accept(ann) succeeds
  })
}

test "two who invite each other at the same moment make one test" {
  play(() => {
    (ann, bo, _, _) = four_with([-3, 3, -1, 2])
    _ = tasks.map_index(2, i => if i == 0 { ann.invite(bo) } else { bo.invite(ann) })
    expect colors_seen(ann) == [some(:purple)]
  })
}

test "nobody joins two tests in one round, or tests alone" {
  play(() => {
    (ann, bo, cy, di) = four_with([-3, 3, -1, 2])
    cy.invite(bo)
    ann.mix_with(bo)
    expect cy.seat_of(bo).asking is :nobody
    expect bo.accept(cy) fails e and e.message == "You've already tested this round."
    expect di.invite(ann) fails e and e.message == "Ann has already tested this round."
    expect di.invite(di) fails e and e.message == "You can't mix with yourself."
  })
}

test "someone who accepts three invitations at once is in one test" {
  play(() => {
    (ann, bo, cy, di) = four_with([-3, 3, -1, 2])
    askers = [bo, cy, di]
    for asker in askers { asker.invite(ann) }
    simulate(only: [], () => {
      replies = tasks.map_index(3, i => {
        ann.client.post_call(Server.moves.accept(ann.code, :round(1), askers[i].id))
      })

      expect replies.count(reply => reply.status() == 200) == 1 and ann.board().tests.size == 1
    })
  })
}

test "a stranger can't play, be invited, or see more than the invitation" {
  play(() => {
    ((ann, _, _, _), mal) = (four_with([-3, 3, -1, 2]), joined("Mal"))
    inviting = Server.moves.invite(ann.code, :round(1), ann.id)
    expect mal.send(inviting) fails e and e.message == "You aren't in this game."
    expect anonymous().send(inviting) fails e and e.kind is :signed_out
    expect mal.send(Server.board.visit(ann.code)) is :outside(_)
    expect ann.client.send(Server.moves.invite(ann.code, :round(1), "nobody")) fails e
      and e.message == "That player isn't in this game."
  })
}

test "a test is made once, and keeps its color, through a crash and a repeat" {
  play(() => {
    (ann, bo, _, _) = four_with([-3, 2, -1, 2])
    ann.invite(bo)
    same_call = bo.client.with_header("idempotency-key", "accepting")
    accepting = Server.moves.accept(bo.code, :round(1), ann.id)
    _ = simulate(() => same_call.post_call(accepting))
    kill()
    start([])
    same_call.send(accepting)
    expect colors_seen(ann) == [some(:pink)]
  })
}

test "a player may report any color, and the table can't tell a fib from the truth" {
  said = each(Color.pink, Color.purple, Color.green)
  play(() => {
    (ann, bo, cy, _) = four_with([-3, 3, -1, 2])
    ann.mix_with(bo)
    ann.report(1, said)
    heard = copy cy.board().tests[0]
    expect heard.first.said == said and heard.second.said is none and heard.color is none
  })
}

test "a report is of one's own test, may come late, and can't be changed" {
  play(() => {
    (ann, bo, cy, _) = four_with([-3, 3, -1, 2])
    ann.mix_with(bo)
    expect cy.report(1, :pink) fails e and e.message == "You didn't test in round 1."
    ann.move_on_to(:pairing)
    expect ann.report(2, :pink) fails e and e.message == "You didn't test in round 2."
    ann.report(1, :green)
    expect ann.report(1, :purple) fails e
      and e.message == "You've already told the table that it was green."
    ann.move_on_to(:over)
    expect bo.report(1, :purple) fails e and e.message == "This game is over."
  })
}
