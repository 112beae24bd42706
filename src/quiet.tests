// Who is counted as quiet, and from when.
import tasks
import server/backend
import server/scenarios { kill, start, wait }
import ./game { Game }
import ./main { play }
import ./moves
import ./pace
import ./party { four_with, gather, joined }
import ./samples { game_code, sample_game, sample_state }
import ./talk

with scenarios

test "the count starts at the deal, and is in whole minutes from two" {
  play(() => {
    [ann, bo, _] = gather(["Ann", "Bo", "Cy"], bots: 1)
    bo.say("Hello")
    wait(5m)
    expect ann.notes() == ""
    ann.deal()
    wait(119s)
    expect ann.notes() == ""
    wait(1s)
    expect ann.notes() == "Bo 2, Cy 2" and bo.notes() == "Ann 2, Cy 2"
    wait(59s)
    expect ann.notes() == "Bo 2, Cy 2"
    wait(1s)
    expect ann.notes() == "Bo 3, Cy 3"
  })
}

type Sign = report | talk | ready_and_back | not_ready

test "a report, a line of talk or a word on being ready starts just that player's count again" {
  sign = each(Sign.report, Sign.talk, Sign.ready_and_back, Sign.not_ready)
  play(() => {
    (ann, bo, cy, _) = four_with([-3, 3, -1, 2])
    bo.mix_with(cy)
    wait(3m)
    match sign {
      :report => bo.report(1, :pink)
      :talk => bo.say("Back in a moment")
      :ready_and_back => for is_ready in [true, false] { bo.set_ready(is_ready) }
      :not_ready => bo.set_ready(false)
    }

    expect ann.notes() == "Cy 3, Di 3"
    wait(2m)
    expect ann.notes() == "Bo 2, Cy 5, Di 5"
  })
}

test "a test counts for both of its players from when it's made, even with a bot" {
  play(() => {
    [ann, bo, cy, di] = gather(["Ann", "Bo", "Cy", "Di"], bots: 1)
    ann.deal()
    bo.invite(cy)
    wait(3m)
    cy.accept(bo)
    di.invite(di.bot("Bunsen"))
    wait(2m + 5s)
    expect ann.notes() == "Bo 2, Cy 2, Di 2" and di.notes() == "Ann 5, Bo 2, Cy 2"
  })
}

test "a new stage starts the count again for those who were ready, and whoever moved it on" {
  is_host = each(true, false)
  play(() => {
    (ann, bo, cy, _) = four_with([-3, 3, -1, 2])
    cy.set_ready(true)
    wait(10m)
    expect ann.notes() == "Bo 10, Di 10"
    if is_host { ann.move_on() } else { bo.move_on() }
    wait(2m)
    expect cy.notes() == if is_host { "Ann 2, Bo 12, Di 12" } else { "Ann 12, Bo 2, Di 12" }
    expect ann.notes().contains("Cy 2")
  })
}

test "a last call counts for the host, a pair is never quiet, and nobody is at the reveal" {
  play(() => {
    (ann, bo, cy, di) = four_with([-3, 3, -1, 2])
    ann.move_on_to(:pairing)
    bo.mix_with(cy)
    wait(3m)
    expect di.notes() == "Ann 3"
    ann.give_last_call()
    wait(2m)
    expect di.notes() == "Ann 2" and bo.notes() == "Ann 2, Di 5"
    ann.move_on()
    wait(5m)
    expect bo.notes() == ""
  })
}

test "a refused move, another game and a restart make no difference" {
  play(() => {
    (ann, bo, cy, _) = four_with([-3, 3, -1, 2])
    wait(3m)
    expect bo.report(1, :pink) fails _
    expect bo.accept(cy) fails _
    expect bo.move_on() fails _
    expect bo.client.send(Server.pace.set_ready(bo.code, :round(2), false)) fails _
    bo.host_another().say("Anyone here?")
    kill()
    start([])
    expect ann.notes() == "Bo 3, Cy 3, Di 3"
  })
}

test "someone who isn't in the game isn't told who is quiet" {
  play(() => {
    (ann, _, _, _) = four_with([-3, 3, -1, 2])
    wait(3m)
    expect joined("Mal").send(Server.quiet.notes(ann.code)) fails e and e.kind is :forbidden
  })
}

test "a line of talk that comes with a test and the host's Don't wait loses neither" {
  play(() => {
    (ann, bo, cy, di) = four_with([-3, 3, -1, 2])
    cy.invite(di)
    wait(3m)
    simulate(only: [], () => {
      statuses = tasks.map_index(3, i => match i {
        0 => bo.client.post_call(Server.talk.say(bo.code, "Wait for me")).status()
        1 => ann.client.post_call(Server.pace.move_on(ann.code, :round(1))).status()
        else => di.client.post_call(Server.moves.accept(di.code, :round(1), cy.id)).status()
      })

      is_tested = statuses[2] == 200
      expect statuses[..2] == [200, 200] and ann.board().stage == :round(2)
      expect ann.board().tests.size == (if is_tested { 1 } else { 0 })
      expect ann.notes() == if is_tested { "" } else { "Cy 3, Di 3" }
    })
  })
}

// An earlier release's row is read with the defaults, so it has no times.
test "in a game that's already saved, the count starts with its stage and runs on into the next" {
  (began, ann) = (Moment.epoch() + 1h, backend.fake_user("ann"))
  saved = sample_game(:round(3), ["ann", "bo", "cy", "di"])
  var db = sample_state(Game { ..saved, stage_began: began, ready: ["cy"] }, [-3, 3, -1, 2])
  expect notes(ann, db, began + 7m + 30s, game_code).map(it => "{it.player_id} {it.minutes}")
    == ["bo 7", "di 7"]
  pace.move_on(ann, edit db, began + 8m, game_code, :round(3))
  expect notes(ann, db, began + 10m, game_code).map(it => "{it.player_id} {it.minutes}")
    == ["bo 10", "cy 2", "di 10"]
}

// ## Private moves

test "an invitation and its no each count only for the player who gets it" {
  play(() => {
    (ann, bo, cy, di) = four_with([-3, 3, -1, 2])
    wait(3m)
    bo.invite(cy)
    expect cy.notes() == "Ann 3, Di 3" and ann.notes() == "Bo 3, Cy 3, Di 3"
    wait(2m)
    for guest in [cy, di] { guest.decline(bo) }

    expect bo.notes() == "Ann 5, Di 5" and ann.notes() == "Bo 5, Cy 5, Di 5"
    ann.move_on()
    expect cy.notes() == "Bo 2, Di 5" and di.notes() == "Bo 5, Cy 5"
  })
}

test "a guest hears the same whether an invitation is taken back or replaced, and nothing after a no" {
  (is_replaced, is_declined) = (each(false, true), each(false, true))
  play(() => {
    (ann, bo, cy, di) = four_with([-3, 3, -1, 2])
    bo.invite(cy)
    if is_declined { cy.decline(bo) }

    wait(3m)
    if is_replaced { bo.invite(di) } else { bo.withdraw() }
    expect cy.notes() == if is_declined { "Ann 3, Bo 3, Di 3" } else { "Ann 3, Di 3" }
    expect ann.notes() == "Bo 3, Cy 3, Di 3"
  })
}

test "a whisper or a tip counts only for its listener, and reading it counts for nobody" {
  is_tip = each(false, true)
  play(() => {
    (ann, bo, cy, di) = four_with([-3, 3, -1, 2])
    bo.mix_with(di)
    wait(3m)
    if is_tip { bo.tip(cy, 1, :pink) } else { bo.whisper(cy, "Psst") }
    expect cy.notes() == "Ann 3, Di 3" and ann.notes() == "Bo 3, Cy 3, Di 3"
    wait(2m)
    cy.mark_read(bo, 1)
    expect bo.tip(cy, 2, :pink) fails _
    expect cy.notes() == "Ann 5, Bo 2, Di 5" and bo.notes() == "Ann 5, Cy 5, Di 5"
  })
}
