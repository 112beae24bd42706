import json { Json }
import tasks
import server/backend
import server/scenarios { kill, start }
import ../share/stage { Stage }
import ./lobby
import ./main { play }
import ./party { four_with, gather, joined, sit_down }
import ./samples { sample_game }
import ./tips

with scenarios

test "two players have one conversation, oldest first, from the deal to after the reveal" {
  play(() => {
    (ann, bo, cy, _) = four_with([-3, 3, -1, 2])
    ann.whisper(bo, "Let's both say pink")
    ann.move_on_to(:pairing)
    bo.whisper(ann, "Agreed")
    ann.move_on_to(:over)
    bo.whisper(ann, "Well played")
    expect ann.lines_with(bo) == ["> Let's both say pink", "< Agreed", "< Well played"]
    expect bo.lines_with(ann) == ["< Let's both say pink", "> Agreed", "> Well played"]
    expect cy.lines_with(ann).is_empty() and bo.lines_with(cy).is_empty()
    expect cy.table_talk().is_empty()
  })
}

test "a whisper has up to 280 characters, and isn't blank" {
  play(() => {
    (ann, bo, _, _) = four_with([-3, 3, -1, 2])
    for text in ["", "  ", "\u{3000}", "é".repeat(281)] {
      arguments = json.encode(Unchecked { code: ann.code, player_id: bo.id, text })
      reply = ann.client.post("/_calls/whispers/send", arguments)
      expect reply.status() == 400
        and reply.body.contains("Say something, in up to 280 characters.")
    }

    ann.whisper(bo, "é".repeat(280))
    expect bo.lines_with(ann) == ["< {"é".repeat(280)}"]
  })
}

data Unchecked { code: Text, player_id: Text, text: Text }

Unchecked is Json

test "only people with seats whisper or tip, and only once the jars are dealt" {
  play(() => {
    [flo, ann, bo, _] = gather(["Flo", "Ann", "Bo", "Cy"])
    mal = sit_down(joined("Mal"), flo.code)
    for leaver in [flo, mal] { leaver.stand_up() }
    flo.add_bots(1)
    bot = flo.bot("Bunsen")
    expect ann.whisper(bo, "Hi") fails e and e.message == "The jars haven't been dealt yet."
    expect ann.tip(bo, 1, :pink) fails e and e.message == "The jars haven't been dealt yet."

    flo.deal()
    ann.mix_with(bo)
    for stage in [Stage.round(1), :pairing, :over] {
      flo.move_on_to(stage)
      for (from, to, reason) in [
        (ann, ann, "You can't whisper to yourself, or tip yourself off."),
        (ann, bot, "Bots don't send or get whispers or tips."),
        (ann, flo, "A host with no seat doesn't get whispers or tips."),
        (flo, ann, "You don't have a jar in this game."),
        (ann, mal, "That player isn't in this game."),
        (mal, ann, "You aren't in this game."),
      ] {
        expect from.whisper(to, "Hi") fails e and e.message == reason
        expect from.tip(to, 1, :pink) fails e and e.message == reason
        expect from.lines_with(to) fails e and e.message == reason
        expect from.mark_read(to, 0) fails e and e.message == reason
      }

      ann.whisper(bo, "Hi")
      counts = [ann, flo].map(friend => friend.client.send(Server.whispers.unread(flo.code)))
      expect counts.map(it => it.size) == [2, 0]
    }
  })
}

test "a conversation keeps its last 50 whispers through a restart, and pushes out nothing else" {
  play(() => {
    (ann, bo, cy, _) = four_with([-3, 3, -1, 2])
    ann.say("Hello")
    ann.whisper(bo, "Let's both say pink")
    for number in 1..=55 { ann.whisper(cy, "{number}") }
    kill()
    start([])
    expect cy.lines_with(ann) == List.filled_by(50, i => "< {i + 6}")
    expect bo.lines_with(ann) == ["< Let's both say pink"]
    expect cy.table_talk() == ["Hello"]
  })
}

test "calling a game off removes its conversations, and no other game's" {
  (ann, dealt) = (backend.fake_user("ann"), sample_game(:round(1), ["ann", "bo", "cy"]))
  var db = State {}
  for code in ["GONE", "KEPT"] { db.games.put(code, dealt) }
  for (code, to) in [("GONE", "bo"), ("GONE", "cy"), ("KEPT", "bo")] {
    send(ann, edit db, Moment.epoch(), code, to, "Hi")
  }

  lobby.call_off(ann, edit db, "GONE")
  expect db.conversations.all().map(row => row.key().0) == ["KEPT"]
}

test "a rematch starts with no whispers or tips, and the old game keeps its own" {
  play(() => {
    (ann, bo, cy, di) = four_with([-3, 3, -1, 2])
    ann.whisper(bo, "Hi")
    ann.mix_with(cy)
    ann.tip(bo, 1, :green)
    ann.move_on_to(:over)
    code = ann.play_again().code
    again = [ann, bo, cy, di].map(friend => sit_down(friend.client, code))
    again[0].deal()
    expect again[1].lines_with(ann).is_empty() and again[1].unread_from(ann) == 0
    expect bo.client.send(Server.tips.known(code)).is_empty()
    expect bo.lines_with(ann) == ["< Hi", "< round 1: green"]
  })
}

// ## Reading

test "what's unread is the other's kept whispers, after the last one that was shown" {
  play(() => {
    (ann, bo, cy, _) = four_with([-3, 3, -1, 2])
    for number in 1..=55 { ann.whisper(bo, "{number}") }
    expect [bo.unread_from(ann), bo.unread_from(cy), ann.unread_from(bo)] == [50, 0, 0]
    bo.whisper(ann, "Slow down")
    expect [bo.unread_from(ann), ann.unread_from(bo)] == [49, 1]

    bo.mark_read(ann, 53)
    bo.mark_read(ann, 20)  // from a tab that's behind
    expect bo.mark_read(ann, 57) fails e and e.message == "That hasn't been said yet."
    kill()
    start([])
    expect [bo.unread_from(ann), ann.unread_from(bo)] == [2, 1]
  })
}

test "when both whisper and read at once, nothing is lost, and nothing new counts as read" {
  play(() => {
    (ann, bo, _, _) = four_with([-3, 3, -1, 2])
    ann.whisper(bo, "First")
    simulate(only: [], () => {
      statuses = tasks.map_index(3, i => match i {
        0 => ann.client.post_call(Server.whispers.send(ann.code, bo.id, "Second")).status()
        1 => bo.client.post_call(Server.whispers.send(bo.code, ann.id, "Reply")).status()
        else => bo.client.post_call(Server.whispers.mark_read(bo.code, ann.id, 1)).status()
      })

      expect statuses == [200, 200, 200]
      expect ann.lines_with(bo).sorted() == ["< Reply", "> First", "> Second"]
      expect [bo.unread_from(ann), ann.unread_from(bo)] == [1, 1]
    })
  })
}
