import test_tabs { css }
import server/backend
import server/saved_state
import server/scenarios { becomes_true, wait }
import ./browsing { shown_lines }
import ./lobby
import ./main { play }
import ./party { four_with, gather, joined }

with scenarios

test "what one player says, the others read in order" with test_tabs {
  set_time_limit(2m)
  play(() => {
    (ann, bo, _, _) = four_with([-3, 3, -1, 2])
    (anns, bos) = (ann.open_tab(), bo.open_tab())
    bo.say("I feel sour")
    anns.type("Message", "Trust me")
    anns.click("Send")
    expect anns.value("Message") == ""
    expect becomes_true(3s, () => shown_lines(bos) == ["I feel sour", "Trust me"])
    expect bos.texts(css(".line small")) == ["You", "Ann"]

    anns.type("Message", " ")
    anns.click("Send")
    expect anns.is_visible("Say something, in up to 280 characters.")
  })
}

test "nobody outside a game reads its talk or adds to it" {
  play(() => {
    [ann, bo] = gather(["Ann", "Bo"])
    ann.say("Hello")
    ann.remove(bo)
    for outsider in [joined("Mal"), copy bo.client] {
      expect outsider.send(Server.talk.lines(ann.code)) fails e and e.kind is :forbidden
      expect outsider.send(Server.talk.say(ann.code, "Hi")) fails e and e.kind is :forbidden
    }

    expect ann.host_another().table_talk().is_empty()
  })
}

test "a game keeps its last 200 messages" {
  play(() => {
    [ann] = gather(["Ann"])
    for number in 1..=202 {
      ann.say("{number}")
      wait(100ms)
    }

    kept = ann.table_talk()
    expect kept.size == 200 and kept[0] == "3" and kept[199] == "202"
  })
}

test "calling a game off removes its talk, and no other game's" {
  (ann, now) = (backend.fake_user("ann"), Moment.epoch())
  var db = State {}, tx = saved_state.fake_tx("ann", now)
  db.names.put("ann", "Ann")
  (gone, kept) = (lobby.host(ann, edit db, now), lobby.host(ann, edit db, now))
  for code in [gone, gone, kept] { say(ann, edit db, edit tx, code, "Hello") }
  lobby.call_off(ann, edit db, gone)
  expect db.messages.all().map(row => row.key().0) == [kept]
}
