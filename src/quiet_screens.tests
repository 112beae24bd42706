// Scenes in which the cards say who has gone quiet.
import test_tabs { BrowserTab, css }
import server/scenarios { becomes_true, kill, move_clock, start, wait }
import ./main { play }
import ./party { gather, wait_until }

with scenarios, test_tabs

// Each note with the name on its card, as in "Bo: Quiet for 2 min".
fn notes(tab: BrowserTab) -> List<Text> {
  (names, words) = (tab.texts(css(".seats li:has(.quiet) strong")), tab.texts(css(".quiet")))
  List.filled_by(words.size, i => "{names[i]}: {words[i]}")
}

fn quiet_for(minutes: Int, names: [Str]) -> List<Text> {
  names.map(name => "{name}: Quiet for {minutes} min")
}

test "the notes come, count up and go by themselves, through a new round and a restart" {
  set_time_limit(3m)
  play(() => {
    [ann, bo, cy, di] = gather(["Ann", "Bo", "Cy", "Di"], bots: 1)
    ann.deal()
    deal = Clock.now()
    (anns, bos) = (ann.open_tab(), bo.open_tab())
    wait_until(deal + 1m + 50s)
    expect notes(anns).is_empty() and notes(bos).is_empty()
    wait_until(deal + 2m + 5s)
    expect notes(anns) == quiet_for(2, ["Bo", "Cy", "Di"])
    expect notes(bos) == quiet_for(2, ["Ann", "Cy", "Di"])
    wait_until(deal + 3m + 5s)
    expect notes(anns) == quiet_for(3, ["Bo", "Cy", "Di"])

    wait_until(deal + 3m + 10s)
    bo.say("Back in a moment")
    expect becomes_true(5s, () => notes(anns) == quiet_for(3, ["Cy", "Di"]))
    wait_until(deal + 3m + 30s)
    cy.mix_with(di)
    expect becomes_true(5s, () => notes(anns).is_empty())
    wait_until(deal + 5m + 20s)
    expect notes(anns) == quiet_for(2, ["Bo"])

    wait_until(deal + 5m + 25s)
    cy.report(1, :pink)
    cy.set_ready(true)
    wait_until(deal + 8m)
    expect notes(anns) == quiet_for(4, ["Bo", "Di"])
    expect anns.texts(css(".seats li:has(.ready) strong")) == ["Cy"]
    wait_until(deal + 8m + 5s)
    anns.click("Don't wait")
    anns.click("Go on")
    wait_until(deal + 8m + 20s)
    expect anns.title() == "Round 2"
    expect notes(anns) == quiet_for(5, ["Bo"]) + quiet_for(4, ["Di"])
    expect notes(bos) == quiet_for(4, ["Di"])

    wait_until(deal + 8m + 30s)
    kill()
    start([])
    bos.reload()
    bo.host_another().say("Anyone here?")
    expect bo.report(1, :pink) fails e and e.message == "You didn't test in round 1."
    wait_until(deal + 9m + 20s)
    expect notes(anns) == quiet_for(6, ["Bo"]) + quiet_for(5, ["Di"])
    anns.reload()
    expect notes(anns) == quiet_for(6, ["Bo"]) + quiet_for(5, ["Di"])
    expect cy.move_on() fails e and e.kind is :forbidden

    bos.close()
    wait_until(deal + 63m)
    expect notes(anns)[0] == "Bo: Quiet for 59 min"
    wait_until(deal + 63m + 15s)
    expect notes(anns)[0] == "Bo: Quiet for over an hour" and anns.title() == "Round 2"
    expect anns.is_visible("Waiting for you, Bo, Cy, Di and Bunsen.")
  })
}

test "a host with no seat sees the notes from the deal on, and a pair never has one" {
  set_time_limit(3m)
  play(() => {
    [ed, ann, bo, _, _] = gather(["Ed", "Ann", "Bo", "Cy", "Di"])
    ed.stand_up()
    tab = ed.open_tab()
    wait(5m)
    expect not tab.screen().contains("Quiet")
    ed.deal()
    wait(5s)
    expect tab.title() == "Round 1" and notes(tab).is_empty()
    wait(2m)
    expect notes(tab) == quiet_for(2, ["Ann", "Bo", "Cy", "Di"])
    ed.move_on_to(:pairing)
    ann.mix_with(bo)
    wait(5m)
    expect notes(tab) == quiet_for(7, ["Cy", "Di"])
    ed.move_on()
    wait(5s)
    expect tab.title() == "The reveal" and not tab.screen().contains("Quiet")
  })
}

// The cards are at their narrowest when two just fit side by side.
test "a note is whole on a phone, covers no name, and moves no button" {
  set_time_limit(3m)
  width = each(320, 362)
  play(() => {
    [ann, _, _, _] = gather(["Ann", "W".repeat(16), "Cy", "Di"])
    ann.deal()
    tab = ann.open_tab()
    tab.resize(width, 640)
    buttons = tab.bounding_boxes(css("main button"))
    for (time, words) in [(2m, "Quiet for 2 min"), (1h, "Quiet for over an hour")] {
      move_clock(time)
      expect becomes_true(5s, () => tab.texts(css(".quiet")) == [words, words, words])
      expect tab.bounding_boxes(css("main button")) == buttons
      cards = tab.bounding_boxes(css(".seats li:has(.quiet)"))
      others = tab.bounding_boxes(css(".seats :is(strong, button)"))
      for i, note in tab.bounding_boxes(css(".quiet")) {
        expect cards[i].x <= note.x and note.x + note.width <= cards[i].x + cards[i].width
        expect not others.any(box => box.overlaps(note))
      }

      expect not tab.overflows_horizontally(css("html"))
    }
  })
}
