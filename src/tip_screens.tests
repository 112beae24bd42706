// Scenes in which tips are given and shown through the page.
import test_tabs { BrowserTab, css, role }
import server/scenarios { wait }
import ../share/stage { Stage }
import ./browsing { choose, shown_lines }
import ./main { play }
import ./party { five_in_round_one, gather }

with scenarios, test_tabs

// The tests are counted from 1, as the list shows them.
fn tips_beside(tab: BrowserTab, test_number: Int) -> List<Text> {
  tab.texts(css(".test-row:nth-child({test_number}) .tip"))
}

test "a player is warned before giving a tip, and is offered only those that are allowed" {
  set_time_limit(2m)
  play(() => {
    (ann, _, cy, _, ed) = five_in_round_one()
    ann.move_on()
    ann.mix_with(ed)
    tab = ann.open_tab()
    choose(tab, "Bo")
    tab.click("Tip Bo off")
    expect tab.texts(css(".offer > :first-child")) == ["Round 2, with Ed"]

    choose(tab, "Cy")
    tab.click("Tip Cy off")
    tab.click("Tip Cy green for round 1")
    expect tab.has_text(css("dialog"), "at the reveal everyone will see it")
    tab.click("Cancel")
    expect cy.lines_with(ann).is_empty()
    tab.click("Tip Cy green for round 1")
    tab.click("Send the tip")
    cy.whisper(ann, "Really?")
    wait(1s)
    expect shown_lines(tab) == ["Tip: my round 1 test was green", "Really?"]
    expect tab.texts(css(".offer > :first-child")) == ["Round 2, with Ed"]
    expect cy.lines_with(ann) == ["< round 1: green", "> Really?"]

    ann.move_on_to(:over)
    wait(1s)
    expect not tab.is_visible("Tip Cy off")
  })
}

test "a tip shows beside its test to its two players, and changes nothing else there" {
  set_time_limit(2m)
  play(() => {
    (ann, bo, cy, di, ed) = five_in_round_one()
    for friend in [ann, bo] { friend.report(1, :pink) }
    (anns, bos, cys, eds) = (ann.open_tab(), bo.open_tab(), cy.open_tab(), ed.open_tab())
    (odds, others) = (cys.texts(css(".notebook")), [bos.screen(), eds.screen()])
    ann.tip(cy, 1, :green)
    ann.tip(di, 1, :purple)
    wait(1s)

    expect tips_beside(cys, 1) == ["Ann told you green Private"] and tips_beside(cys, 2).is_empty()
    expect cys.texts(css(".word small"))[..2] == ["says pink", "says pink"]
    expect cys.texts(css(".between")) == ["+", "+"] and cys.texts(css(".notebook")) == odds
    expect cys.count(css(".half.tint-pink")) == 2 and cys.count(css(".half.tint-green")) == 0
    expect tips_beside(anns, 1) == ["You told Cy green Private", "You told Di purple Private"]
    expect [bos.screen(), eds.screen()] == others

    choose(eds, "Ann")
    expect not eds.is_visible("Tip Ann off")
  })
}

test "the reveal shows everyone every tip, marks the false ones and counts them apart" {
  set_time_limit(2m)
  play(() => {
    (ann, bo, cy, di, ed) = five_in_round_one()
    ann.whisper(bo, "Let's both say pink")
    for friend in [ann, bo] { friend.report(1, :pink) }
    ann.tip(cy, 1, :green)
    ann.tip(di, 1, :purple)
    ann.move_on_to(:round(3))
    cy.tip(ed, 1, :green)
    cy.report(1, :pink)
    ann.move_on_to(:over)

    for friend in [ann, bo, cy, di, ed] {
      tab = friend.open_tab()
      expect tips_beside(tab, 1) == ["Ann told Cy green False", "Ann told Di purple"]
      expect tips_beside(tab, 2) == ["Cy told Ed green"]
      expect tab.is_visible("3 fibs in 3 reports. Ann told 1, Bo told 1 and Cy told 1.")
      expect tab.is_visible("1 false tip in 3.")
    }
  })
}

test "a table whose reports were all true is called honest only if its tips were too" {
  set_time_limit(2m)
  is_true = each(true, false)
  play(() => {
    (ann, _, cy, _, _) = five_in_round_one()
    ann.report(1, :purple)
    ann.tip(cy, 1, if is_true { :purple } else { :pink })
    ann.move_on_to(:over)
    tab = cy.open_tab()
    expect tab.has_text(css("main"), "Every report was true.")
    expect tab.has_text(css("main"), "What an honest table!") == is_true
    expect tab.is_visible(if is_true { "0 false tips in 1." } else { "1 false tip in 1." })
  })
}

test "a full table's conversations and tips fit a narrow phone, even with the widest names" {
  set_time_limit(2m)
  play(() => {
    friends = gather([
      "W".repeat(16),
      "M".repeat(16),
      "Cy",
      "Di",
      "Ed",
      "Flo",
      "Gus",
      "Hal",
      "Ivy",
      "Jo",
      "Kit",
      "Lee",
    ])
    (ann, bo) = (friends[0], friends[1])
    ann.deal()
    ann.mix_with(friends[2])
    bo.mix_with(friends[3])
    bo.tip(ann, 1, :purple)
    bo.whisper(ann, "W".repeat(280))
    tab = ann.open_tab()
    tab.resize(320, 640)
    choose(tab, "M".repeat(16))
    tab.click("Tip {"M".repeat(16)} off")
    for stage in [Stage.round(1), :over] {
      ann.move_on_to(stage)
      wait(1s)
      boxes = tab.bounding_boxes(css("main :is([role=tab], input, summary, .tip, .line, .readers)"))
      expect boxes.all(box => box.x >= 0.0 and box.x + box.width <= 320.0)
      expect tab.count(role(:tab)) == 12 and not tab.overflows_horizontally(css("html"))
    }
  })
}
