import test_tabs { css }
import server/scenarios
import ./main { play }
import ./party { four_with, gather }

with scenarios

test "the pair closest to neutral wins, and not the one with the lowest total" {
  play(() => {
    (ann, bo, cy, di) = four_with([-5, 1, -1, 3])
    ann.move_on_to(:pairing)
    ann.mix_with(bo)
    expect ann.board().results is none
    di.mix_with(cy)
    expect bo.ranking() == ["1. Di and Cy: 2", "2. Ann and Bo: -4"]
  })
}

test "pairs that are equally close share the win, on either side of zero" {
  play(() => {
    (ann, bo, cy, di) = four_with([-5, 4, -1, 2])
    ann.move_on_to(:pairing)
    ann.mix_with(bo)
    cy.mix_with(di)
    expect cy.ranking() == ["1. Ann and Bo: -1", "1. Cy and Di: 1"]
  })
}

test "a host who cuts the pairing short can still lose to those who were left" {
  play(() => {
    friends = gather(["Ann", "Bo", "Cy", "Di", "Ed"])
    friends[0].deal(jars: [5, -2, 1, 2, 0])
    friends[1].mix_with(friends[4])  // A test doesn't make a pair.
    friends[0].move_on_to(:pairing)
    friends[0].mix_with(friends[2])
    friends[0].move_on_to(:over)
    expect friends[4].ranking() == ["1. Bo and Di: 0", "2. Ann and Cy: 6"]
    expect friends[4].board().results?.odd_one_out?.name == "Ed"
  })
}

test "every test's true color is shown at the end" {
  play(() => {
    (ann, bo, cy, _) = four_with([-3, 3, -1, 2])
    ann.mix_with(bo)
    ann.move_on_to(:over)
    expect cy.board().tests[0].color == some(:purple)
  })
}

// ## Through the page

test "the reveal shows the winners, the pairs, one's own jar and the fibs" with test_tabs {
  set_time_limit(2m)
  play(() => {
    (ann, bo, cy, di) = four_with([-5, 1, -1, 3])
    bo.mix_with(cy)  // purple
    bo.report(1, :pink)
    cy.report(1, :green)
    ann.move_on()
    cy.mix_with(ann)  // pink
    cy.report(2, :purple)
    ann.report(2, :pink)
    bo.mix_with(di)  // green
    ann.move_on_to(:pairing)
    di.mix_with(cy)
    ann.move_on_to(:over)

    tab = cy.open_tab()
    expect tab.texts(css("h1")) == ["You and Di win!"]
      and bo.open_tab().is_visible("Di and Cy win!")
    expect tab.texts(css(".term strong")) == ["Di", "Cy", "+2"]
    expect tab.texts(css(".term small")) == ["hand soap, +3", "black coffee, −1", "the closest"]
    expect tab.texts(css("td"))
      == ["1", "Di (+3) and Cy (−1)", "+2", "2", "Ann (−5) and Bo (+1) Left over", "−4"]
    expect tab.is_visible("You had black coffee, at −1. Nobody suited you better than Bo.")
    expect tab.is_visible("3 fibs in 4 reports. Cy told 2 and Bo told 1.")
    expect tab.texts(css(".between")) == ["pink", "green", "purple"]
    expect tab.texts(css(".word small")) == [
      "fibbed “purple”", "said pink", "kept quiet", "kept quiet", "fibbed “pink”", "fibbed “green”",
    ]
    expect tab.texts(css("figure .label-text")) == ["−5", "+1", "−1", "+3"]
    expect tab.count(css(".half.tint-purple")) == 2 and tab.count(css(".half.tint-clear")) == 0
  })
}

test "the reveal of a tie with no tests, and an odd one out" with test_tabs {
  set_time_limit(2m)
  play(() => {
    friends = gather(["Ann", "Bo", "Cy", "Di", "Ed"])
    friends[0].deal(jars: [2, -2, 4, -4, 0])
    friends[0].move_on_to(:over)
    tab = friends[4].open_tab()
    expect tab.texts(css("h1")) == ["2 pairs share the win!"] and tab.count(css(".equation")) == 2
    expect tab.is_visible("Ed (0) was left without a partner.")
    expect tab.is_visible("You had plain water, at 0. Nobody suited you better than Ann and Bo.")
    expect tab.is_visible("Nobody reported a thing.") and tab.is_visible("Nobody tested at all.")
  })
}

test "the fibs have room under one's own jar" with test_tabs {
  set_time_limit(2m)
  play(() => {
    (ann, _, _, _) = four_with([-5, 1, -1, 3])
    ann.move_on_to(:over)
    tab = ann.open_tab()
    (jar, heading) =
      (tab.bounding_box(css(".my-jar")), tab.bounding_box(css("h2", text: "The fibs")))
    expect heading.y - (jar.y + jar.height) >= 20.0
  })
}
