import test_tabs { css }
import server/scenarios { wait }
import ./main { play }
import ./party { Friend, four_with, gather, joined, new_table }

with scenarios, test_tabs

test "the first screen lists one's own games, newest first, and leads back to them" {
  set_time_limit(2m)
  play(() => {
    (ann, bo, _, _) = four_with([-3, 3, -1, 2])
    ann.move_on()
    _ = ann.host_another()
    wait(1m)
    _ = bo.host_another()

    tab = bo.client.open_tab("/")
    expect tab.texts(css(".open a")) == ["Bo's game", "Ann's game"]
    expect tab.texts(css(".open small")) == ["1 player", "4 players"]
    expect tab.texts(css(".open .badge")) == ["Gathering", "Round 2"]
    tab.click("Ann's game")
    expect tab.address() == "/games/{ann.code}"
    expect not joined("Mal").open_tab("/").is_visible("Your games")
  })
}

fn past_lines(friend: Friend) -> List<Text> {
  friend.client.open_tab("/").texts(css(".past .outcome"))
}

test "a past game says how it ended for each person" {
  set_time_limit(2m)
  play(() => {
    [host, ann, bo, cy, di, ed] = gather(["Flo", "Ann", "Bo", "Cy", "Di", "Ed"])
    host.stand_up()
    host.deal(jars: [5, -2, 1, -2, 0])
    expect host.invite(ann) fails e and e.message == "You don't have a jar in this game."
    host.move_on_to(:over)

    expect past_lines(ann) == ["You and Bo totaled +3, in place 2"]
    expect past_lines(di) == ["You won with Cy, at −1"]
    expect past_lines(ed) == ["You were left without a partner"]
    expect past_lines(host) == ["You hosted"]
    expect cy.client.send(Server.history.mine()).open.is_empty()
  })
}

test "the first screen lists the last 20 past games, and an older one opens by its link" {
  set_time_limit(2m)
  play(() => {
    ann = joined("Ann")
    links = List.filled_by(21, _ => {
      host = copy new_table([ann], bots: 3)[0]
      host.deal()
      host.move_on_to(:over)
      "/games/{host.code}"
    })

    tab = ann.open_tab("/")
    expect tab.is_visible("Past games") and tab.count(css(".past a")) == 20
    for row in 1..=20 {
      expect tab.attribute(css(".past li:nth-child({row}) a"), "href") == links[21 - row]
    }

    tab.visit(links[0])
    expect tab.title() == "The reveal" and tab.is_visible("The pairs")
  })
}
