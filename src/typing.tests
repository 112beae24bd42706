// Scenes in which Bo has half typed something, and leaves the game's screen.
import test_tabs { BrowserTab, css, open_tab }
import server/scenarios { wait }
import ./account
import ./main { play }
import ./party { Friend, four_with }
import ./talk
import ./whisper_screens { choose }

with scenarios, test_tabs

table Box  | title: Str  | label: Str {
  everyone | "The table" | "Message"
  ann      | "Ann"       | "Message to Ann"
  cy       | "Cy"        | "Message to Cy"
  di       | "Di"        | "Message to Di"
}

type Trip = reload | account_and_back

fn type_in(tab: BrowserTab, box: Box, text: Str) {
  choose(tab, box.title)
  tab.type(box.label, text)
}

fn go_on(tab: BrowserTab, trip: Trip) {
  match trip {
    :reload => tab.reload()
    :account_and_back => {
      tab.click("Your account")
      tab.back()
    }
  }

  wait(1s)
}

// What's in each box, in their order.
fn contents(tab: BrowserTab) -> List<Text> {
  Box.all.map(box => {
    choose(tab, box.title)
    tab.value(box.label)
  })
}

// What has reached the table, and each of the others.
fn sent_by(bo: Friend, others: [Friend]) -> List<List<Text>> {
  [bo.client.send(Server.talk.lines(bo.code)).map(line => "< {line.text}")]
    + others.map(friend => friend.lines_with(bo))
}

fn three_half_typed(bo: Friend, width: Int = 1280) -> BrowserTab {
  tab = bo.open_tab()
  tab.resize(width, 800)
  type_in(tab, :everyone, "Ann is fibbing")
  type_in(tab, :cy, "pair with me")
  type_in(tab, :di, "not you")
  tab
}

test "what's half typed in three conversations comes back, whichever was open" {
  set_time_limit(2m)
  (open, trip, width) =
    (each(Box.ann, :everyone, :di), each(Trip.reload, :account_and_back), each(1280, 390))
  play(() => {
    (ann, bo, cy, di) = four_with([-3, 3, -1, 2])
    tab = three_half_typed(bo, width: width)
    choose(tab, open.title)
    go_on(tab, trip)
    expect contents(tab) == ["Ann is fibbing", "", "pair with me", "not you"]
    expect sent_by(bo, [ann, cy, di]) == [[], [], [], []]
  })
}

test "what was sent doesn't come back with the rest" {
  set_time_limit(2m)
  play(() => {
    (ann, bo, cy, di) = four_with([-3, 3, -1, 2])
    tab = three_half_typed(bo)
    choose(tab, "Cy")
    tab.press_in("Message to Cy", "enter")
    choose(tab, "The table")
    go_on(tab, :reload)
    expect not tab.has_text(css("body"), "pair with me")
    expect contents(tab) == ["Ann is fibbing", "", "", "not you"]
    expect sent_by(bo, [ann, cy, di]) == [[], [], ["< pair with me"], []]
  })
}

type Step = type_in(Box) | send(Box) | open(Box) | go_on(Trip) | home_and_link | next_stage
type Steps = List<Step> where it.size <= 8

test "whatever Bo does, each box has what he last typed there and hasn't sent" (steps: Steps) {
  set_time_limit(2m)
  play(() => {
    (ann, bo, cy, di) = four_with([-3, 3, -1, 2])
    tab = bo.open_tab()
    var typed = Box.all.map(_ => Text("")), sent = Box.all.map(_ => List<Text>())
    for i, step in steps + [:go_on(:reload)] {
      match step {
        :type_in(box) => {
          typed[Int(box)] = "Words {i}"
          type_in(tab, box, typed[Int(box)])
        }
        :send(box) => if typed[Int(box)] != "" {
          choose(tab, box.title)
          tab.press_in(box.label, "enter")
          sent[Int(box)].push("< {replace(edit typed[Int(box)], "")}")
        }
        :open(box) => choose(tab, box.title)
        :go_on(trip) => go_on(tab, trip)
        :home_and_link => {
          tab.click(css(".brand"))
          tab.click("Ann's game")
        }
        :next_stage => if ann.board().stage is :round(_) { ann.move_on() }
      }

      wait(1s)
    }

    expect not tab.has_text(css("body"), "You had typed")
    expect contents(tab) == typed and sent_by(bo, [ann, cy, di]) == sent
  })
}
