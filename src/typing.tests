// Scenes in which Bo has half typed something, and leaves the game's screen.
import test_tabs { BrowserTab, css }
import server/scenarios { anonymous, as_user, wait }
import ./account
import ./browsing { choose, sign_in_by_form }
import ./main { play }
import ./party { Friend, four_with, gather }

with scenarios, test_tabs

table Box  | title: Str  | label: Str {
  everyone | "The table" | "Message"
  ann      | "Ann"       | "Message to Ann"
  cy       | "Cy"        | "Message to Cy"
  di       | "Di"        | "Message to Di"
}

type Trip = reload | account_and_back

fn type_in(tab: BrowserTab, box: Box, text: Str) {
  choose(tab, box.title)
  tab.type(box.label, text)
}

fn go_on(tab: BrowserTab, trip: Trip) {
  match trip {
    :reload => tab.reload()
    :account_and_back => {
      tab.click("Your account")
      tab.back()
    }
  }

  wait(1s)
}

// What's in each box, in their order.
fn contents(tab: BrowserTab) -> List<Text> {
  Box.all.map(box => {
    choose(tab, box.title)
    tab.value(box.label)
  })
}

// What has reached the table, and each of the others.
fn sent_by(bo: Friend, others: [Friend]) -> List<List<Text>> {
  [bo.table_talk().map(line => "< {line}")] + others.map(friend => friend.lines_with(bo))
}

fn three_half_typed(bo: Friend, width: Int = 1280) -> BrowserTab {
  tab = bo.open_tab()
  tab.resize(width, 800)
  type_in(tab, :everyone, "Ann is fibbing")
  type_in(tab, :cy, "pair with me")
  type_in(tab, :di, "not you")
  tab
}

test "what's half typed in three conversations comes back, whichever was open" {
  set_time_limit(2m)
  (open, trip, width) =
    (each(Box.ann, :everyone, :di), each(Trip.reload, :account_and_back), each(1280, 390))
  play(() => {
    (ann, bo, cy, di) = four_with([-3, 3, -1, 2])
    tab = three_half_typed(bo, width: width)
    choose(tab, open.title)
    go_on(tab, trip)
    expect contents(tab) == ["Ann is fibbing", "", "pair with me", "not you"]
    expect sent_by(bo, [ann, cy, di]) == [[], [], [], []]
  })
}

test "what was sent doesn't come back with the rest" {
  set_time_limit(2m)
  play(() => {
    (ann, bo, cy, di) = four_with([-3, 3, -1, 2])
    tab = three_half_typed(bo)
    choose(tab, "Cy")
    tab.press_in("Message to Cy", "enter")
    choose(tab, "The table")
    go_on(tab, :reload)
    expect not tab.has_text(css("body"), "pair with me")
    expect contents(tab) == ["Ann is fibbing", "", "", "not you"]
    expect sent_by(bo, [ann, cy, di]) == [[], [], ["< pair with me"], []]
  })
}

test "a whisper that's on its way at a reload comes back only if it didn't arrive" {
  set_time_limit(2m)
  has_arrived = each(true, false)
  play(() => {
    (_, bo, _, di) = four_with([-3, 3, -1, 2])
    tab = bo.open_tab()
    type_in(tab, :di, "not you")
    tab.set_network(if has_arrived { :lost_reply(1000) } else { :lost_request(1000) })
    tab.press("enter")
    choose(tab, "The table")
    tab.reload()
    tab.set_network(:ok)
    wait(45s)
    expect contents(tab) == ["", "", "", if has_arrived { "" } else { "not you" }]
    expect di.lines_with(bo).size == if has_arrived { 1 } else { 0 }
  })
}

test "signing out leaves none of it for the next person, or on the device" {
  set_time_limit(2m)
  (next, is_another_tab) = (each("Cy", "Bo"), each(false, true))
  play(() => {
    (_, bo, _, _) = four_with([-3, 3, -1, 2])
    first = three_half_typed(bo)
    tab = if is_another_tab { bo.open_tab() } else { first }
    tab.click("Your account")
    tab.click("Sign out")
    tab.click("I have an account")
    sign_in_by_form(tab, next, "a-password")
    tab.click("Ann's game")
    for box in Box.all.filter(it => it.title != next) {
      choose(tab, box.title)
      expect tab.value(box.label) == "" and not tab.has_text(css("body"), "You typed")
    }
  })
}

test "if his session ends and he reloads, it's back once he signs in, and nobody else is shown it" {
  set_time_limit(2m)
  (next, password, words) = each(("Bo", "another-password", "not you"), ("Cy", "a-password", ""))
  play(() => {
    (_, bo, _, _) = four_with([-3, 3, -1, 2])
    tab = three_half_typed(bo)
    login = anonymous().post_call(Server.account.sign_in("Bo", "a-password"))
    changing = Server.account.change_password("a-password", "another-password")
    expect as_user("Bo elsewhere").with_login(login).post_call(changing).status() == 200
    go_on(tab, :reload)
    tab.click("I have an account")
    sign_in_by_form(tab, next, password)
    choose(tab, "Di")
    expect tab.value("Message to Di") == words and not tab.has_text(css("body"), "not you")
  })
}

test "it's quoted if the game is called off, even after a reload" {
  set_time_limit(2m)
  play(() => {
    (ann, bo, _, _) = four_with([-3, 3, -1, 2])
    tab = three_half_typed(bo)
    ann.call_off()
    go_on(tab, :reload)
    for words in ["Ann is fibbing", "pair with me", "not you"] {
      expect tab.has_text(css("main"), words)
    }
  })
}

test "it's quoted to a player who has been removed, and is back in its box if he sits down again" {
  set_time_limit(2m)
  play(() => {
    [ann, bo] = gather(["Ann", "Bo"])
    tab = bo.open_tab()
    tab.type("Message", "Wait for me")
    ann.remove(bo)
    go_on(tab, :reload)
    expect tab.has_text(css("main"), "Wait for me")
    tab.click("Take a seat")
    expect tab.value("Message") == "Wait for me"
  })
}

type Step = type_in(Box) | send(Box) | open(Box) | go_on(Trip) | home_and_link | next_stage
type Steps = List<Step> where it.size <= 8

test "whatever Bo does, each box has what he last typed there and hasn't sent" (steps: Steps) {
  set_time_limit(2m)
  play(() => {
    (ann, bo, cy, di) = four_with([-3, 3, -1, 2])
    tab = bo.open_tab()
    var typed = Box.all.map(_ => Text("")), sent = Box.all.map(_ => List<Text>())
    for i, step in steps + [:go_on(:reload)] {
      match step {
        :type_in(box) => {
          typed[Int(box)] = "Words {i}"
          type_in(tab, box, typed[Int(box)])
        }
        :send(box) => if typed[Int(box)] != "" {
          choose(tab, box.title)
          tab.press_in(box.label, "enter")
          sent[Int(box)].push("< {replace(edit typed[Int(box)], "")}")
        }
        :open(box) => choose(tab, box.title)
        :go_on(trip) => go_on(tab, trip)
        :home_and_link => {
          tab.click(css(".brand"))
          tab.click("Ann's game")
        }
        :next_stage => if ann.board().stage is :round(_) { ann.move_on() }
      }

      wait(1s)
    }

    expect not tab.has_text(css("body"), "You had typed")
    expect contents(tab) == typed and sent_by(bo, [ann, cy, di]) == sent
  })
}
