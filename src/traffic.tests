// Scenes in which a player watches his browser's traffic, while others move in private.
import test_tabs { BrowserTab }
import server/scenarios { TestClient, wait }
import ../share/stage { Round, round_count }
import ./main { play }
import ./party { Friend, joined, new_table, wait_until }

with scenarios, test_tabs

// It has a browser of its own, so that a late reply to an earlier tab isn't counted.
fn fresh_tab(watcher: Friend, code: Str) -> BrowserTab {
  watcher.client.open_tab("/games/{code}", browser: code)
}

// The tenths of a second at which the tab gets anything. `act` is called before each.
fn reply_times(tab: BrowserTab, tenths: Int, act: fn(Int)) -> List<Int> {
  var times = List<Int>(), size = tab.received_text().size
  start = Clock.now()
  for tenth in 0..tenths {
    act(tenth)
    wait_until(start + 100ms * (tenth + 1))
    if tab.received_text().size > size { times.push(tenth) }
    size = tab.received_text().size
  }

  times
}

fn four_clients() -> List<TestClient> { ["Ann", "Bo", "Cy", "Di"].map(name => joined(name)) }

// The times in either list that the other has nothing to match. The simulated network takes a few
// milliseconds at random, which can put a reply in the next tenth.
fn unmatched(one: [Int], other: [Int]) -> List<Int> {
  one.filter(time => not other.any(it => (it - time).abs() <= 1))
    + other.filter(time => not one.any(it => (it - time).abs() <= 1))
}

// The last call is Ann's, or else Cy's own, in a practice game that he plays against bots.
fn cys_replies(clients: [TestClient], is_practice: Bool, whispers_at: List<Int>) -> List<Int> {
  [ann, bo, cy, di] = new_table(clients) else panic("four friends")
  ann.deal()
  host = if is_practice { copy new_table([cy.client], bots: 3)[0] } else { copy ann }
  if is_practice { host.deal() }
  host.move_on_to(:pairing)
  tab = fresh_tab(cy, host.code)
  wait(1s)
  host.give_last_call()
  wait(50ms)
  times = reply_times(tab, 310, tenth => if whispers_at.has(tenth) { bo.whisper(di, "Psst") })
  expect tab.is_visible("Last call!")
  tab.close()
  times
}

test "during a last call, Cy's page gets its replies at the same times whether or not Bo whispers" {
  set_time_limit(2m)
  is_practice = each(false, true)
  play(() => {
    clients = four_clients()
    with_whispers = cys_replies(clients, is_practice, [74, 149, 223, 296])
    expect unmatched(with_whispers, cys_replies(clients, is_practice, [])) == []
  })
}

type Secret = whisper | tip | reading | invitation | no

// Bo and Di make a move that's for the two of them alone. He has tested with Cy in every round.
fn move_in_private(bo: Friend, di: Friend, secret: Secret, count: Int) {
  match secret {
    :tip if count < 4 => bo.tip(di, Round(count + 1), :purple)
    :whisper | :tip => bo.whisper(di, "Psst")
    :reading => di.mark_read(bo, count + 1)
    :invitation => bo.invite(di)
    :no if count % 2 == 0 => bo.invite(di)
    :no => di.decline(bo)
  }
}

// Something on the screen changes with the time alone at each of these.
type Change = countdown_ends | first_quiet_note | next_quiet_minute | anyone_may_move_on

// From two seconds before the change, for six. Ann gives a last call, and may be the one who
// watches.
fn replies_around(
  clients: [TestClient],
  change: Change,
  is_host: Bool,
  secret: Secret?,
) -> List<Int> {
  [ann, bo, cy, di] = new_table(clients) else panic("four friends")
  ann.deal()
  for _ in 0..round_count {
    bo.mix_with(cy)
    ann.move_on()
  }

  began = Clock.now()
  for _ in 0..20 { bo.whisper(di, "Psst") }
  due = began + match change {
    :countdown_ends => 70s
    :first_quiet_note => 2m
    :next_quiet_minute => 3m
    :anyone_may_move_on => 10m
  }

  wait_until(due - (if change is :countdown_ends { 60s } else { 30s }))
  ann.give_last_call()
  wait_until(due - 5500ms)
  tab = fresh_tab(if is_host { ann } else { cy }, ann.code)
  wait_until(due - 2s)
  times = reply_times(tab, 60, tenth => if tenth % 5 == 2 and secret is some(kind) {
    move_in_private(bo, di, kind, tenth / 5)
  })

  tab.close()
  times
}

test "whatever the clock changes on a screen, no private move makes a difference to its replies" (
  secret: Secret,
) {
  set_time_limit(2m)
  (change, is_host) = each(
    (Change.countdown_ends, true),
    (Change.first_quiet_note, false),
    (Change.next_quiet_minute, true),
    (Change.anyone_may_move_on, false),
  )
  play(() => {
    clients = four_clients()
    busy = replies_around(clients, change, is_host, secret)
    expect unmatched(busy, replies_around(clients, change, is_host, none)) == []
  })
}
