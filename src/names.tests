// Scenes with names that are written from right to left. A browser draws such a name's neighbors
// in its direction too, unless it's between the two marks that Unicode has for isolating it.
import calls { CallError }
import test_tabs { BrowserTab, css }
import server/scenarios { anonymous, wait }
import ./account
import ./main { play }
import ./party { gather, joined, new_table }

with scenarios, test_tabs

// Makes those marks visible.
fn bracketed(text: Str) -> Text { text.replace("\u{2068}", "⟦").replace("\u{2069}", "⟧") }

fn read_all(tab: BrowserTab, selector: Str) -> List<Text> {
  tab.texts(css(selector)).map(text => bracketed(text))
}

test "a right-to-left name doesn't turn round its strength, or the names beside it" {
  set_time_limit(2m)
  play(() => {
    [ann, bo, dana, ali, sara] = gather(["Ann", "Bo", "דנה", "علی", "سارا"])
    ann.deal(jars: [2, -1, -3, 1, -2])
    tab = ann.open_tab()
    expect read_all(tab, ".waiting") == ["Waiting for you, Bo, ⟦דנה⟧, ⟦علی⟧ and ⟦سارا⟧."]

    ann.move_on_to(:pairing)
    ali.mix_with(bo)
    dana.mix_with(ann)
    sara.set_ready(true)
    wait(1s)
    expect read_all(tab, ".pair") == ["⟦علی⟧ (+1) and Bo (−1)", "⟦דנה⟧ (−3) and Ann (+2)"]
    expect read_all(tab, "p.muted").has("⟦سارا⟧ (−2) was left without a partner.")
  })
}

// The lines of `text` that have one of these names without its marks.
fn unisolated(text: Str, names: [Text]) -> List<Text> {
  bracketed(text)
    .lines()
    .filter(line => names.any(name => line.replace("⟦{name}⟧", "").contains(name)))
    .map(line => Text(line))
}

fn expect_isolated(tabs: [BrowserTab], names: [Text]) {
  wait(1s)
  for tab in tabs {
    expect unisolated("{tab.title()}\n{tab.screen()}", names) == []
  }
}

fn expect_isolated_in_refusal(names: [Text], move: fn() fails CallError) {
  expect move() fails e and e.message.contains("\u{2068}") and unisolated(e.message, names) == []
}

test "every screen, dialog and refusal isolates every such name" {
  set_time_limit(2m)

  // Hebrew, Arabic with a number, Arabic after Latin, Arabic digits alone, and Adlam.
  stem = each("דנה", "علی 2", "Ali علی", "٤٢", "𞤀𞤤𞤭")
  names = ["!", "?", "-", "+", "."].map(mark => "{stem}{mark}")
  play(() => {
    [host, bo, cy, di, ed] = new_table(names.map(name => joined(name))) else panic("five friends")
    tabs = [host.open_tab(), bo.open_tab(), joined("Mal").open_tab("/games/{host.code}")]
    cy.say("Hello")
    expect_isolated(tabs, names)

    host.deal()
    host.mix_with(cy)
    di.invite(bo)
    host.report(1, :pink)
    host.tip(bo, 1, :green)
    expect_isolated(tabs, names)
    expect_isolated_in_refusal(names, () => bo.invite(cy))
    expect_isolated_in_refusal(names, () => bo.accept(ed))
    expect_isolated_in_refusal(names, () => host.tip(cy, 1, :green))
    expect_isolated_in_refusal(names, () => host.tip(bo, 1, :green))

    tabs[1].click(css(".seats li:first-child .whisper"))
    tabs[0].click(css(".seats li:nth-child(4) .whisper"))
    tabs[0].click(css("summary"))
    tabs[0].click(css(".offer button:first-child"))
    bo.invite(ed)
    expect_isolated(tabs, names)
    tabs[0].click("Cancel")

    host.move_on_to(:pairing)
    host.give_last_call()
    expect_isolated(tabs, names)
    tabs[1].click(css(".seats li:first-child .invite"))
    expect_isolated(tabs, names)
    tabs[1].click("Cancel")
    host.mix_with(cy)
    expect_isolated(tabs, names)
    tabs[1].click(css(".brand"))
    expect_isolated(tabs, names)

    host.move_on_to(:over)
    expect_isolated(tabs, names)
    tabs[0].click(css(".brand"))
    tabs[1].click("Your account")
    expect_isolated(tabs, names)
  })
}

test "no name has a character that would end its isolation, or turn round what follows it" {
  play(() => {
    marks = "\u{61c}\u{200f}\u{202b}\u{202e}\u{2067}\u{2068}\u{2069}\u{2029}\u{85}\n"
    for mark in marks.chars {
      expect anonymous().post_call(Server.account.join("A{mark}B", "a-password")).status() == 400
    }
  })
}
