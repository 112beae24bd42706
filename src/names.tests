// Scenes with names that are written from right to left. A browser draws such a name's neighbors
// in its direction too, unless it's between the two marks that Unicode has for isolating it.
import test_tabs { BrowserTab, css }
import server/scenarios { wait }
import ./dealer { Dealer }
import ./main { play }
import ./party { gather }

with scenarios, test_tabs

// Makes those marks visible.
fn bracketed(text: Str) -> Text { text.replace("\u{2068}", "⟦").replace("\u{2069}", "⟧") }

fn read_all(tab: BrowserTab, selector: Str) -> List<Text> {
  tab.texts(css(selector)).map(text => bracketed(text))
}

test "a right-to-left name doesn't turn round its strength, or the names beside it" {
  set_time_limit(2m)
  play(() => {
    [ann, bo, dana, ali, sara] = gather(["Ann", "Bo", "דנה", "علی", "سارا"]) else panic("five")
    Dealer.fill.answer_next([2, -1, -3, 1, -2])
    ann.deal()
    tab = ann.open_tab()
    expect read_all(tab, ".waiting") == ["Waiting for you, Bo, ⟦דנה⟧, ⟦علی⟧ and ⟦سارا⟧."]

    ann.move_on_to(:pairing)
    ali.mix_with(bo)
    dana.mix_with(ann)
    sara.set_ready(true)
    wait(1s)
    expect read_all(tab, ".pair") == ["⟦علی⟧ (+1) and Bo (−1)", "⟦דנה⟧ (−3) and Ann (+2)"]
    expect read_all(tab, "p.muted").has("⟦سارا⟧ (−2) was left without a partner.")
  })
}
