// Helpers for scenes that go through the page.
import test_tabs { BrowserTab, css }
import server/scenarios { becomes_true, wait }

pub fn join_by_form(tab: BrowserTab, name: Str) {
  tab.type("Name", name)
  tab.type("Password", "a-password")
  tab.click("Create my account")
}

pub fn sign_in_by_form(tab: BrowserTab, name: Str, password: Str) {
  tab.type("Name", name)
  tab.type("Password", password)
  tab.click("Sign in")
}

// Waits for someone else's move to show, and then for the page to trust a click again.
pub fn sees(tab: BrowserTab, text: Str) -> Bool {
  is_shown = becomes_true(3s, () => tab.is_visible(text))
  wait(1s)
  is_shown
}

// Opens the conversation with this player. "The table" is the table talk.
pub fn choose(tab: BrowserTab, name: Str) { tab.click(css("[role=tab]", showing: name)) }

// What has been said in the conversation that's open.
pub fn shown_lines(tab: BrowserTab) -> List<Text> { tab.texts(css(".line p")) }
