// The short code that names a game, and lets whoever knows it take a seat.
import unicode

// With no vowels, a code can't spell a word or confuse O with 0.
const letters = "BCDFGHJKLMNPQRSTVWXZ"
const length = 6

pub fn random() -> Text {
  var code = ""
  for _ in 0..length {
    at = Random.below(letters.size)
    code.add(letters[at..at + 1])
  }

  code
}

// Forgives the case and the spacing of a code that someone has typed.
pub fn tidy(typed: Str) -> Text { unicode.words(typed).join("").replace("-", "").upper_ascii() }

expect tidy(" bcd-fg h ") == "BCDFGH"

test "any kind of space is forgiven" {
  space = each("\t", "\n", "\u{a0}", "\u{202f}", "\u{3000}")
  expect tidy("{space}BCD{space}FGH{space}") == "BCDFGH"
}
