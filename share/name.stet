// A player's name, as it's shown.

// It's a type of its own, so that however it gets into a sentence, it's written by `text` below.
pub type Name = distinct Text

// A browser would draw the numbers, the punctuation and any other such name beside a right-to-left
// name from right to left too. Unicode's two invisible marks keep its direction to itself.
pub Name is Shown {
  fn text(self) -> Text {
    plain = Str(self)
    if plain.chars.any(is_right_to_left) { "\u{2068}{plain}\u{2069}" } else { plain }
  }
}

// These are the blocks that Unicode keeps for right-to-left scripts, and their digits.
fn is_right_to_left(letter: Char) -> Bool {
  letter is '\u{590}'..='\u{8ff}' | '\u{fb1d}'..='\u{fdff}' | '\u{fe70}'..='\u{feff}'
    | '\u{10800}'..='\u{10fff}' | '\u{1e800}'..='\u{1efff}'
}

expect "{Name("Zoë")}, {Name("דנה")}" == "Zoë, \u{2068}דנה\u{2069}"
