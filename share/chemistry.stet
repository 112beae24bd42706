// What can be in a jar, and what cabbage juice makes of a mixture.

pub const strongest = 5

// An acid is below zero, and a base is above it.
pub type Strength = Int where -strongest <= it <= strongest

// Two strengths, added.
pub type Total = Int where -2 * strongest <= it <= 2 * strongest

pub type Color = pink | purple | green

pub fn color_of(total: Int) -> Color {
  claim (result == :pink) == (total < 0)
  claim (result == :purple) == (total == 0)
  claim (result == :green) == (total > 0)

  if total < 0 { :pink } else if total > 0 { :green } else { :purple }
}

expect [-10, -1, 0, 1, 10].map(color_of) == [:pink, :pink, :purple, :green, :green]

// These are in the order of their real pH.
pub table contents(strength: Strength) -> Str {
  -5 => "lemon juice"
  -4 => "vinegar"
  -3 => "orange juice"
  -2 => "tomato juice"
  -1 => "black coffee"
  0  => "plain water"
  1  => "seawater"
  2  => "baking soda"
  3  => "hand soap"
  4  => "washing soda"
  5  => "limewater"
}

// Writes a strength or a total with its sign.
pub fn signed(number: Int) -> Text {
  if number < 0 { "−{number.abs()}" } else if number > 0 { "+{number}" } else { "0" }
}

expect [-3, 0, 4].map(signed) == ["−3", "0", "+4"]
