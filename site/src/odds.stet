// What a player can work out about their own jar, from nothing but the colors that they've seen.
import ../../share/chemistry { Color, color_of, strongest }

// The chance, in percent, of each strength from the sourest up. `colors` has one for each player
// that they've tested with, and `untested` is how many other players there are.
pub fn of_each_strength(colors: [Color], untested: Int) -> List<F64> {
  counts = List.filled_by(2 * strongest + 1, i => deals_that_fit(i - strongest, colors, untested))
  total = counts.sum()
  counts.map(count => 100.0 * F64(count) / F64(total))
}

// The dealer throws back a deal with no acid or no base. One of plain water has neither, so it
// would be taken away twice.
fn deals_that_fit(own: Int, colors: [Color], untested: Int) -> Int {
  deals_within(-strongest, strongest, own, colors, untested)
    - deals_within(0, strongest, own, colors, untested)
    - deals_within(-strongest, 0, own, colors, untested)
    + deals_within(0, 0, own, colors, untested)
}

// Counts the deals that fit the colors, in which every jar is from `low` to `high`.
fn deals_within(low: Int, high: Int, own: Int, colors: [Color], untested: Int) -> Int {
  if own < low or own > high { return 0 }
  strengths = List.filled_by(high - low + 1, i => low + i)
  var deals = strengths.size.pow(untested)
  for color in colors {
    deals *= strengths.count(other => color_of(own + other) == color)
  }

  deals
}
