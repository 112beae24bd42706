// Goes through every deal of four jars, with the player's own first.
fn count_by_hand(own: Int, colors: [Color]) -> Int {
  var count = 0
  for number in 0..1_331 {
    others = [number % 11 - 5, number / 11 % 11 - 5, number / 121 - 5]
    is_dealt = (own < 0 or others.any(it => it < 0)) and (own > 0 or others.any(it => it > 0))
    seen = others[..colors.size].map(other => color_of(own + other))
    if is_dealt and seen == colors { count += 1 }
  }

  count
}

test "the count of deals agrees with trying every one" {
  all_colors = [
    each(Color.pink, Color.purple),
    each(Color.pink, Color.purple, Color.green),
    Color.green,
  ]
  colors = all_colors[..each(0..4)]
  for own in -5..=5 {
    expect deals_that_fit(own, colors, 3 - colors.size) == count_by_hand(own, colors)
  }
}

test "the strongest base can't make pink, even at a full table" {
  chances = of_each_strength([:pink], 10)
  expect chances[10] == 0.0 and chances[0] > chances[1] and (chances.sum() - 100.0).abs() < 0.001
}
