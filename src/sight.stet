// All that one person may know about what's in the jars. Nothing else looks inside them.
import ../share/chemistry { Color, color_of }
import ./game { Game, Mix }
import ./state { Jars }

// `colors` has an entry for each of the game's mixes, which is none if it's hidden.
pub data Sight { colors: List<Color?>, jars: Jars? }

pub fn of(game: Game, jars: Jars, viewer: Str) -> Sight {
  Sight {
    colors: game.mixes.map(mix => seen_color(game, jars, viewer, mix)),
    jars: if game.stage is :over { some(jars) } else { none },
  }
}

// A final pair's color would be a fifth test, so it waits for the reveal.
fn seen_color(game: Game, jars: Jars, viewer: Str, mix: Mix) -> Color? {
  // Each tester does see their test's color, and it's the right one.
  claim if mix.stage is :round(_)
      and (viewer == mix.first or viewer == mix.second)
      and jars.get(mix.first) is some(a)
      and jars.get(mix.second) is some(b) {
    result
      == some(if a + b < 0 { Color.pink } else if a + b == 0 { Color.purple } else { Color.green })
  }

  may_see = game.stage is :over or (mix.stage is :round(_) and mix.has(viewer))
  if not may_see { return none }
  color_of((try jars.get(mix.first)) + (try jars.get(mix.second)))
}
