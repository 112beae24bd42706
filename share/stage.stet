// The stages that a game goes through.

pub const round_count = 4

pub type Round = Int where 1 <= it <= round_count
pub type Stage = lobby | round(Round) | pairing | over

// How many stages come before this one.
pub table Stage.position(self) -> Int {
  :lobby         => 0
  :round(number) => number
  :pairing       => round_count + 1
  :over          => round_count + 2
}

pub fn Stage.next(self) -> Stage {
  claim self is :over or result.position() == @position() + 1

  match self {
    :lobby => :round(1)
    :round(number) if number < round_count => :round(number + 1)
    :round(_) => :pairing
    :pairing | :over => :over
  }
}

pub fn Stage.is_in_play(self) -> Bool { self is :round(_) | :pairing }

pub fn Stage.title(self) -> Text {
  match self {
    :lobby => "Gathering"
    :round(number) => "Round {number}"
    :pairing => "Pairing off"
    :over => "The reveal"
  }
}

test "there are four rounds, then the pairing off, then the reveal" {
  var stage = Stage.lobby, titles = List<Text>()
  while stage is not :over {
    stage = stage.next()
    titles.push(stage.title())
  }

  expect titles == ["Round 1", "Round 2", "Round 3", "Round 4", "Pairing off", "The reveal"]
}
