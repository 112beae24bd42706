// When the bots get a turn, and how many moves it has. A secret mustn't take any time, or the table
// could read it from the bots' pace.
import ../share/stage { Stage }

// This lets people see each move happen.
const pause = 300ms

// What came of asking the bots for one more move. An invitation that makes a test isn't secret.
pub type Moved = no_move | secret_invitation | other_move

// When the bots answer something that happens `now`.
pub fn next_turn(stage: Stage, stage_began: Moment, now: Moment) -> Moment {
  if stage is :pairing { next_beat(stage_began, now) } else { now + pause }
}

// Returns whether there were any moves.
pub fn play_turn(stage: Stage, make_move: fn() -> Moved) -> Bool {
  if stage is :pairing { play_every_move(make_move) } else { play_until_seen(make_move) }
}

// ## In a round

// A turn goes on past any invitations, and ends with one move that everyone sees. A turn that
// showed nothing would tell the table that a bot had invited someone.
fn play_until_seen(make_move: fn() -> Moved) -> Bool {
  var has_moved = false
  loop {
    match make_move() {
      :no_move => return has_moved
      :secret_invitation => has_moved = true
      :other_move => return true
    }
  }
}

// ## At the pairing off

// The turns keep to a beat, or an early answer would tell of someone's private move.
fn next_beat(stage_began: Moment, now: Moment) -> Moment {
  stage_began + (now - stage_began).round_down(pause) + pause
}

// How many moves there are depends on what the bots saw, so one turn has them all.
fn play_every_move(make_move: fn() -> Moved) -> Bool {
  var has_moved = false
  while make_move() is not :no_move { has_moved = true }
  has_moved
}
