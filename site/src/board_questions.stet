// Questions that several views ask of a board.
import ../../share/name { Name }
import ../../src/board { Board, Seat, Test, Tester }

pub fn my_seat(board: Board) -> Seat? { board.seats.first_where(seat => seat.is_me) }

pub fn name_of(board: Board, id: Str) -> Name {
  board.seats.first_where(seat => seat.id == id)?.name else "Someone"
}

// Those whom the viewer can whisper to.
pub fn confidants(board: Board) -> List<Seat> {
  if board.stage is :lobby or not board.is_playing { return [] }
  board.seats.filter(seat => not seat.is_me and not seat.is_bot)
}

pub fn my_tests(board: Board) -> List<Test> {
  board.tests.filter(it => it.first.is_me or it.second.is_me)
}

// The two sides of one of the viewer's own tests.
pub fn my_side(mine: Test) -> Tester {
  if mine.first.is_me { mine.first } else { mine.second }
}

pub fn their_side(mine: Test) -> Tester {
  if mine.first.is_me { mine.second } else { mine.first }
}

pub fn join_names(names: [Text]) -> Text {
  last = names.last() else return ""
  if names.size == 1 { last } else { "{names[..names.size - 1].join(", ")} and {last}" }
}

expect [join_names(["A"]), join_names(["A", "B", "C"])] == ["A", "A, B and C"]
