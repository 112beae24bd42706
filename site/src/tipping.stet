// Tipping someone off, and showing the tips that the viewer knows of.
import icons { Icon }
import widgets/dialog
import ../../share/chemistry { Color }
import ../../share/stage { Round }
import ../../src/board { Board, Seat, Test }
import ../../src/tips { KnownTip }
import ./board_questions { my_seat, my_tests, name_of, their_side }
import ./glassware { tint_class }

pub fn is_about(tip: KnownTip, made: Test) -> Bool {
  tip.round == made.round and (tip.from == made.first.id or tip.from == made.second.id)
}

pub fn is_shown_false(board: Board, tip: KnownTip) -> Bool {
  board.stage is :over and board.tests.any(made => is_about(tip, made) and made.color != tip.color)
}

// The buttons for each of the viewer's tests that `listener` can still be tipped off about.
pub view TipOffer(board: Board, known: List<KnownTip>, listener: Seat) {
  live given = known.filter(tip => tip.to == listener.id)
  live untold = my_tests(board).filter(
    mine => their_side(mine).id != listener.id and not @given.any(tip => is_about(tip, mine))
  )

  if board.stage.is_in_play() and not @untold.is_empty() {
    <details>
      <summary>"Tip {listener.name} off"</summary>
      <p class="muted">"Tell {listener.name} a color for one of your tests, true or not."</p>
      for mine in @untold key mine.round {
        <div class="offer">
          <span>"Round {mine.round}, with {their_side(mine).name}"</span>
          <span class="row">
            for color in Color.all {
              <button
                class="small {tint_class(color)}"
                aria-label="Tip {listener.name} {color.name} for round {mine.round}"
                on.click={await give(board.code, listener, mine.round, color)}
              >
                "“{color.name}”"
              </button>
            }
          </span>
        </div>
      }
    </details>
  }
}

fn give(take code: Text, take listener: Seat, round: Round, color: Color) {
  question = "Tell {listener.name} that your round {round} test was {color.name}?"
  detail = "It can't be taken back. Only {listener.name} sees it for now, but at the reveal everyone will see it, and whether it was false."
  if await dialog.confirm(question, detail: detail, accept: "Send the tip") {
    await Server.tips.give(code, listener.id, round, color)
  }
}

// A tip as a line of its conversation.
pub view TipWords(round: Round, color: Color) {
  <p>
    <strong>"Tip:"</strong>
    " my round {round} test was "
    <strong class="tinted {tint_class(color)}">{color.name}</strong>
  </p>
}

pub view TipBesideTest(board: Board, tip: KnownTip) {
  live is_private = board.stage is not :over
  live me = if @is_private { my_seat(board)?.id } else { none }

  <small class="tip">
    <span>
      if tip.from == @me { "You" } else { {name_of(board, tip.from)} }
      " told "
      if tip.to == @me { "you" } else { {name_of(board, tip.to)} }
      " "
      <strong class="tinted {tint_class(tip.color)}">{tip.color.name}</strong>
    </span>
    if @is_private {
      <span class="badge"><Icon name={icons.lock}/>"Private"</span>
    } else if is_shown_false(board, tip) {
      <span class="badge danger">"False"</span>
    }
  </small>
}
