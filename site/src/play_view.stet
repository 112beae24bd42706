// A game that's under way.
import icons { Icon }
import widgets/dialog
import ../../share/stage { Stage, round_count }
import ../../src/board { Board }
import ../../src/whispers { Unread }
import ./move_card { MoveCard }
import ./pace_bar { PaceBar }
import ./rules { ColorKey, Steps }
import ./seats { Seats }

pub view PlayHeader(board: Board) {
  <header>
    <hgroup>
      <h1 aria-live="polite">{board.stage.title()}</h1>
      <p>"{board.host_name}'s game"</p>
    </hgroup>
    <div class="row"><Progress stage={board.stage}/><RulesButton/></div>
  </header>
}

pub view PlayTable(board: Board, unread: List<Unread>, on.whisper: Text) {
  <div class="stack">
    <div class="card move">
      <MoveCard board={board}/>
      <PaceBar board={board}/>
    </div>
    <Seats board={board} unread={unread} on.whisper={on.whisper(value)}/>
  </div>
}

view Progress(stage: Stage) {
  <ol class="progress" aria-label="Stages">
    for position in 1..=round_count + 1 {
      <li
        class.done={position < stage.position()}
        aria-current={if position == stage.position() { "step" }}
      >
        if position <= round_count { "{position}" } else { "Pair off" }
      </li>
    }
  </ol>
}

view RulesButton() {
  var is_open = false

  <button class="ghost icon" aria-label="How to play" on.click={@is_open = true}>
    <Icon name={icons.book_open}/>
  </button>
  if @is_open {
    <dialog.Dialog aria-label="The rules" on.close={@is_open = false}>
      <div class="stack">
        // Otherwise a phone would open it scrolled down to the button.
        <h2 tabindex="-1" autofocus>"How to play"</h2>
        <Steps/>
        <ColorKey/>
        <button on.click={@is_open = false}>"Back to the game"</button>
      </div>
    </dialog.Dialog>
  }
}
