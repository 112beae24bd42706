// Who the game is waiting for, and the buttons that take it on.
import tab
import widgets/dialog
import ../../share/limits { notice_seconds }
import ../../src/board { Board }
import ../../src/pace
import ./beat { keep_asking }
import ./board_questions { join_names, my_seat }

pub view PaceBar(board: Board) {
  var may_move_on = false
  live unready = board.seats.filter(seat => not seat.is_ready)
  live waiting_for =
    join_names(@unready.map(seat => if seat.is_me { "you" } else { "{seat.name}" }))
  live next = board.stage.next().title().lower_ascii()

  task ask_about_moving_on {
    run while tab.visible
    restart on board.stage

    await keep_asking(() => { @may_move_on = await Server.pace.may_move_on(board.code) })
  }

  <div class="pace">
    <p class="muted waiting">
      if not @unready.is_empty() { "Waiting for {@waiting_for}." }
    </p>
    if @may_move_on {
      <button
        class="ghost"
        on.click={
          stage = board.stage
          detail = "Anyone who isn't ready will lose the rest of their turn."
          if await dialog.confirm("Go on to {@next} now?", detail: detail, accept: "Go on") {
            await Server.pace.move_on(board.code, stage)
          }
        }
      >
        "Don't wait"
      </button>
    } else if board.stage is :pairing
        and board.is_host
        and board.is_playing
        and not board.has_last_call {
      <LastCallButton code={board.code}/>
    }
    if my_seat(board) is some(mine) and not (board.stage is :pairing and mine.partner is not none) {
      <button
        class.primary={mine.partner is not none and not mine.is_ready}
        on.click={await Server.pace.set_ready(board.code, board.stage, not mine.is_ready)}
      >
        if mine.is_ready { "I'm not ready" } else { "Ready for {@next}" }
      </button>
    }
  </div>
}

view LastCallButton(code: Text) {
  <button
    class="ghost"
    on.click={
      detail = "You can end the pairing off {notice_seconds} seconds later. It can't be taken back."
      if await dialog.confirm("Give the table a last call?", detail: detail, accept: "Give it") {
        await Server.pace.give_last_call(code)
      }
    }
  >
    "Last call"
  </button>
}
