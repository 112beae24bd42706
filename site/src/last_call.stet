// Tells the whole table that the host has given a last call, and counts down its seconds.
import icons { Icon }
import ../../src/board { Board }
import ../../src/pace

// `title` is the tab's usual one.
pub view LastCall(board: Board, title: Str) {
  live counted = Server.pace.seconds_left(board.code)
  var seconds: Int? = none
  live host = if board.is_host { "You" } else { board.host_name }

  // The server's count comes only every few seconds, so this fills in between.
  task count_down {
    restart on @counted

    some(some(from)) = @counted else return
    for left in reverse 0..=from {
      @seconds = left
      await sleep(1s)
    }
  }

  <title>
    "Last call{if @seconds is some(left) and left > 0 { ", {left} s" } else { "" }}! {title}"
  </title>
  <div class="alert warning last-call">
    <Icon name={icons.bell_ring}/>
    <p>
      <strong role="alert">"Last call!"</strong>
      " "
      <span role="timer">
        match @seconds {
          some(0) => "{@host} can end the pairing off at any moment."
          some(left) => "{@host} can end the pairing off in {left.with_noun("second", "seconds")}."
          none => ""
        }
      </span>
    </p>
  </div>
}
