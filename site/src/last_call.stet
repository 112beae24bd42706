// Tells the whole table that the host has given a last call, and counts down its seconds.
import icons { Icon }
import ../../src/board { Board }
import ../../src/pace { Countdown }

// `title` is the tab's usual one.
pub view LastCall(board: Board, title: Str) {
  live counted = Server.pace.countdown(board.code)
  var shown: Countdown? = none
  live seconds = @shown?.seconds else 0

  // The server's count comes only every few seconds, so this fills in between.
  task count_down {
    restart on @counted

    some(some(latest)) = @counted else return
    for left in reverse 0..=latest.seconds {
      @shown = Countdown { ..latest, seconds: left }
      await sleep(1s)
    }
  }

  <title>"Last call{if @seconds > 0 { ", {@seconds} s" } else { "" }}! {title}"</title>
  <div class="alert warning last-call">
    <Icon name={icons.bell_ring}/>
    <p>
      <strong role="alert">"Last call!"</strong>
      " "
      if @shown is some(shown) {
        <span role="timer">
          "{if board.is_host { "You" } else { shown.host_name }} can end the pairing off "
          if @seconds > 0 {
            "in {@seconds.with_noun("second", "seconds")}."
          } else {
            "at any moment."
          }
        </span>
      }
    </p>
  </div>
}
