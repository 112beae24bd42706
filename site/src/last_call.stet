// Tells the whole table that the host has given a last call, and counts down its seconds.
import icons { Icon }
import ../../src/board { Board }
import ../../src/pace { Countdown }
import ./beat { keep_asking }

// The banner and the tab's title share one of these. It does nothing until there's a last call.
pub helper last_call_clock(board: Board) {
  var shown: Countdown? = none
  pub live countdown = @shown
  pub live seconds = @shown?.seconds else 0

  // A count that agrees with what's shown is ignored, or it would start that second over.
  task catch_up {
    run while board.has_last_call and (@shown is none or @seconds > 0)

    await keep_asking(() => {
      latest = await Server.pace.countdown(board.code) else return
      if @shown is none or latest.seconds < @seconds { @shown = latest }
    })
  }

  // The server's count comes only every few seconds, so this fills in between.
  task count_down {
    run while board.has_last_call and @seconds > 0
    restart on @seconds

    await sleep(1s)
    @shown = @shown.map(it => Countdown { ..it, seconds: it.seconds - 1 })
  }
}

pub view LastCall(board: Board, clock: last_call_clock) {
  <div class="alert warning last-call">
    <Icon name={icons.bell_ring}/>
    <p>
      <strong role="alert">"Last call!"</strong>
      " "
      if clock.countdown is some(shown) {
        <span role="timer">
          "{if board.is_host { "You" } else { shown.host_name }} can end the pairing off "
          if clock.seconds > 0 {
            "in {clock.seconds.with_noun("second", "seconds")}."
          } else {
            "at any moment."
          }
        </span>
      }
    </p>
  </div>
}
