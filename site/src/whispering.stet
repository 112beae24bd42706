// A player's conversation with one other.
import tab
import ../../src/board { Board, Seat }
import ../../src/tips { KnownTip }
import ../../src/whispers
import ./chat { Bubble, Chat }
import ./tipping { TipOffer, TipWords }

pub view Conversation(
  board: Board,
  known: List<KnownTip>,
  other: Seat,
  has_unread: Bool,
  is_open: Bool,
) {
  var read_through = 0

  // This waits between calls, or a flood of whispers would use up those that the reader is allowed.
  // Nobody pressed anything, so a failure isn't shown, and is just tried again.
  task save_reading {
    var saved = 0
    loop {
      await until @read_through > saved
      number = @read_through
      saved = {
        await Server.whispers.mark_read(board.code, other.id, number)
        number
      } catch _ {
        saved
      }

      await sleep(1s)
    }
  }

  <Chat code={board.code} to={other} is_open={is_open}>
    view lines() {
      <Lines board={board} other={other} has_unread={has_unread} on.read={@read_through = value}/>
    }
    view below() {
      <TipOffer board={board} known={known} listener={other}/>
    }
  </Chat>
}

view Lines(board: Board, other: Seat, has_unread: Bool, on.read: Int) {
  live lines = Server.whispers.lines(board.code, other.id)
  live last_shown = @lines?.last()?.number

  task read_what_is_shown {
    run while has_unread and tab.visible
    restart on @last_shown

    if @last_shown is some(number) { on.read(number) }
  }

  if @lines is some(lines) {
    if lines.is_empty() {
      <p class="muted">"Whispers stay between you two, even after the reveal."</p>
    }
    for line in lines {
      <Bubble author={other.name} is_mine={line.is_mine}>
        match line.said {
          :whisper(text) => <p>{text}</p>
          :tip(round, color) => <TipWords round={round} color={color}/>
        }
      </Bubble>
    }
  }
}
