// A player's conversation with one other.
import drafts
import editing { Draft }
import tab
import ../../share/message_text { MessageText }
import ../../src/board { Board, Seat }
import ../../src/tips { KnownTip }
import ../../src/whispers
import ./chat { Bubble, ChatBox, ChatLog }
import ./tipping { TipOffer, TipWords }

pub view Conversation(
  board: Board,
  known: List<KnownTip>,
  other: Seat,
  has_unread: Bool,
  is_open: Bool,
) {
  var words = Draft<MessageText>.blank()
  var sent_count = 0
  var read_through = 0

  // This waits between calls, or a flood of whispers would use up those that the reader is allowed.
  // Nobody pressed anything, so a failure isn't shown, and is just tried again.
  task save_reading {
    var saved = 0
    loop {
      await until @read_through > saved
      number = @read_through
      saved = {
        await Server.whispers.mark_read(board.code, other.id, number)
        number
      } catch _ {
        saved
      }

      await sleep(1s)
    }
  }

  <div class="stack" hidden={not is_open}>
    if is_open {
      <Lines
        board={board}
        other={other}
        has_unread={has_unread}
        sent_count={@sent_count}
        on.read={@read_through = value}
      />
    }
    <form
      edits={edit @words}
      key={"{board.code} {other.id}"}
      on.submit={
        await Server.whispers.send(board.code, other.id, form)
        form.reset()
        @sent_count += 1
      }
    >
      <ChatBox to={other} words={edit @words}/>
      <drafts.Autosave name="/games/{board.code} {other.id}"/>
    </form>
    if is_open {
      <TipOffer board={board} known={known} listener={other}/>
    }
  </div>
}

view Lines(board: Board, other: Seat, has_unread: Bool, sent_count: Int, on.read: Int) {
  live lines = Server.whispers.lines(board.code, other.id)
  live last_shown = @lines?.last()?.number

  task read_what_is_shown {
    run while has_unread and tab.visible
    restart on @last_shown

    if @last_shown is some(number) { on.read(number) }
  }

  <ChatLog label="Whispers with {other.name}" sent_count={sent_count}>
    if @lines is some(lines) {
      if lines.is_empty() {
        <p class="muted">"Whispers stay between you two, even after the reveal."</p>
      }
      for line in lines {
        <Bubble author={other.name} is_mine={line.is_mine}>
          match line.said {
            :whisper(text) => <p>{text}</p>
            :tip(round, color) => <TipWords round={round} color={color}/>
          }
        </Bubble>
      }
    }
  </ChatLog>
}
