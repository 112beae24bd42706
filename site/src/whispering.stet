// A player's conversation with one other.
import ../../src/board { Board, Seat }
import ../../src/whispers
import ./chat { Bubble, ChatBox, ChatLog }

pub view Conversation(board: Board, other: Seat, is_open: Bool) {
  var sent_count = 0

  <div class="stack" hidden={not is_open}>
    if is_open {
      <Lines board={board} other={other} sent_count={@sent_count}/>
    }
    // allow(unchecked-edit): The field always starts empty, and a whisper replaces nothing.
    <form
      key={"{board.code} {other.id}"}
      on.submit={
        await Server.whispers.send(board.code, other.id, form)
        form.reset()
        @sent_count += 1
      }
    >
      <ChatBox to={other}/>
    </form>
  </div>
}

view Lines(board: Board, other: Seat, sent_count: Int) {
  live lines = Server.whispers.lines(board.code, other.id)

  <ChatLog label="Whispers with {other.name}" sent_count={sent_count}>
    if @lines is some(lines) {
      if lines.is_empty() {
        <p class="muted">"Whispers stay between you two, even after the reveal."</p>
      }
      for line in lines {
        <Bubble author={other.name} is_mine={line.is_mine}>
          if line.said is :whisper(text) { <p>{text}</p> }
        </Bubble>
      }
    }
  </ChatLog>
}
