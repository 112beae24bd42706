// The table talk, which everyone in a game can read.
import drafts
import editing { Draft }
import ../../share/message_text { MessageText }
import ../../src/talk
import ./chat { Bubble, ChatBox, ChatLog }

pub view TableTalk(code: Text, is_open: Bool) {
  live lines = Server.talk.lines(code)
  var words = Draft<MessageText>.blank()
  var sent_count = 0

  <div class="stack" hidden={not is_open}>
    if is_open {
      <ChatLog label="Table talk" sent_count={@sent_count}>
        if @lines is some(lines) {
          if lines.is_empty() {
            <p class="muted">"Bargain, bluff or accuse. The whole table can read it."</p>
          }
          for line in lines {
            <Bubble author={line.author} is_mine={line.is_mine}><p>{line.text}</p></Bubble>
          }
        }
      </ChatLog>
    }
    <form
      edits={edit @words}
      key={code}
      on.submit={
        await Server.talk.say(code, form)
        form.reset()
        @sent_count += 1
      }
    >
      <ChatBox to={none} words={edit @words}/>
      <drafts.Autosave name="/games/{code} table"/>
    </form>
  </div>
}
