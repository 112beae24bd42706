// A game's chat, for friends who aren't in one room: the table talk, and a player's conversations.
import drafts
import editing { Draft }
import icons { Icon }
import widgets/tabs
import ../../src/board { Board }
import ../../src/talk { MessageText }
import ../../src/tips { KnownTip }
import ../../src/whispers { Unread }
import ./chat { Bubble, ChatBox, ChatLog }
import ./reading { confidants, name_of }
import ./unread { UnreadBadge, unread_from }
import ./whispering { Conversation }

// `confidant` is the player whose conversation is open, or none for the table talk. Each has a box
// of its own, which is only hidden meanwhile, so what's half typed can't move to another. Each form
// keeps a draft, since the page doesn't keep a hidden field's text through a reload by itself.
pub view Talk(board: Board, known: List<KnownTip>, unread: List<Unread>, edit confidant: Text?) {
  live others = confidants(board)
  live choices: List<Text?> = [none] + @others.map(seat => some(copy seat.id))

  <div class="card stack">
    <h2>
      if @confidant is some(id) { "Whispers with {name_of(board, id)}" } else { "Table talk" }
    </h2>
    if not @others.is_empty() {
      <tabs.Tabs
        id="talk"
        class="choices"
        aria-label="Conversations"
        items={@choices}
        selected={@confidant}
        on.select={@confidant = value}
      >
        view label(choice) {
          if choice is some(id) {
            {name_of(board, id)}
            <UnreadBadge count={unread_from(unread, id)}/>
          } else {
            <Icon name={icons.users}/>
            "The table"
          }
        }
      </tabs.Tabs>
    }
    <tabs.Panel id="talk" aria-label="Talk">
      <TableTalk code={board.code} is_open={@confidant is none}/>
      for seat in @others {
        <Conversation
          board={board}
          known={known}
          other={seat}
          has_unread={unread_from(unread, seat.id) > 0}
          is_open={@confidant == seat.id}
        />
      }
    </tabs.Panel>
  </div>
}

view TableTalk(code: Text, is_open: Bool) {
  live lines = Server.talk.lines(code)
  var words = Draft<MessageText>.blank()
  var sent_count = 0

  <div class="stack" hidden={not is_open}>
    if is_open {
      <ChatLog label="Table talk" sent_count={@sent_count}>
        if @lines is some(lines) {
          if lines.is_empty() {
            <p class="muted">"Bargain, bluff or accuse. The whole table can read it."</p>
          }
          for line in lines {
            <Bubble author={line.author} is_mine={line.is_mine}><p>{line.text}</p></Bubble>
          }
        }
      </ChatLog>
    }
    <form
      edits={edit @words}
      key={code}
      on.submit={
        await Server.talk.say(code, form)
        form.reset()
        @sent_count += 1
      }
    >
      <ChatBox to={none} words={edit @words}/>
      <drafts.Autosave name="/games/{code} table"/>
    </form>
  </div>
}
