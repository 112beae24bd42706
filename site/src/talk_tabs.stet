// A game's chat, for friends who aren't in one room. It has a tab for the table talk, and one for
// each of a player's conversations.
import icons { Icon }
import widgets/tabs
import ../../src/board { Board }
import ../../src/tips { KnownTip }
import ../../src/whispers { Unread }
import ./board_questions { confidants, name_of }
import ./table_talk { TableTalk }
import ./unread { UnreadBadge, unread_from }
import ./whispering { Conversation }

// `confidant` is the player whose conversation is open, or none for the table talk.
pub view TalkTabs(
  board: Board,
  known: List<KnownTip>,
  unread: List<Unread>,
  edit confidant: Text?,
) {
  live others = confidants(board)
  live choices: List<Text?> = [none] + @others.map(seat => some(copy seat.id))

  <div class="card stack">
    <h2>
      if @confidant is some(id) { "Whispers with {name_of(board, id)}" } else { "Table talk" }
    </h2>
    if not @others.is_empty() {
      <tabs.Tabs
        id="talk"
        class="choices"
        aria-label="Conversations"
        items={@choices}
        selected={@confidant}
        on.select={@confidant = value}
      >
        view label(choice) {
          if choice is some(id) {
            {name_of(board, id)}
            <UnreadBadge count={unread_from(unread, id)}/>
          } else {
            <Icon name={icons.users}/>
            "The table"
          }
        }
      </tabs.Tabs>
    }
    <tabs.Panel id="talk" aria-label="Talk">
      <TableTalk code={board.code} is_open={@confidant is none}/>
      for seat in @others {
        <Conversation
          board={board}
          known={known}
          other={seat}
          has_unread={unread_from(unread, seat.id) > 0}
          is_open={@confidant == seat.id}
        />
      }
    </tabs.Panel>
  </div>
}
