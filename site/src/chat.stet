// What the table talk and a conversation both are: some lines, and a form for adding one.
import drafts
import editing { Draft }
import icons { Icon }
import ../../share/message_text { MessageText }
import ../../share/name { Name }
import ../../src/board { Seat }
import ../../src/talk
import ../../src/whispers

// The lines of one chat, its form, and what goes `below` that. `to` is none for the table talk.
//
// A chat that isn't open only hides its form, so what's half typed can't move to another. The form
// keeps a draft, since the page doesn't keep a hidden field's text through a reload by itself.
pub view Chat(code: Text, to: Seat?, is_open: Bool, lines: view(), below: view() = view() {}) {
  var words = Draft<MessageText>.blank()
  var sent_count = 0

  // People's devices store a draft with both of these, and only put it back if both are the same.
  live form_key = if to is some(seat) { "{code} {seat.id}" } else { copy code }
  live draft_name = "/games/{code} {to?.id else "table"}"

  <div class="stack" hidden={not is_open}>
    if is_open {
      // This goes back to its end whenever the viewer sends a line.
      <div
        class="lines"
        role="log"
        aria-label={if to is some(seat) { "Whispers with {seat.name}" } else { "Table talk" }}
        tabindex="0"
        follow={@sent_count}
      >
        lines()
      </div>
    }
    <form
      edits={edit @words}
      key={@form_key}
      on.submit={
        match to {
          some(seat) => await Server.whispers.send(code, seat.id, form)
          none => await Server.talk.say(code, form)
        }

        form.reset()
        @sent_count += 1
      }
    >
      <ChatBox to={to} words={edit @words}/>
      <drafts.Autosave name={@draft_name}/>
    </form>
    if is_open { below() }
  </div>
}

pub view Bubble(author: Name, is_mine: Bool, children: view()) {
  <div class="line" class.mine={is_mine}>
    <small class="muted">
      if is_mine { "You" } else { {author} }
    </small>
    children()
  </div>
}

// Who will read it is said right above the field, since a phone's keyboard may leave little else in
// sight.
view ChatBox(to: Seat?, edit words: Draft<MessageText>) {
  live id: HtmlName = "box-{to?.id else "table"}"

  <div class="box" class.private={to is not none}>
    <small class="readers" id="{@id}-readers">
      if to is some(seat) {
        <Icon name={icons.lock}/>
        "Only {seat.name} will read this"
      } else {
        <Icon name={icons.users}/>
        "The whole table will read this"
      }
    </small>
    <div>
      <input
        id={@id}
        value={edit @words}
        aria-label={if to is some(seat) { "Message to {seat.name}" } else { "Message" }}
        aria-describedby="{@id}-readers"
        placeholder={if to is some(seat) { "Whisper to {seat.name}" } else { "Say something" }}
        autocomplete="off"
        required
      />
    </div>
    <button class="icon" aria-label="Send"><Icon name={icons.send}/></button>
  </div>
}

pub fn focus_box_for(player_id: Str) { Window.focus("box-{player_id}") }
