// The parts that the table talk and a conversation share.
import editing { Draft }
import icons { Icon }
import ../../share/message_text { MessageText }
import ../../share/name { Name }
import ../../src/board { Seat }

// It goes back to its end whenever `sent_count` changes.
pub view ChatLog(label: Str, sent_count: Int, children: view()) {
  <div class="lines" role="log" aria-label={label} tabindex="0" follow={sent_count}>children()</div>
}

pub view Bubble(author: Name, is_mine: Bool, children: view()) {
  <div class="line" class.mine={is_mine}>
    <small class="muted">
      if is_mine { "You" } else { {author} }
    </small>
    children()
  </div>
}

// A form's field and button. `to` is none for the whole table. Who will read it is said right above
// the field, since a phone's keyboard may leave little else in sight.
pub view ChatBox(to: Seat?, edit words: Draft<MessageText>) {
  live id: HtmlName = "box-{to?.id else "table"}"

  <div class="box" class.private={to is not none}>
    <small class="readers" id="{@id}-readers">
      if to is some(seat) {
        <Icon name={icons.lock}/>
        "Only {seat.name} will read this"
      } else {
        <Icon name={icons.users}/>
        "The whole table will read this"
      }
    </small>
    <div>
      <input
        id={@id}
        value={edit @words}
        aria-label={if to is some(seat) { "Message to {seat.name}" } else { "Message" }}
        aria-describedby="{@id}-readers"
        placeholder={if to is some(seat) { "Whisper to {seat.name}" } else { "Say something" }}
        autocomplete="off"
        required
      />
    </div>
    <button class="icon" aria-label="Send"><Icon name={icons.send}/></button>
  </div>
}

pub fn focus_box_for(player_id: Str) { Window.focus("box-{player_id}") }
