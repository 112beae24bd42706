// A game's chat, for friends who aren't in one room.
import icons { Icon }
import ../../src/talk

pub view TableTalk(code: Text) {
  live lines = Server.talk.lines(code)
  var sent_count = 0

  <div class="card stack">
    <h2>"Table talk"</h2>
    <div class="lines" role="log" aria-label="Table talk" tabindex="0" follow={@sent_count}>
      if @lines is some(lines) {
        if lines.is_empty() {
          <p class="muted">"Bargain, bluff or accuse. The whole table can read it."</p>
        }
        for line in lines {
          <div class="line" class.mine={line.is_mine}>
            <small class="muted">
              if line.is_mine { "You" } else { {line.author} }
            </small>
            <p>{line.text}</p>
          </div>
        }
      }
    </div>
    <form
      class="row"
      key={code}
      on.submit={
        await Server.talk.say(code, form)
        form.reset()
        @sent_count += 1
      }
    >
      <div>
        <input
          name="text"
          aria-label="Message"
          placeholder="Say something"
          autocomplete="off"
          required
        />
      </div>
      <button class="icon" aria-label="Send"><Icon name={icons.send}/></button>
    </form>
  </div>
}
