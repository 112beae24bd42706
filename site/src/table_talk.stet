// The table talk, which everyone in a game can read.
import ../../src/talk
import ./chat { Bubble, Chat }

pub view TableTalk(code: Text, is_open: Bool) {
  live said = Server.talk.lines(code)

  <Chat code={code} to={none} is_open={is_open}>
    view lines() {
      if @said is some(said) {
        if said.is_empty() {
          <p class="muted">"Bargain, bluff or accuse. The whole table can read it."</p>
        }
        for line in said {
          <Bubble author={line.author} is_mine={line.is_mine}><p>{line.text}</p></Bubble>
        }
      }
    }
  </Chat>
}
