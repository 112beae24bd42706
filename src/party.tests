// Helpers for scenes in which several friends play one game.
import calls { Seen }
import test_tabs { BrowserTab }
import server/scenarios { TestClient, anonymous, as_user, wait }
import ../share/chemistry { Color, Strength }
import ../share/stage { Round, Stage }
import ./account
import ./board { Board, Seat }
import ./bots
import ./deal
import ./dealer { Dealer }
import ./lobby
import ./pace
import ./moves
import ./quiet
import ./talk { MessageText }
import ./tips
import ./whispers { WhisperText }

pub fn wait_until(time: Moment) { wait(time - Clock.now()) }

pub fn joined(name: Str) -> TestClient {
  as_user(name).with_login(anonymous().post_call(Server.account.join(name, "a-password")))
}

pub data Friend { client: TestClient, id: Text, code: Text }

// The first of them hosts.
pub fn gather(names: [Str]) -> List<Friend> {
  clients = names.map(name => joined(name))
  code = clients[0].send(Server.lobby.host())
  clients.map(client => sit_down(client, code))
}

pub fn sit_down(client: TestClient, code: Str) -> Friend {
  _ = client.send(Server.lobby.sit_down(code))
  seat = board_of(client, code).seats.first_where(it => it.is_me) else panic("they sat down")
  Friend { client, id: seat.id, code }
}

pub fn board_of(client: TestClient, code: Str) -> Board {
  :inside(shown) = client.send(Server.board.visit(code)) else panic("they aren't in the game")
  shown
}

pub fn Friend.board(self) -> Board { board_of(@client, @code) }
pub fn Friend.open_tab(self) -> BrowserTab { @client.open_tab("/games/{@code}") }

// A bot at their table, for naming in a move. It can't be made to move itself.
pub fn Friend.bot(self, name: Str) -> Friend { Friend { ..self, id: "bot:{name}" } }

// These two open a game, and return its host as they are in that one.
pub fn Friend.host_another(self) -> Friend {
  Friend { ..self, code: @client.send(Server.lobby.host()) }
}

pub fn Friend.play_again(self) -> Friend {
  Friend { ..self, code: @client.send(Server.lobby.rematch(@code)) }
}

pub fn Friend.add_bots(self, count: Int) {
  for _ in 0..count { @client.send(Server.bots.add(@code)) }
}

pub fn Friend.stand_up(self) { @client.send(Server.lobby.stand_up(@code)) }

pub fn Friend.remove(self, other: Friend) {
  @client.send(Server.lobby.remove_player(@code, other.id))
}

pub fn Friend.call_off(self) { @client.send(Server.lobby.call_off(@code)) }

pub fn Friend.deal(self) {
  @client.send(Server.deal.start(@code, Seen.of(@board().seats.map(seat => seat.id))))
}

// Starts a game in which Ann, who hosts, Bo, Cy and Di have these strengths.
pub fn four_with(strengths: List<Strength>) -> (Friend, Friend, Friend, Friend) {
  friends = gather(["Ann", "Bo", "Cy", "Di"])
  Dealer.fill.answer_next(strengths)
  friends[0].deal()
  (friends[0], friends[1], friends[2], friends[3])
}

// Ann, who hosts, has just seen purple with Bo, and Cy green with Di. Ed hasn't tested.
pub fn five_in_round_one() -> (Friend, Friend, Friend, Friend, Friend) {
  [ann, bo, cy, di, ed] = gather(["Ann", "Bo", "Cy", "Di", "Ed"]) else panic("five friends")
  Dealer.fill.answer_next([-3, 3, -1, 2, 5])
  ann.deal()
  ann.mix_with(bo)
  cy.mix_with(di)
  (ann, bo, cy, di, ed)
}

pub fn Friend.seat_of(self, other: Friend) -> Seat {
  @board().seats.first_where(seat => seat.id == other.id) else panic("they have a seat")
}

// These moves are made from a screen that's up to date.
pub fn Friend.invite(self, other: Friend) {
  @client.send(Server.moves.invite(@code, @board().stage, other.id))
}

pub fn Friend.accept(self, other: Friend) {
  @client.send(Server.moves.accept(@code, @board().stage, other.id))
}

pub fn Friend.decline(self, other: Friend) {
  @client.send(Server.moves.decline(@code, @board().stage, other.id))
}

pub fn Friend.withdraw(self) { @client.send(Server.moves.withdraw(@code, @board().stage)) }

pub fn Friend.mix_with(self, other: Friend) {
  @invite(other)
  other.accept(self)
}

pub fn Friend.report(self, round: Round, color: Color) {
  @client.send(Server.moves.report(@code, round, color))
}

pub fn Friend.set_ready(self, is_ready: Bool) {
  @client.send(Server.pace.set_ready(@code, @board().stage, is_ready))
}

pub fn Friend.move_on(self) { @client.send(Server.pace.move_on(@code, @board().stage)) }

pub fn Friend.give_last_call(self) { @client.send(Server.pace.give_last_call(@code)) }

// A host who plays gives a last call on the way to the reveal, and waits it out.
pub fn Friend.move_on_to(self, stage: Stage) {
  loop {
    shown = @board()
    if shown.stage == stage { return }
    if shown.stage is :pairing and shown.is_playing {
      @give_last_call()
      wait(60s)
    }

    @move_on()
  }
}

// The pairs at the reveal, as in "1. Cy and Ed: 0".
pub fn Friend.ranking(self) -> List<Text> {
  shown = @board().results else panic("the game is over")
  shown.standings.map(it => "{it.place}. {it.first.name} and {it.second.name}: {it.total}")
}

pub fn Friend.say(self, text: Str) {
  said = MessageText.of(text) else panic("the page would refuse that")
  @client.send(Server.talk.say(@code, said))
}

pub fn Friend.table_talk(self) -> List<Text> {
  @client.send(Server.talk.lines(@code)).map(line => line.text)
}

// Who is quiet on their screen, and for how many minutes, as in "Bo 2, Di 5".
pub fn Friend.notes(self) -> Text {
  seats = @board().seats
  @client.send(Server.quiet.notes(@code))
    .map(it => "{seats.first_where(seat => seat.id == it.player_id)?.name else "?"} {it.minutes}")
    .join(", ")
}

pub fn Friend.whisper(self, other: Friend, text: Str) {
  said = WhisperText.of(text) else panic("the page would refuse that")
  @client.send(Server.whispers.send(@code, other.id, said))
}

// Their conversation, with ">" before what this friend sent and "<" before what they got.
pub fn Friend.lines_with(self, other: Friend) -> List<Text> {
  lines = @client.send(Server.whispers.lines(@code, other.id))
  lines.map(
    line => (if line.is_mine { "> " } else { "< " }) + match line.said {
      :whisper(text) => text
      :tip(round, color) => "round {round}: {color.name}"
    }
  )
}

pub fn Friend.tip(self, other: Friend, round: Round, color: Color) {
  @client.send(Server.tips.give(@code, other.id, round, color))
}

pub fn Friend.unread_from(self, other: Friend) -> Int {
  counts = @client.send(Server.whispers.unread(@code))
  counts.first_where(it => it.player_id == other.id)?.count else panic("they can whisper")
}

pub fn Friend.mark_read(self, other: Friend, number: Int) {
  @client.send(Server.whispers.mark_read(@code, other.id, number))
}
