// Helpers for scenes in which several friends play one game. browsing.tests has those for the page.
import calls { Seen }
import test_tabs { BrowserTab }
import server/scenarios { TestClient, anonymous, as_user, wait }
import ../share/chemistry { Color, Strength }
import ../share/message_text { MessageText }
import ../share/stage { Round, Stage }
import ./account
import ./board { Board, Seat }
import ./bots
import ./deal
import ./dealer { Dealer }
import ./lobby
import ./pace
import ./moves
import ./quiet
import ./talk
import ./tips
import ./whispers

pub fn wait_until(time: Moment) { wait(time - Clock.now()) }

pub fn joined(name: Str) -> TestClient {
  as_user(name).with_login(anonymous().post_call(Server.account.join(name, "a-password")))
}

// Someone in one game.
pub data Friend { client: TestClient, id: Text, code: Text }

// ## Setting a table
// Every scene's table comes from `new_table`, and is dealt by `Friend.deal`.

// The first of them hosts, and the bots sit down last.
pub fn new_table(clients: [TestClient], bots: Int = 0) -> List<Friend> {
  code = clients[0].send(Server.lobby.host())
  friends = clients.map(client => sit_down(client, code))
  friends[0].add_bots(bots)
  friends
}

// A new table of new accounts. It's an array, so that a scene can write `[ann, bo] = gather(…)`.
pub fn gather<count>(names: [Str; count], bots: Int = 0) -> [Friend; count] {
  seated = new_table(names.map(name => joined(name)), bots: bots)
  var friends = [seated[0]; count]
  for i in 1..count { friends[i] = seated[i] }
  friends
}

pub fn sit_down(client: TestClient, code: Str) -> Friend {
  _ = client.send(Server.lobby.sit_down(code))
  seated = Friend { client, id: "", code }
  seat = seated.board().seats.first_where(it => it.is_me) else panic("they sat down")
  Friend { ..seated, id: seat.id }
}

pub fn Friend.add_bots(self, count: Int) {
  for _ in 0..count { @client.send(Server.bots.add(@code)) }
}

pub fn Friend.stand_up(self) { @client.send(Server.lobby.stand_up(@code)) }

pub fn Friend.remove(self, other: Friend) {
  @client.send(Server.lobby.remove_player(@code, other.id))
}

pub fn Friend.call_off(self) { @client.send(Server.lobby.call_off(@code)) }

// `jars` has the strengths in the order of the seats. Without it, they're picked at random.
pub fn Friend.deal(self, jars: List<Strength> = []) {
  if not jars.is_empty() { Dealer.fill.answer_next(jars) }
  @client.send(Server.deal.start(@code, Seen.of(@board().seats.map(seat => seat.id))))
}

// These two open a game, and return its host as they are in that one.
pub fn Friend.host_another(self) -> Friend {
  Friend { ..self, code: @client.send(Server.lobby.host()) }
}

pub fn Friend.play_again(self) -> Friend {
  Friend { ..self, code: @client.send(Server.lobby.rematch(@code)) }
}

// ## Where many scenes begin
// Ann hosts each of these.

// Round 1 has just begun, and Ann, Bo, Cy and Di have these strengths.
pub fn four_with(jars: List<Strength>) -> (Friend, Friend, Friend, Friend) {
  [ann, bo, cy, di] = gather(["Ann", "Bo", "Cy", "Di"])
  ann.deal(jars: jars)
  (ann, bo, cy, di)
}

// Ann has just seen purple with Bo, and Cy green with Di. Ed hasn't tested.
pub fn five_in_round_one() -> (Friend, Friend, Friend, Friend, Friend) {
  [ann, bo, cy, di, ed] = gather(["Ann", "Bo", "Cy", "Di", "Ed"])
  ann.deal(jars: [-3, 3, -1, 2, 5])
  ann.mix_with(bo)
  cy.mix_with(di)
  (ann, bo, cy, di, ed)
}

// The pairing off has just begun. Ann has paired with Bo at +1. Cy has invited Ed, and they would
// total 0.
pub fn six_pairing_off() -> (Friend, Friend, Friend, Friend, Friend, Friend) {
  [ann, bo, cy, di, ed, flo] = gather(["Ann", "Bo", "Cy", "Di", "Ed", "Flo"])
  ann.deal(jars: [-3, 4, -2, -4, 2, 5])
  ann.move_on_to(:pairing)
  ann.mix_with(bo)
  cy.invite(ed)
  (ann, bo, cy, di, ed, flo)
}

// ## What they're shown

pub fn Friend.open_tab(self) -> BrowserTab { @client.open_tab("/games/{@code}") }

pub fn Friend.board(self) -> Board {
  :inside(shown) = @client.send(Server.board.visit(@code)) else panic("they aren't in the game")
  shown
}

pub fn Friend.seat_of(self, other: Friend) -> Seat {
  @board().seats.first_where(seat => seat.id == other.id) else panic("they have a seat")
}

// Who is quiet on their screen, and for how many minutes, as in "Bo 2, Di 5".
pub fn Friend.notes(self) -> Text {
  seats = @board().seats
  @client.send(Server.quiet.notes(@code))
    .map(it => "{seats.first_where(seat => seat.id == it.player_id)?.name else "?"} {it.minutes}")
    .join(", ")
}

// The pairs at the reveal, as in "1. Cy and Ed: 0".
pub fn Friend.ranking(self) -> List<Text> {
  shown = @board().results else panic("the game is over")
  shown.standings.map(it => "{it.place}. {it.first.name} and {it.second.name}: {it.total}")
}

// ## Moves
// These are made from a screen that's up to date.

// A bot at their table, for naming in a move. It can't be made to move itself.
pub fn Friend.bot(self, name: Str) -> Friend { Friend { ..self, id: "bot:{name}" } }

pub fn Friend.invite(self, other: Friend) {
  @client.send(Server.moves.invite(@code, @board().stage, other.id))
}

pub fn Friend.accept(self, other: Friend) {
  @client.send(Server.moves.accept(@code, @board().stage, other.id))
}

pub fn Friend.decline(self, other: Friend) {
  @client.send(Server.moves.decline(@code, @board().stage, other.id))
}

pub fn Friend.withdraw(self) { @client.send(Server.moves.withdraw(@code, @board().stage)) }

pub fn Friend.mix_with(self, other: Friend) {
  @invite(other)
  other.accept(self)
}

pub fn Friend.report(self, round: Round, color: Color) {
  @client.send(Server.moves.report(@code, round, color))
}

pub fn Friend.set_ready(self, is_ready: Bool) {
  @client.send(Server.pace.set_ready(@code, @board().stage, is_ready))
}

pub fn Friend.move_on(self) { @client.send(Server.pace.move_on(@code, @board().stage)) }

pub fn Friend.give_last_call(self) { @client.send(Server.pace.give_last_call(@code)) }

// A host who plays gives a last call on the way to the reveal, and waits it out.
pub fn Friend.move_on_to(self, stage: Stage) {
  loop {
    shown = @board()
    if shown.stage == stage { return }
    if shown.stage is :pairing and shown.is_playing {
      @give_last_call()
      wait(60s)
    }

    @move_on()
  }
}

// ## Talk, whispers and tips

pub fn Friend.say(self, text: Str) {
  said = MessageText.of(text) else panic("the page would refuse that")
  @client.send(Server.talk.say(@code, said))
}

pub fn Friend.table_talk(self) -> List<Text> {
  @client.send(Server.talk.lines(@code)).map(line => line.text)
}

pub fn Friend.whisper(self, other: Friend, text: Str) {
  said = MessageText.of(text) else panic("the page would refuse that")
  @client.send(Server.whispers.send(@code, other.id, said))
}

// Their conversation, with ">" before what this friend sent and "<" before what they got.
pub fn Friend.lines_with(self, other: Friend) -> List<Text> {
  lines = @client.send(Server.whispers.lines(@code, other.id))
  lines.map(
    line => (if line.is_mine { "> " } else { "< " }) + match line.said {
      :whisper(text) => text
      :tip(round, color) => "round {round}: {color.name}"
    }
  )
}

pub fn Friend.tip(self, other: Friend, round: Round, color: Color) {
  @client.send(Server.tips.give(@code, other.id, round, color))
}

pub fn Friend.unread_from(self, other: Friend) -> Int {
  counts = @client.send(Server.whispers.unread(@code))
  counts.first_where(it => it.player_id == other.id)?.count else panic("they can whisper")
}

pub fn Friend.mark_read(self, other: Friend, number: Int) {
  @client.send(Server.whispers.mark_read(@code, other.id, number))
}
