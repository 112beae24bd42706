// What the player can do next, or what has just come of it.
import widgets/dialog
import ../../share/chemistry { Color }
import ../../share/name { Name }
import ../../share/stage { Stage }
import ../../src/board { Board, Seat, Test }
import ../../src/moves
import ./board_questions { my_seat, my_side, my_tests, their_side }
import ./glassware { Jar, Tube, tint_class }

pub view MoveCard(board: Board) {
  live my_test = my_tests(board).first_where(it => board.stage == :round(it.round))

  if @my_test is some(mine) {
    <TestResult code={board.code} mine={mine} key={mine.round}/>
  } else {
    <div class="scene">
      if board.stage is :pairing { <Jar/> } else { <Tube color={none}/> }
      <div class="stack">
        <Prompt board={board}/>
        for seat in board.seats if seat.asking is :they_invite_me {
          <Invited board={board} from={seat}/>
        }
      </div>
    </div>
  }
}

view Prompt(board: Board) {
  live invited = board.seats.first_where(seat => seat.asking is :i_invite_them)

  <div role="status">
    if not board.is_playing {
      <h2>"You're hosting this one"</h2>
      <p class="muted">"The jars are as much a mystery to you as to the players."</p>
    } else if my_seat(board)?.partner is some(partner) {
      <h2>"You've paired off with {partner}"</h2>
      <p class="muted">"The jars will be revealed when everyone else has chosen."</p>
    } else if @invited is some(guest) {
      <h2>"Waiting for {guest.name} to answer"</h2>
      <p class="muted">"You can take your invitation back, or ask someone else instead."</p>
    } else if board.stage is :pairing {
      <h2>"Who cancels you out?"</h2>
      <p class="muted">
        "Choose a partner for good. Anyone left over is paired in the order they sat down."
      </p>
    } else {
      <h2>"Who will you test with?"</h2>
      <p class="muted">"Invite a player below. If they agree, only you two will see the color."</p>
    }
  </div>
}

view Invited(board: Board, from: Seat) {
  <div class="invited" role="alert">
    <strong>
      "{from.name} wants to {if board.stage is :pairing { "pair off" } else { "test" }} with you"
    </strong>
    <button
      class="primary"
      aria-label="Accept {from.name}"
      on.click={await accept(board.code, board.stage, from)}
    >
      "Accept"
    </button>
    <button
      aria-label="Decline {from.name}"
      on.click={await Server.moves.decline(board.code, board.stage, from.id)}
    >
      "No thanks"
    </button>
  </div>
}

pub fn accept(take code: Text, stage: Stage, take from: Seat) {
  if stage is :pairing and not await confirm_partner(from.name) { return }
  await Server.moves.accept(code, stage, from.id)
}

pub fn confirm_partner(name: Name) -> Bool {
  detail = "Once you've both said yes, it can't be undone."
  await dialog.confirm("Pair off with {name} for good?", detail: detail, accept: "Pair off")
}

table verdict(color: Color) -> Str {
  :pink   => "add up to less than zero"
  :purple => "cancel each other out exactly"
  :green  => "add up to more than zero"
}

view TestResult(code: Text, mine: Test) {
  color = mine.color else return
  partner = their_side(mine).name

  <div class="scene result {tint_class(color)}">
    <Tube color={color}/>
    <div class="stack">
      <div role="status">
        <h2>"It turned " <span class="tinted">{color.name}</span></h2>
        <p>"You and {partner} {verdict(color)}. Nobody else saw it."</p>
      </div>
      <Telling code={code} mine={mine}/>
    </div>
  </div>
}

// The buttons that report a test, or else what was reported.
pub view Telling(code: Text, mine: Test) {
  if my_side(mine).said is some(said) {
    <p class="told">
      "You told the table {said.name}"
      if mine.color == said { ", which is true." } else { ", which is a fib." }
    </p>
  } else {
    <div class="row tell" role="group" aria-label="Report round {mine.round}">
      <span class="muted">"Tell the table, if you like:"</span>
      <span class="row">
        for color in Color.all {
          <button
            class="small {tint_class(color)}"
            aria-label="Say {color.name} for round {mine.round}"
            on.click={await Server.moves.report(code, mine.round, color)}
          >
            "“{color.name}”"
          </button>
        }
      </span>
    </div>
  }
}
