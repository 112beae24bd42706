// The players of a game that's under way, with the buttons that invite them, accept them or
// begin a whisper.
import icons { Icon }
import tab
import ../../src/board { Board, Seat }
import ../../src/moves
import ../../src/quiet { Quiet }
import ../../src/whispers { Unread }
import ./beat { keep_asking }
import ./board_questions { confidants, my_seat, my_tests, their_side }
import ./glassware { Jar, tint_class }
import ./move_card { accept, confirm_partner }
import ./unread { UnreadBadge, unread_from }

pub view Seats(board: Board, unread: List<Unread>, on.whisper: Text) {
  live is_choosing = my_seat(board) is some(mine) and mine.partner is none
  var notes: List<Quiet> = []

  task ask_who_is_quiet {
    run while tab.visible
    restart on board.stage

    await keep_asking(() => { @notes = await Server.quiet.notes(board.code) })
  }

  <ul class="seats" aria-label="Players">
    for seat in board.seats {
      <li class="card" class.mine={seat.is_me}>
        <Jar/>
        <div class="who">
          <strong>
            {seat.name}
            if seat.is_bot { <small class="muted">" bot"</small> }
          </strong>
          <small class="muted state">{situation(board, seat)}</small>
          if my_tests(board).first_where(it => their_side(it).id == seat.id)?.color is some(color) {
            <small class="seen tinted {tint_class(color)}">"You saw {color.name}"</small>
          }
        </div>
        if seat.is_ready {
          <span class="badge success ready"><Icon name={icons.check}/>"Ready"</span>
        } else if @notes.first_where(it => it.player_id == seat.id) is some(note) {
          <span class="badge quiet">{quiet_words(note.minutes)}</span>
        }
        if @is_choosing and not seat.is_me and seat.partner is none {
          <InviteButton board={board} seat={seat}/>
        }
        if confidants(board).has(seat) {
          count = unread_from(unread, seat.id)
          <button
            class="small ghost whisper"
            aria-label="Whisper to {seat.name}{if count > 0 { ", {count} unread" } else { "" }}"
            on.click={on.whisper(seat.id)}
          >
            <Icon name={icons.message_circle}/>"Whisper"<UnreadBadge count={count}/>
          </button>
        }
      </li>
    }
  </ul>
}

fn situation(board: Board, seat: Seat) -> Text {
  if seat.partner is some(partner) {
    return if board.stage is :pairing { "Paired with {partner}" } else { "Tested with {partner}" }
  }

  match seat.asking {
    :they_invite_me => "Is inviting you"
    :i_invite_them => "Hasn't answered yet"
    :they_declined => "Said no thanks"
    :nobody => if seat.is_me { "That's you" } else { "Free" }
  }
}

fn quiet_words(minutes: Int) -> Text {
  if minutes < 60 { "Quiet for {minutes} min" } else { "Quiet for over an hour" }
}

view InviteButton(board: Board, seat: Seat) {
  if seat.asking is :i_invite_them {
    <button
      class="small"
      aria-label="Stop inviting {seat.name}"
      on.click={await Server.moves.withdraw(board.code, board.stage)}
    >
      "Take it back"
    </button>
  } else if seat.asking is :they_invite_me {
    <button
      class="small invite"
      aria-label="Accept {seat.name}'s invitation"
      on.click={await accept(board.code, board.stage, seat)}
    >
      if board.stage is :pairing { "Accept and pair" } else { "Accept and test" }
    </button>
  } else {
    <button
      class="small invite"
      aria-label="Invite {seat.name}"
      on.click={
        stage = board.stage
        if stage is :pairing and not await confirm_partner(seat.name) { return }
        await Server.moves.invite(board.code, stage, seat.id)
      }
    >
      if board.stage is :pairing { "Invite to pair off" } else { "Invite to test" }
    </button>
  }
}
