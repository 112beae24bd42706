// The title of a game's tab. Only the layout's "Sign in again" comes before it.
import tab
import ../../src/board { Board }
import ../../src/whispers { Unread }
import ./last_call { last_call_clock }

pub view GameTitle(board: Board, unread: List<Unread>, clock: last_call_clock) {
  // A tab that's showing has badges for these.
  live unseen = if tab.visible { 0 } else { unread.sum(it => it.count) }

  <title>{title(board, clock.seconds, @unseen)}</title>
}

// The most urgent comes first.
fn title(board: Board, seconds_left: Int, unread_count: Int) -> Text {
  stage = board.stage.title()
  is_invited = board.seats.any(seat => seat.asking is :they_invite_me)

  if board.has_last_call {
    left = if seconds_left > 0 { ", {seconds_left} s" } else { "" }
    return "Last call{left}! {if is_invited { "You're invited! " } else { "" }}{stage}"
  }

  if is_invited { return "You're invited! {stage}" }
  if unread_count > 0 { return "{unread_count} unread! {stage}" }
  if board.stage is :lobby { "{board.host_name}'s game" } else { stage }
}
