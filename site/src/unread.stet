// Telling a player of whispers and tips that they haven't read.
import tab
import ../../src/board { Board }
import ../../src/whispers { Unread }
import ./board_questions { is_invited }

pub fn unread_from(counts: [Unread], player_id: Str) -> Int {
  counts.first_where(it => it.player_id == player_id)?.count else 0
}

// It sits on its parent's corner, so that its coming moves no button under someone's finger.
pub view UnreadBadge(count: Int) {
  if count > 0 {
    <span class="unread">"{count}"<span class="sr-only">" unread"</span></span>
  }
}

// This goes after the stage's own title, since the last one wins.
pub view UnreadTitle(board: Board, counts: List<Unread>) {
  live total = counts.sum(it => it.count)

  if @total > 0 and not tab.visible and not board.has_last_call and not is_invited(board) {
    <title>"{@total} unread! {board.stage.title()}"</title>
  }
}
