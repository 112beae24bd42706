// Telling a player of whispers and tips that they haven't read.
import ../../src/whispers { Unread }

pub fn unread_from(counts: [Unread], player_id: Str) -> Int {
  counts.first_where(it => it.player_id == player_id)?.count else 0
}

// It sits on its parent's corner, so that its coming moves no button under someone's finger.
pub view UnreadBadge(count: Int) {
  if count > 0 {
    <span class="unread">"{count}"<span class="sr-only">" unread"</span></span>
  }
}
