// What two players have said to each other in private, as it's saved.
import ../share/chemistry { Color }
import ../share/message_text { MessageText }
import ../share/stage { Round }
import ./game { PlayerId }

// A game's code and two of its players, with the lower id first.
pub type ConversationKey = (Text, PlayerId, PlayerId)

pub fn key_for(code: Str, one: Str, other: Str) -> ConversationKey {
  if one < other { (code, one, other) } else { (code, other, one) }
}

// A conversation numbers its whispers and its tips together, from 1.
pub data Whisper { number: Int, from: PlayerId, text: MessageText }

// What `from` said of their own test in that round, which needn't be true.
pub data Tip { number: Int, from: PlayerId, round: Round, color: Color }

const max_whispers = 50

pub data Conversation {
  last_number: Int = 0,
  whispers: List<Whisper> = [],  // oldest first
  tips: List<Tip> = [],
  read_through: Map<PlayerId, Int> = Map(),  // the number of the last that each has read
  heard: Map<PlayerId, Moment> = Map(),      // when each last whispered or tipped
} where whispers.size <= max_whispers

pub fn Conversation.add_whisper(edit self, from: Str, take text: MessageText) {
  if @whispers.size == max_whispers { _ = @whispers.remove(0) }
  @last_number += 1
  @whispers.push(Whisper { number: @last_number, from, text })
}

pub fn Conversation.add_tip(edit self, from: Str, round: Round, color: Color) {
  @last_number += 1
  @tips.push(Tip { number: @last_number, from, round, color })
}

pub fn Conversation.unread_by(self, reader: Str) -> Int {
  mark = @read_through.get(reader) else 0
  @whispers.count(it => it.from != reader and it.number > mark)
    + @tips.count(it => it.from != reader and it.number > mark)
}
