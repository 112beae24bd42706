// One game, as it's saved.
import calls
import ../share/limits { max_players }
import ../share/stage { Stage }

// A person's is their account's id.
pub type PlayerId = Text

pub data Player { name: Text }

pub data Game {
  host_id: PlayerId,
  host_name: Text,
  created: Moment,
  players: Map<PlayerId, Player> = Map(),  // in the order they sat down
  stage: Stage = :lobby,
  stage_began: Moment,
} where players.size <= max_players

// The host needn't have a seat.
pub fn Game.has_member(self, id: Str) -> Bool { id == @host_id or @players.has(id) }

// Returns why nobody can sit down, or none if they can.
pub fn Game.why_closed(self) -> Text? {
  if @stage is not :lobby { return already_dealt }
  if @players.size >= max_players { return "The table is full." }
  none
}

pub fn Game.check_not_dealt(self) {
  if @stage is not :lobby { fail calls.invalid(already_dealt) }
}

const already_dealt = "The jars have already been dealt."

pub fn Game.begin_next_stage(edit self, now: Moment) {
  @stage = @stage.next()
  @stage_began = now
}
