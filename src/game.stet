// One game, as it's saved.
import ../share/limits { max_players }

// A person's is their account's id.
pub type PlayerId = Text

pub data Player { name: Text }

pub data Game {
  host_id: PlayerId,
  host_name: Text,
  created: Moment,
  players: Map<PlayerId, Player> = Map(),  // in the order they sat down
} where players.size <= max_players

// The host needn't have a seat.
pub fn Game.has_member(self, id: Str) -> Bool { id == @host_id or @players.has(id) }

// Returns why nobody can sit down, or none if they can.
pub fn Game.why_closed(self) -> Text? {
  if @players.size >= max_players { return "The table is full." }
  none
}
