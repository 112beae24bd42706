// One game, as it's saved.

// A person's is their account's id.
pub type PlayerId = Text

pub data Player { name: Text }

pub data Game {
  host_id: PlayerId,
  host_name: Text,
  players: Map<PlayerId, Player> = Map(),  // in the order they sat down
}
