// The numbers that both the server and the page go by.

// With fewer than four, there would be only one pair, and nobody to beat.
pub const min_players = 4
pub const max_players = 12

// How long the table has after a last call.
pub const notice_seconds = 60
