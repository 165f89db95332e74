// How a game runs, as both the server and the page need to know it.

pub const max_players = 12

pub type Stage = lobby | rounds | guessing | finished | called_off
