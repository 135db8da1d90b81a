// A room is one game, with the players who sit at it.
import server/store
import ./names { Name }

data Seat { name: Name }

pub type Room { seats: List<Seat> }

pub Room is store.Row

pub fn Room.new(name: Name) -> Room { Room { seats: [Seat { name }] } }
