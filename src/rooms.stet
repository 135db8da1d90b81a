// A room is one game, with the players who sit at it and the news that they're sent.
import server/store
import ./names { Name }
import ./news { News }
import ./refusal { Refusal }
import ./tickets { KeyHash }

const max_players = 4

data Seat { name: Name, key_hash: KeyHash }

pub type Room { seats: List<Seat> = [], pub readonly news: News = News.new() }

pub Room is store.Row

pub fn Room.new() -> Room { Room {} }

// Returns the number of the player who has that key.
pub fn Room.player_with(self, key_hash: KeyHash) -> Size {
  @seats.find_where(seat => seat.key_hash == key_hash) else fail Refusal.no_such_seat
}

pub fn Room.names(self) -> List<Name> { @seats.map(seat => seat.name) }

pub fn Room.join(edit self, name: Name, key_hash: KeyHash) {
  if @seats.size == max_players { fail Refusal.game_full }
  if @seats.any(seat => seat.name == name) { fail Refusal.name_taken }

  @seats.push(Seat { name, key_hash })
  @news.add("{name} joins. Players: {@names().join(", ")}.")
}
