// The stored data, which is a room for each game.
import server/saved_state
import server/store
import ./names { Name }
import ./refusal { Refusal }
import ./rooms { Room }

const max_rooms = 10_000

pub type State { rooms: store.Table<Text, Room> = store.Table(max_rows: max_rooms) }

pub State is store.Tables

pub const database = saved_state.Database<State>.new()

pub State is saved_state.Stored {
  // A Room's fields are private, and its methods keep its rules.
  fn rules(_before: State, _after: State, edit _tx: saved_state.Tx) {}
}

// Returns the new room's code.
pub fn State.open_room(edit self, name: Name) -> Text {
  if @rooms.size() >= max_rooms { fail Refusal.server_full }
  var code = names.new_code()
  while @rooms.has(code) { code = names.new_code() }

  @rooms.insert(code, Room(name))
  code
}
