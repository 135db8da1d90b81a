// The stored data, which is a room for each game.
import server/saved_state
import server/store
import ./names { Name }
import ./refusal { Refusal }
import ./rooms { Action, Room }
import ./tickets { KeyHash, Ticket }

const max_rooms = 10_000

pub type State { rooms: store.Table<Text, Room> = store.Table(max_rows: max_rooms) }

pub State is store.Tables

pub const database = saved_state.Database<State>.new()

pub State is saved_state.Stored {
  // A Room's fields are private, and its methods keep its rules.
  fn rules(_before: State, _after: State, edit _tx: saved_state.Tx) {}
}

pub fn State.room(self, code: Str) -> Room { @rooms.get(code) else fail Refusal.no_such_game }

pub fn State.news_count(self, code: Str) -> Size? { @rooms.read(code, room => room.news.count) }

// Returns the new room's code.
pub fn State.open_room(edit self, name: Name, key_hash: KeyHash, now: Moment) -> Text {
  if @rooms.size() >= max_rooms { fail Refusal.server_full }
  var code = names.new_code()
  while @rooms.has(code) { code = names.new_code() }

  var room = Room.new()
  room.join(name, key_hash, now)
  @rooms.insert(code, room)
  code
}

// Returns how much news there had been before the player came.
pub fn State.join_room(edit self, ticket: Ticket, name: Name, now: Moment) -> Size {
  edit room = @rooms.get_to_edit(ticket.code) else fail Refusal.no_such_game
  earlier_news = room.news.count
  room.join(name, ticket.key_hash, now)
  earlier_news
}

pub fn State.act(edit self, ticket: Ticket, action: Action, now: Moment) {
  edit room = @rooms.get_to_edit(ticket.code) else fail Refusal.no_such_game
  room.act(room.player_with(ticket.key_hash), action, now)
  if room.is_deserted() { @rooms.remove(ticket.code) }
}

pub fn State.expired_codes(self, now: Moment) -> List<Text> {
  var codes = List<Text>()
  for row in @rooms.all() {
    if row.value().has_expired(now) { codes.push(row.key()) }
  }

  codes
}

pub fn State.remove_expired_rooms(edit self, now: Moment) {
  for code in @expired_codes(now) { @rooms.remove(code) }
}
