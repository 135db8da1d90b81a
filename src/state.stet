// The stored data, which is a room for each game.
import server/saved_state
import server/store
import ./capacity { Capacity, max_rooms }
import ./names { Name }
import ./openings { Openings }
import ./refusal { Refusal }
import ./rooms { Action, Room, has_acted, has_joined }
import ./steady_clock { Reading, SteadyTime, first_reading }
import ./tickets { KeyHash, Ticket }

pub type State {
  rooms: store.Table<Text, Room> = store.Table(max_rows: max_rooms),
  // By address. These are in the store so that they're undone along with a change that fails.
  openings: store.Table<u64, Openings, store.Unsaved> = store.Table(),
}

pub State is store.Tables

pub const database = saved_state.Database<State>.new()

pub State is saved_state.Stored {
  fn rules(before: State, after: State, edit tx: saved_state.Tx) {
    // These are proved of every change that the program can save, so they don't have to run.
    // A room is only removed if it's stale, or if it had at most one player left.
    proved require every code: Text {
      if before.rooms.row(code) is some(was) and after.rooms.row(code) is none {
        was.is_stale(tx.now) or any player: Size { was.is_alone(player) }
      }
    }

    // A game starts with nothing, keeps its players and their keys, and only changes by one legal
    // move, by taking back this turn's last move, by going on to a later turn, or by the trade of
    // an open offer, which then closes.
    proved require every code: Text {
      if after.rooms.row(code) is some(room) {
        room.carries_on(before.rooms.row(code) else Room.new())
      }
    }
  }
}

pub fn State.room(self, code: Str) -> Room { @rooms.get(code) else fail Refusal.no_such_game }

pub fn State.news_count(self, code: Str) -> Size? { @rooms.read(code, room => room.news.count) }

// When the latest turn of any game began.
pub fn State.latest_reading(self) -> Reading {
  claim every code: Text {
    if @rooms.row(code) is some(room) { room.turn_began <= result }
  }

  var latest = first_reading
  for row in @rooms.all() { latest = max(latest, row.value().turn_began) }
  latest
}

// Returns the new room's code.
pub fn State.open_room(
  edit self,
  source: u64,
  name: Name,
  key_hash: KeyHash,
  now: Moment,
  limit: Capacity,
) -> Text {
  claim succeeds
    == (old @rooms.size() < limit.rooms
      and ((old @openings).row(source) is not none or old @openings.size() < limit.addresses)
      and (old self).opened_today(source, now).size < 50)

  // It never takes the server over either limit.
  claim if succeeds {
    @rooms.size() <= limit.rooms and @openings.size() <= max(old @openings.size(), limit.addresses)
  }

  claim if succeeds {
    @openings.differs_only_at(old @openings, source)
      and @openings.row(source)?.times == (old self).opened_today(source, now) + [now]
  }

  claim if succeeds {
    @rooms.differs_only_at(old @rooms, result) and (old @rooms).row(result) is none
  }

  claim if succeeds {
    @rooms.row(result) is some(room) and has_joined(Room.new(), room, name, key_hash, now)
  }

  var openings = @openings.get(source) else Openings {}
  openings.add(now)
  can_be_counted = @openings.has(source) or @openings.size() < limit.addresses
  if @rooms.size() >= limit.rooms or not can_be_counted { fail Refusal.server_full }
  @openings.put(source, openings)

  var code = names.new_code()
  while @rooms.has(code) { code = names.new_code() }

  var room = Room.new()
  room.join(name, key_hash, now)
  @rooms.insert(code, room)
  code
}

spec fn State.opened_today(self, source: u64, now: Moment) -> List<Moment> {
  (@openings.row(source) else Openings {}).in_last_day(now)
}

// Returns how much news there had been before the player came.
pub fn State.join_room(edit self, ticket: Ticket, name: Name, now: Moment) -> Size {
  claim succeeds == ((old @rooms).row(ticket.code) is some(was) and was.admits(name))
  claim @rooms.differs_only_at(old @rooms, ticket.code)
  claim if succeeds {
    (old @rooms).row(ticket.code) is some(was)
      and @rooms.row(ticket.code) is some(room)
      and has_joined(was, room, name, ticket.key_hash, now)
  }

  edit room = @rooms.get_to_edit(ticket.code) else fail Refusal.no_such_game
  earlier_news = room.news.count
  room.join(name, ticket.key_hash, now)
  earlier_news
}

pub fn State.act(edit self, ticket: Ticket, action: Action, now: Moment, steady: SteadyTime) {
  // It's accepted exactly when the key is that of a seat in that room, which may take the action.
  claim succeeds
    == ((old @rooms).row(ticket.code) is some(was)
      and was.player_with(ticket.key_hash) returns player
      and was.allows(player, action, steady))

  // The action is taken for that seat, and no other room changes.
  claim @rooms.differs_only_at(old @rooms, ticket.code)
  claim if succeeds {
    (old @rooms).row(ticket.code) is some(was)
      and is_outcome(
        was,
        @rooms.row(ticket.code),
        was.player_with(ticket.key_hash),
        action,
        now,
        steady,
      )
  }

  edit room = @rooms.get_to_edit(ticket.code) else fail Refusal.no_such_game
  room.act(room.player_with(ticket.key_hash), action, now, steady)
  if room.is_deserted() { @rooms.remove(ticket.code) }
}

// A room is removed when its last player retires, and otherwise is as the action leaves it.
spec fn is_outcome(
  before: Room,
  after: Room?,
  player: Size,
  action: Action,
  now: Moment,
  steady: SteadyTime,
) -> Bool {
  is_last_to_go = action is :retire and before.is_alone(player)
  room = after else return is_last_to_go
  not is_last_to_go and has_acted(before, room, player, action, now, steady)
}

fn State.expired_codes(self, now: Moment) -> List<Text> {
  claim every code: Text {
    result.has(code) == (@rooms.row(code)?.is_stale(now) == true)
  }

  var codes = List<Text>()
  for row in @rooms.all() {
    if row.value().has_expired(now) { codes.push(row.key()) }
  }

  codes
}

pub fn State.remove_expired_rooms(edit self, now: Moment) {
  claim every code: Text {
    was = (old @rooms).row(code)
    if was?.is_stale(now) == true {
      @rooms.row(code) is none
    } else {
      identical(@rooms.row(code), was)
    }
  }

  for code in @expired_codes(now) { @rooms.remove(code) }
}

fn State.lapsed_sources(self, now: Moment) -> List<u64> {
  var sources = List<u64>()
  for row in @openings.all() {
    if row.value().have_lapsed(now) { sources.push(row.key()) }
  }

  sources
}

pub fn State.remove_lapsed_openings(edit self, now: Moment) {
  for source in @lapsed_sources(now) { @openings.remove(source) }
}

test "each address has its own count, which is forgotten once all of it has lapsed" {
  (start, limit) = (Moment.epoch(), Capacity.given(64 << 20))
  var state = State {}
  for _ in 0..50 { _ = state.open_room(1, "ann", [0; 32], start, limit) }
  expect state.open_room(1, "ann", [0; 32], start + 1h, limit) fails :too_many_games
  _ = state.open_room(2, "bo", [0; 32], start + 1h, limit)

  state.remove_lapsed_openings(start + 24h)
  expect not state.openings.has(1) and state.openings.has(2)
}

test "a full server refuses a game, and one that can count no more addresses refuses a new one" {
  (now, limit) = (Moment.epoch(), Capacity { rooms: 3, addresses: 2 })
  var state = State {}
  for source in 1..=2 { _ = state.open_room(u64(source), "ann", [0; 32], now, limit) }
  expect state.open_room(3, "ann", [0; 32], now, limit) fails :server_full
  _ = state.open_room(1, "ann", [0; 32], now, limit)
  expect state.open_room(1, "ann", [0; 32], now, limit) fails :server_full
}
