// How much `new` may add to a server, so that the games that it holds never run out of memory.
import runtime

pub const max_rooms = 10_000

// The largest room takes under 128 KB, and rooms get a fifth of the memory. Connections may take
// half of it, and a room is held twice while it's being saved, or while the store rewrites its log.
const memory_per_room = 5 * (128 << 10)

// The games that an address has opened today take about 1 KB at most, and outlast those games.
const memory_per_address = 64 << 10

pub data Capacity { rooms: Int, addresses: Int }

pub fn Capacity.of_this_server() -> Capacity {
  Capacity.given(runtime.read(:memory_limit) else Int.max_value())
}

pub fn Capacity.given(memory: Int) -> Capacity {
  claim result.rooms <= 10_000 and (result.rooms == 10_000) == (memory >= 6250 << 20)
  claim if memory >= 0 { result.rooms * (640 << 10) <= memory }

  Capacity {
    rooms: min(memory / memory_per_room, max_rooms),
    addresses: memory / memory_per_address,
  }
}

test "a server holds as much as README.md says" {
  for (megabytes, rooms, addresses) in [
    (64, 102, 1024),
    (256, 409, 4096),
    (1024, 1638, 16_384),
    (6249, 9998, 99_984),
    (6250, 10_000, 100_000),
    (65_536, 10_000, 1_048_576),
  ] {
    expect Capacity.given(megabytes << 20) == Capacity { rooms, addresses }
  }
}
