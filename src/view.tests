import ./protocol
import ./tickets

fn Room.obey(edit self, line: Str) {
  :act(action) = protocol.parse(line) else panic("that isn't an action")
  @act(0, action, Moment.epoch())
}

// Returns a game for one that has been played until that terrain is at the rear.
fn room_at(terrain: ring.Terrain) -> Room {
  var room = Room.new()
  room.join("ann", tickets.hash_key("key"), Moment.epoch())
  room.obey("start 4")
  while not look(room, 0)[1].contains(terrain.name) { room.obey("end") }
  room
}

test "neither the view nor the news shows what the weather has done until dusk comes back" {
  var room = room_at(:quarry)
  for line in ["gather clay", "gather stone"] { room.obey(line) }
  for _ in 0..5 {
    room.obey("end")
    shown = (look(room, 0) + room.news.since(0)).join("\n")
    expect shown.contains("you left 2 clay, 2 stone")
    expect not shown.contains("sand") and not shown.contains("adobe")
  }

  room.obey("end")
  expect look(room, 0).has("        ann has 2 sand, 2 adobe")
  expect room.news.since(room.news.count - 5) == [
    "  ann left 2 clay, 2 stone in the open.",
    "    freeze  2 stone -> 2 sand",
    "    bake    2 clay -> 2 adobe",
    "  ann finds 2 sand, 2 adobe.",
    "It's ann's turn.",
  ]
}
