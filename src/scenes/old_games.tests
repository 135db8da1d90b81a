// Games that older builds saved. They show that such games still open, and since a new game's ring
// is shuffled, they also give a scene one that it knows.
import server/scenarios { start, write_file }
import ./client { Pass, send, with_server }
import ./parties { Party }

const old_files: [(Str, [u8])] = embed "../../test/old_games/"

pub data OldGame { folder: Str, code: Str, keys: [(Str, Str)] }

// The build from before `end ROUND` saved this, just after ann's `end` in round 1 of a game with
// bo.
pub const before_end_round = OldGame {
  folder: "before_end_round",
  code: "pt69nmb8",
  keys: [("bo", "6d5477fc32ed865c01f6ea952c829535")],
}

// The build from before trading saved this, in the last turn of round 9 of 21, which is bo's.
pub const before_trading = OldGame {
  folder: "before_trading",
  code: "kpac7mz5",
  keys: [
    ("ann", "f553fe8d42a54f5fa6802265048def09"),
    ("bo", "2b2826d3484bac4c7261bbf8679bbfd4"),
    ("cy", "dc1b3cabffbf52747e0d89888fb68c32"),
  ],
}

// The build from before `undo` saved this as ann and bo started a game, with the forest at the rear
// and the quarry at the front.
pub const before_undo = OldGame {
  folder: "before_undo",
  code: "6dd87cue",
  keys: [("ann", "8ca7de8d33de6467364186bb905fcaea"), ("bo", "3dd89cd9deff5a0fbef5336ae5b3751b")],
}

// The same build saved this, once ann had typed `gather wood` in that game.
pub const before_undo_with_a_move = OldGame { ..before_undo, folder: "before_undo_with_a_move" }

// The scene begins with the game on the disk, and the server not yet started.
pub fn OldGame.on_disk(self, scene: fn(Party)) {
  with_server(autostart: false, () => {
    for (path, contents) in old_files {
      if path.strip_prefix("{@folder}/") is some(name) { write_file("data/{name}", contents) }
    }

    scene(Party { passes: @keys.map(((name, key)) => Pass { name, code: @code, key }) })
  })
}

// The scene begins with the players in their seats.
pub fn OldGame.resumed(self, scene: fn(Party)) {
  @on_disk(party => {
    start([])
    party.take_seats()
    scene(party)
  })
}

// The scene begins as ann's turn does, with the meadow at the rear and the lake at the front. That
// round goes ann, bo, cy, and the next goes bo, cy, ann.
pub fn in_round_10(scene: fn(Party)) {
  before_trading.resumed(party => {
    party.play("bo", "end 9")
    expect send("ann", "look").ends_with(wagons_in_round_10)
    scene(party)
  })
}

pub const wagons_in_round_10 = """
  ann: 0 points, wagon 5/6 with 1 wood, 4 adobe
  bo: 0 points, wagon 6/6 with 2 clay, 4 straw
  cy: 0 points, wagon 2/6 with 2 stone

  """
