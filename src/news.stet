// What has happened in a room, as lines that all of its players are sent. Each connection keeps its
// own place in them, so a slow client holds nobody up.
import server/store

// This is more than one move can add, so only a client that has stopped reading misses any.
const max_lines = 100

pub type News {
  pub readonly count: Size = 0,  // How many lines there have ever been.
  latest: List<Text> = [],
}

pub News is store.Row

pub fn News.new() -> News { News {} }

pub fn News.add(edit self, line: Str) {
  if @latest.size == max_lines { _ = @latest.remove(0) }
  @latest.push(line)
  @count += 1
}

pub fn News.add_all(edit self, lines: [Text]) {
  for line in lines { @add(line) }
}

// Returns what's new to a reader who has seen that many lines.
pub fn News.since(self, seen: Size) -> List<Text> {
  unseen = @count - seen
  if unseen <= @latest.size { return copy @latest.last_items(unseen) }

  notice: List<Text> = ["(You fell behind, and missed some news.)"]
  notice + @latest
}

test "a reader gets the lines that are new to it, or is told that it missed some" {
  var news = News.new()
  for number in 1..=101 { news.add("{number}") }

  expect news.since(101).is_empty()
  expect news.since(99) == ["100", "101"]
  expect news.since(1).first() == "2"
  expect news.since(0)[..2] == ["(You fell behind, and missed some news.)", "2"]
}
