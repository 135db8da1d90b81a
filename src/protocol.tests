test "each action is read as the one that was typed" {
  for (line, action) in [
    ("remove Bo", Action.remove("bo")),
    ("start", :start(3)),
    ("start 2", :start(2)),
    ("START 4", :start(4)),
    ("end", :end_turn(none)),
    ("END 12", :end_turn(12)),
    ("skip", :skip),
    ("retire", :retire),
    ("gather clay", :order(:gather(:clay, none))),
    ("gather clay at marsh", :order(:gather(:clay, :marsh))),
    ("haul brick", :order(:haul(none, :brick, none))),
    ("haul 12 brick from lake", :order(:haul(12, :brick, :lake))),
    ("leave wine", :order(:leave(none, :wine))),
    (" leave  3 Wine ", :order(:leave(3, :wine))),
    ("build kiln at grove", :order(:build(:shelter(:kiln), :grove))),
    ("build inn meadow", :order(:build(:camp(:inn), :meadow))),
  ] {
    expect parse(line) == :act(action)
  }
}

test "an action with a word too many or too few is refused, and isn't guessed at" {
  expect parse(
    each("end now", "retire bo", "skip bo", "remove", "remove bo cy", "start 2 3", "build hut")
  ) fails :bad_arguments
  expect parse(each("end 0", "end -1", "end +2", "end 2.0", "end 2 2")) fails :bad_arguments
  expect parse(each("start 1", "start 5", "start two")) fails :bad_laps
  expect parse("build castle at lake") fails :no_such_building
}

test "a name is 1 to 12 letters or digits" {
  expect parse("new A") == :new("a")
  expect parse("join code Abcdefghij12") == :join("code", "abcdefghij12")
  expect parse(each("new abcdefghij123", "new a_b", "new é", "join code a\u{1b}b")) fails :bad_name
}
