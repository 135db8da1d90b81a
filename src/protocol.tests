// For other modules' tests.
pub fn action_in(line: Str) -> Action {
  :act(action) = parse(line) else panic("that isn't an action")
  action
}

test "each action is read as the one that was typed" {
  for (line, action) in [
    ("remove Bo", Action.remove("bo")),
    ("start", :start(3)),
    ("start 2", :start(2)),
    ("START 4", :start(4)),
    ("end", :end_turn(none)),
    ("END 12", :end_turn(12)),
    ("Accept 1", :accept(:number(1))),
    ("cancel 12", :cancel(:number(12))),
    ("Undo", :undo),
    ("skip", :skip),
    ("retire", :retire),
    ("gather clay", :order(:gather(:clay, none))),
    ("gather clay at marsh", :order(:gather(:clay, :marsh))),
    ("haul brick", :order(:haul(none, :brick, none))),
    ("haul 12 brick from lake", :order(:haul(12, :brick, :lake))),
    ("leave wine", :order(:leave(none, :wine))),
    (" leave  3 Wine ", :order(:leave(3, :wine))),
    ("build kiln at grove", :order(:build(:shelter(:kiln), :grove))),
    ("build inn meadow", :order(:build(:camp(:inn), :meadow))),
  ] {
    expect parse(line) == :act(action)
  }
}

test "an action with a word too many or too few is refused, and isn't guessed at" {
  expect parse(
    each("end now", "retire bo", "skip bo", "remove", "remove bo cy", "start 2 3", "build hut")
  ) fails :bad_arguments
  expect parse(each("end 0", "end -1", "end +2", "end 2.0", "end 2 2")) fails :bad_arguments
  expect parse(each("undo 1", "undo gather", "undo undo")) fails :bad_arguments
  expect parse(each("accept", "accept 1 2", "cancel", "cancel 1 2")) fails :bad_arguments
  expect parse(each("cancel 0", "cancel 00", "cancel -1", "accept bo")) fails :bad_offer_number
  expect parse(each("start 1", "start 5", "start two")) fails :bad_laps
  expect parse("build castle at lake") fails :no_such_building
}

test "an order that can't be read is told why" {
  expect parse("gather gold") fails :no_such_good
  expect parse("gather wood at moon") fails :no_such_place
  expect parse(
    each("haul 0 wood", "leave -1 wood", "haul 99999999999999999999 wood")
  ) fails :bad_count
  expect parse(each("gather", "haul 2", "leave 2 wood forest")) fails :bad_arguments
}

test "an offer is read with or without commas, whatever the other player is called" {
  terms = Terms { gives: Pile.of([(1, :wood), (2, :adobe)]), gets: Pile.of([(6, :straw)]) }
  name: Name = each("bo", "for", "nothing", "2")
  gives = each("2 adobe, 1 wood", "1 Wood 2 adobe", "2 adobe,1 wood", "2 adobe , 1 wood,")
  expect parse("offer {name} {gives} FOR 6 straw") == :act(:offer(name, terms))
}

fn outcome(line: Str) -> (Command?, Refusal?) {
  (parse(line) catch refusal { return (none, refusal) }, none)
}

test "a comma anywhere after the word `offer` is read as a space would be" {
  line = each("offer bo 2 adobe 1 wood for nothing", " OFFER for nothing for 1 clay", "offer")
  word_end = (line.lower_ascii().find('r') else panic("no verb")) + 1
  for at in word_end..=line.size {
    for rest in [line[at..], line[at..].trim_start()] {
      expect outcome("{line[..at]},{rest}") == outcome("{line[..at]} {rest}")
    }
  }
}

test "a comma is no space before the word `offer`, or in another command" {
  expect parse(
    each(",offer bo nothing for 1 wood", "off,er bo", "offers, bo", "look,", "new,a")
  ) fails :unknown_command
  expect parse("join a,b offer") == :join("a,b", "offer")
  expect parse("haul 1, wood") fails :bad_count
}

test "an offer that's badly formed is told why" {
  for (terms, refusal) in [
    ("nothing for nothing", Refusal.empty_offer),
    ("1 wood for 1 wood", :repeated_good),
    ("1 adobe, 1 adobe for 1 clay", :repeated_good),
    ("1 wood for 4 straw, 3 clay", :side_too_large),
    ("7 wood for nothing", :side_too_large),
    ("1 clay, 9223372036854775807 wood for nothing", :side_too_large),
    ("0 wood for 1 clay", :bad_count),
    ("-1 wood for 1 clay", :bad_count),
    ("1 gold for 1 clay", :no_such_good),
    ("wood for clay", :bad_arguments),
    ("1 wood", :bad_arguments),
    ("1 wood for", :bad_arguments),
    (", for 1 wood", :bad_arguments),
    ("1 wood, nothing for 1 clay", :bad_arguments),
    ("1 wood for 1 clay for 1 seed", :bad_count),
    ("", :bad_arguments),
  ] {
    expect parse("offer bo {terms}") fails found and found == refusal
  }
}

test "a name is 1 to 12 letters or digits" {
  expect parse("new A") == :new("a")
  expect parse("join code Abcdefghij12") == :join("code", "abcdefghij12")
  expect parse(each("new abcdefghij123", "new a_b", "new é", "join code a\u{1b}b")) fails :bad_name
}
