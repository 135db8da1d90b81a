// Parses a line into a command.
import ./buildings { Building }
import ./game { Count, Laps, Round }
import ./goods { Good, Pile }
import ./names { Name }
import ./offers { Reference }
import ./refusal { Refusal }
import ./ring { Terrain }
import ./rooms { Action }
import ./trades { Terms, max_side }

const default_laps = 3

pub type Command =
  | help
  | rules
  | recipes
  | buildings
  | quit
  | new(Name)
  | join(code: Text, name: Name)
  | resume(code: Text, key: Text)
  | look
  | act(Action)

pub fn Command.is_change(self) -> Bool { self is :new(_) | :join(_, _) | :act(_) }

// Each command's first word, with what `help` says of it.
pub table Verb | arguments: Str          | purpose: Str {
  new          | "NAME"                  | "open a game, and get a code for others to join it by"
  join         | "CODE NAME"             | "join a game that hasn't started"
  resume       | "CODE KEY"              | "come back to your seat"
  remove       | "NAME"                  | "free a seat before the start, if you're the first player"
  start        | "[LAPS]"                | "start the game, for 2 to 4 laps (3 by default)"
  look         | ""                      | "show the twilight, and what you left in the dark"
  gather       | "GOOD [at PLACE]"       | "send a worker to put 2 goods on your ground there"
  haul         | "[N] GOOD [from PLACE]" | "load goods from your ground into the wagon"
  leave        | "[N] GOOD"              | "unload goods from the wagon, at the rear"
  build        | "BUILDING at PLACE"     | "build from your ground there, and then your wagon"
  undo         | ""                      | "take back your last move this turn, if it was a gather, haul or leave"
  offer        | "NAME GOODS for GOODS"  | "offer a trade, as in `offer bo 2 adobe, 1 wood for 2 straw`"
  accept       | "OFFER"                 | "make the trade with that number, in your turn or its maker's"
  cancel       | "OFFER"                 | "close an offer that you made or got, by its number"
  end          | "[ROUND]"               | "end your turn, giving the round if you haven't moved"
  skip         | ""                      | "end the turn of a player who has taken over 5 minutes"
  retire       | ""                      | "give up your seat for good, though your camps still score"
  rules        | ""                      | "show how to play"
  recipes      | ""                      | "show what the weather does to goods"
  buildings    | ""                      | "show what shelters and camps cost"
  help         | ""                      | "show this list"
  quit         | ""                      | "disconnect, and keep your seat"
}

// Capital letters and extra spaces are ignored. After the word `offer`, a comma counts as a space.
pub fn parse(line: [u8]) -> Command {
  var text = line.utf8_lossy().lower_ascii()
  if text.words().first()?.cut(',').0 == "offer" { text = text.replace(",", " ") }
  words = text.words().list()
  verb = Verb.from_name(words.first() else "") else fail Refusal.unknown_command
  match (verb, words[1..]) {
    (:new, [name]) => :new(parse_name(name))
    (:join, [code, name]) => :join(code, parse_name(name))
    (:resume, [code, key]) => :resume(code, key)
    (:remove, [name]) => :act(:remove(parse_name(name)))
    (:start, []) => :act(:start(default_laps))
    (:start, [laps]) => :act(:start(parse_laps(laps)))
    (:look, []) => :look
    (:gather, [good, ..]) => :act(:order(:gather(parse_good(good), parse_place(words[2..]))))
    (:haul | :leave, [_, ..]) => parse_carrying(verb, words[1..])
    (:build, [name, ..]) => {
      building = Building.named(name) else fail Refusal.no_such_building
      :act(:order(:build(building, parse_place(words[2..]) else fail Refusal.bad_arguments)))
    }
    (:undo, []) => :act(:undo)
    (:offer, [name, ..]) => :act(:offer(parse_name(name), parse_terms(words[2..])))
    (:accept, [offer]) => :act(:accept(parse_reference(offer)))
    (:cancel, [offer]) => :act(:cancel(parse_reference(offer)))
    (:end, []) => :act(:end_turn(none))
    (:end, [round]) => :act(:end_turn(parse_round(round)))
    (:skip, []) => :act(:skip)
    (:retire, []) => :act(:retire)
    (:rules, []) => :rules
    (:recipes, []) => :recipes
    (:buildings, []) => :buildings
    (:help, []) => :help
    (:quit, []) => :quit
    else => fail Refusal.bad_arguments
  }
}

fn parse_carrying(verb: Verb, words: [Str]) -> Command {
  has_count = not words[0][0].is_letter()
  count: Count? = if has_count { parse_count(words[0]) } else { none }
  rest = if has_count { words[1..] } else { words }
  match (verb, rest) {
    (:haul, [good, ..]) => :act(:order(:haul(count, parse_good(good), parse_place(rest[1..]))))
    (:leave, [good]) => :act(:order(:leave(count, parse_good(good))))
    else => fail Refusal.bad_arguments
  }
}

fn parse_terms(words: [Str]) -> Terms {
  middle = words.find("for") else fail Refusal.bad_arguments
  (gives, gets) = (parse_side(words[..middle]), parse_side(words[middle + 1..]))
  if gives.total() + gets.total() == 0 { fail Refusal.empty_offer }
  if gives.shared_with(gets).total() > 0 { fail Refusal.repeated_good }
  Terms { gives, gets }
}

fn parse_side(words: [Str]) -> Pile {
  if words is ["nothing"] { return Pile.empty() }
  if words.is_empty() { fail Refusal.bad_arguments }

  var side = Pile.empty()
  for lot in words.chunks(2) {
    [amount, kind] = lot else fail Refusal.bad_arguments
    (count, good) = (parse_count(amount), parse_good(kind))
    if side.count(good) > 0 { fail Refusal.repeated_good }
    if count > max_side - side.total() { fail Refusal.side_too_large }
    side.add(count, good)
  }

  side
}

fn parse_place(words: [Str]) -> Terrain? {
  match words {
    [] => none
    [name] | ["at" | "from", name] => Terrain.from_name(name) else fail Refusal.no_such_place
    else => fail Refusal.bad_arguments
  }
}

fn parse_good(word: Str) -> Good { Good.from_name(word) else fail Refusal.no_such_good }

fn parse_count(word: Str) -> Count {
  number = word.parse_digits(10) else fail Refusal.bad_count
  Count.of(number) else fail Refusal.bad_count
}

// A number of any size is read, so that one that's too large is just the wrong round.
fn parse_round(word: Str) -> Round {
  number = word.bytes.parse_size_clamped() else fail Refusal.bad_arguments
  Round.of(number) else fail Refusal.bad_arguments
}

fn parse_reference(word: Str) -> Reference {
  digits = word.trim_start_chars("0")
  if digits.is_empty() or not digits.bytes.all(c => c.is_digit()) { fail Refusal.bad_offer_number }
  :number(digits.parse_digits(10) else return :too_large(digits))
}

fn parse_name(word: Str) -> Name { Name.of(word) else fail Refusal.bad_name }

fn parse_laps(word: Str) -> Laps {
  number = word.parse_digits(10) else fail Refusal.bad_laps
  Laps.of(number) else fail Refusal.bad_laps
}
