// Parses a line into a command.
import ./game { Laps }
import ./names { Name }
import ./refusal { Refusal }
import ./rooms { Action }

const default_laps = 3

pub type Command =
  | help
  | recipes
  | quit
  | new(Name)
  | join(code: Text, name: Name)
  | resume(code: Text, key: Text)
  | look
  | act(Action)

// Each command's first word, with what `help` says of it.
pub table Verb | arguments: Str | purpose: Str {
  new          | "NAME"         | "open a game, and get a code for others to join it by"
  join         | "CODE NAME"    | "join a game that hasn't started"
  resume       | "CODE KEY"     | "come back to your seat"
  start        | "[LAPS]"       | "start the game, for 2 to 4 laps (3 by default)"
  look         | ""             | "show the twilight, and what you left in the dark"
  end          | ""             | "end your turn"
  recipes      | ""             | "show what the weather does to goods"
  help         | ""             | "show this list"
  quit         | ""             | "disconnect, and keep your seat"
}

// Capital letters and extra spaces are ignored.
pub fn parse(line: [u8]) -> Command {
  text = line.utf8_lossy().lower_ascii()
  words = text.words().list()
  verb = Verb.from_name(words.first() else "") else fail Refusal.unknown_command
  match (verb, words[1..]) {
    (:new, [name]) => :new(parse_name(name))
    (:join, [code, name]) => :join(code, parse_name(name))
    (:resume, [code, key]) => :resume(code, key)
    (:start, []) => :act(:start(default_laps))
    (:start, [laps]) => :act(:start(parse_laps(laps)))
    (:look, []) => :look
    (:end, []) => :act(:end_turn)
    (:recipes, []) => :recipes
    (:help, []) => :help
    (:quit, []) => :quit
    else => fail Refusal.bad_arguments
  }
}

fn parse_name(word: Str) -> Name { Name.of(word) else fail Refusal.bad_name }

fn parse_laps(word: Str) -> Laps {
  number = word.parse_digits(10) else fail Refusal.bad_laps
  Laps.of(number) else fail Refusal.bad_laps
}
