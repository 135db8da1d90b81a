// The pages that anyone can read, in a game or not.
import ./protocol { Verb }

pub const greeting = """
  LEAVE IT FOR NEXT DUSK
  Type `new NAME` to open a game, or `help` for all the commands.
  """

pub fn help() -> List<Text> {
  Verb.all.map(verb => "{verb.name} {verb.arguments}".pad_end(28) + verb.purpose)
}
