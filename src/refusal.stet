// Why a command was refused, in the words that the player sees.

pub table Refusal | message: Str {
  unknown_command | "that isn't a command. Type `help` for the list."
  bad_arguments   | "that isn't how the command goes. Type `help` to see its form."
  bad_name        | "a name is 1 to 12 letters or digits."
  server_full     | "the server has no room for another game."
}
