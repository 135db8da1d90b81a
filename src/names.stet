// What players and games are called.

const code_size = 8

// These leave out the characters that are easily mistaken for one another.
const code_characters = "abcdefghjkmnpqrstuvwxyz23456789"

// Other players see a name in their terminals, so it has no spaces or control characters.
pub type Name = Text where is_name(it)

fn is_name(text: Str) -> Bool {
  1 <= text.size <= 12 and text.bytes.all(c => c is 'a'..='z' | '0'..='9')
}

// A game's code is also the invitation to it, so it's random.
pub fn new_code() -> Text {
  var code = List<u8>()
  for _ in 0..code_size {
    code.push(code_characters[Random.below(code_characters.size)])
  }

  code.utf8_lossy()
}
