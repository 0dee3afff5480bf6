// The codes that students join a class with. One is copied off a board, so it has no characters
// that look alike, such as O and 0.
import server/backend { Tx }
import ./luck

const alphabet = "ABCDEFGHJKMNPQRSTUVWXYZ23456789"
const half_size = 4

// Returns a code such as K7QM-2X9D.
pub fn draw(edit tx: Tx) -> Text {
  var rng = luck.generator(edit tx), code = ""
  for _ in 0..2 * half_size { code.push_char(Char(alphabet[rng.below(alphabet.size)])) }

  tidy(code)
}

// Returns what someone typed as it would have been saved.
pub fn tidy(typed: Str) -> Text {
  var code = ""
  for character in typed.upper_ascii().chars {
    if character == '-' or character.is_space() { continue }
    if code.size == half_size { code.add("-") }
    code.push_char(character)
  }

  code
}

expect tidy(each("K7QM-2X9D", "k7qm2x9d", " k7 qm - 2x9d ")) == "K7QM-2X9D"
