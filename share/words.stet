import unicode

// The page counts as a student types, and the server counts again when they hand in.
pub fn word_count(text: Str) -> Int { unicode.words(text).size }

expect word_count(" One,  two\n\nthree-four. ") == 3
expect word_count("no\u{a0}break") == 2
expect word_count(" \n\u{3000}") == 0

// Whether a reader would see anything at all.
pub fn is_visible(text: Str) -> Bool {
  for character in text.chars {
    is_control = character is '\u{0}'..='\u{1f}' | '\u{7f}'..='\u{9f}'
    is_gap = character.is_space() or character == blank_braille_cell

    // Copied text has these in place of its pictures and around its notes. Unicode doesn't count
    // them as ignorable, but they draw nothing.
    is_stand_in = character is '\u{fff9}'..='\u{fffc}'
    if not (is_control or is_gap or is_stand_in or unicode.is_default_ignorable(character)) {
      return true
    }
  }

  false
}

const blank_braille_cell: Char = '\u{2800}'

expect is_visible(each(".", " \u{200b}é", "雪", "👍", "\u{fffd}"))

expect not is_visible(
  each("", " \n", "\u{200b}\u{2060}", "\u{ad}", "\u{3164}", "\u{2800}", "\u{0}", "\u{fff9}\u{fffc}")
)
