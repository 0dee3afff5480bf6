import unicode

// The page counts as a student types, and the server counts again when they hand in.
pub fn word_count(text: Str) -> Int { unicode.words(text).size }

expect word_count(" One,  two\n\nthree-four. ") == 3
expect word_count("no\u{a0}break") == 2
expect word_count(" \n\u{3000}") == 0
