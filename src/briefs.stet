// What a teacher says in setting a task. A form shows the message that follows each `where`.

pub type Title = Text
  where not it.is_blank() and it.char_count() <= 100, "Enter a title of up to 100 characters."

pub type Prompt = Text
  where not it.is_blank() and it.char_count() <= 3_000,
    "Say what to write, in up to 3,000 characters."

pub type Question = Text
  where not it.is_blank() and it.char_count() <= 200, "Enter a question of up to 200 characters."

pub type WordLimit = Int where 1 <= it <= 2_000, "Choose from 1 to 2,000 words."
pub type PairLimit = Int where 1 <= it <= 50, "Choose from 1 to 50 pairs."

// `question` is what a judge is asked about each pair.
pub data Brief {
  title: Title,
  prompt: Prompt,
  question: Question = "Which is better?",
  word_limit: WordLimit = 150,
  pairs_each: PairLimit = 5,
}
