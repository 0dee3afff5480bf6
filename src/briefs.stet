// What a teacher says in setting a task. A form shows the message that follows each `where`.
import calls
import ../share/words { is_visible }

pub type Title = Text
  where not it.is_blank() and it.char_count() <= 100, "Enter a title of up to 100 characters."

pub type Prompt = Text
  where not it.is_blank() and it.char_count() <= 3_000,
    "Say what to write, in up to 3,000 characters."

pub type Question = Text
  where not it.is_blank() and it.char_count() <= 200, "Enter a question of up to 200 characters."

pub type WordLimit = Int where 1 <= it <= 2_000, "Choose from 1 to 2,000 words."
pub type PairLimit = Int where 1 <= it <= 50, "Choose from 1 to 50 pairs."

// `question` is what a judge is asked about each pair.
pub data Brief {
  title: Title,
  prompt: Prompt,
  question: Question = "Which is better?",
  word_limit: WordLimit = 150,
  pairs_each: PairLimit = 5,
}

// A brief that's on the disk may have nothing to see, so the types can't say this. An edit may
// leave what's `saved` as it is.
pub fn Brief.check_is_visible(self, saved: Brief? = none) {
  if saved?.title != @title and not is_visible(@title) {
    fail calls.invalid("Enter a title of up to 100 characters.", field: "title")
  }

  if saved?.prompt != @prompt and not is_visible(@prompt) {
    fail calls.invalid("Say what to write, in up to 3,000 characters.", field: "prompt")
  }

  if saved?.question != @question and not is_visible(@question) {
    fail calls.invalid("Enter a question of up to 200 characters.", field: "question")
  }
}
