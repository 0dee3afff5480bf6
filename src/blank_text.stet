// Refuses new text that has nothing to see, in the words that its type has for empty text. The
// saved types can't do that themselves, since they have to fit the blank text that's on the disk.
import calls
import json { Json }
import ../share/words { is_visible }
import ./briefs { Brief, Prompt, Question, Title }
import ./state { ClassName, PieceText, Reason, UserName }

// A form that edits a text also sends the saved one, which may be blank. So its export has to take
// the saved type, and then call this. A text that's left as it was `saved` is let through.
fn check<T: Json + Owned>(text: Str, saved: Str? = none, field: Str? = none) {
  if saved != text and not is_visible(text) { fail calls.invalid(refusal_of<T>(), field: field) }
}

// A `where` can't take its message from a constant, so this asks the type for it.
fn refusal_of<T: Json + Owned>() -> Text {
  _ = json.decode<T>(`""`) catch error { return "{error.reason}" }
  panic("no saved type fits an empty text")
}

pub fn check_class_name(name: ClassName, saved: ClassName? = none) {
  check<ClassName>(name, saved: saved, field: "name")
}

pub fn check_brief(brief: Brief, saved: Brief? = none) {
  check<Title>(brief.title, saved: saved?.title, field: "title")
  check<Prompt>(brief.prompt, saved: saved?.prompt, field: "prompt")
  check<Question>(brief.question, saved: saved?.question, field: "question")
}

// This also refuses a piece that has too many characters, which is told in the same words.
pub fn checked_piece(typed: Text) -> PieceText {
  check<PieceText>(typed)
  PieceText.of(typed) else fail calls.invalid(refusal_of<PieceText>())
}

// A person's name and a reason are always typed afresh, so their exports can take stricter types.
// Those stop a form before it's sent, and carry the proof into an invitation's transaction. Each
// has to repeat its saved type's message, and blank_text.tests expects the same words of both.
pub type NewUserName = UserName where is_visible(it), "Enter a name of up to 100 characters."
pub type NewReason = Reason where is_visible(it), "Give a reason, in up to 1,000 characters."
