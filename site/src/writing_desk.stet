// Where a student writes their piece, and hands it in.
import drafts
import editing { Draft }
import ../../share/words { word_count }
import ../../src/writing
import ../../src/writing_tasks { TaskDetails }

pub view WritingDesk(details: TaskDetails) {
  live piece = Server.writing.own_piece(details.id)

  if @piece is some(piece) {
    <PieceForm task_id={details.id} handed_in={piece.text} word_limit={details.brief.word_limit}/>
  }
}

view PieceForm(task_id: Text, handed_in: Text, word_limit: Int) {
  var draft = Draft.of(handed_in)
  live words = word_count(@draft.text())

  <form
    class="desk"
    edits={edit @draft}
    key={task_id}
    on.submit={await Server.writing.hand_in(task_id, form)}
  >
    <div>
      <textarea
        class="paper prose"
        aria-label="Your piece"
        placeholder="Begin here…"
        value={edit @draft}
        required
      ></textarea>
    </div>
    <drafts.Autosave name="piece"/>
    <div class="row">
      <span class="number" class.danger={@words > word_limit}>
        "{@words} of {word_limit} words"
      </span>
      if handed_in.is_empty() {
        <span class="status">"Not handed in yet"</span>
      } else if @draft.text() == handed_in {
        <span class="status success">"Handed in"</span>
      } else {
        <span class="status warning">"Changes not handed in"</span>
      }
      <button class="primary end">
        if handed_in.is_empty() { "Hand it in" } else { "Hand in this version" }
      </button>
    </div>
    <p class="muted">
      "Leave your name out, since classmates will read this anonymously. You can revise it until your teacher closes the writing."
    </p>
  </form>
}
