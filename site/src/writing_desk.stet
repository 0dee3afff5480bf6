// Where a student writes their piece, and hands it in.
import drafts
import editing { Draft }
import icons { Icon }
import ../../share/words { word_count }
import ../../src/writing
import ../../src/writing_tasks { TaskDetails }
import ./feedback { Feedback }

pub view WritingDesk(details: TaskDetails) {
  live piece = Server.writing.own_piece(details.id)

  if @piece is some(piece) {
    <PieceForm task_id={details.id} handed_in={piece.text} word_limit={details.brief.word_limit}/>
  }
}

// A round's desk has the first draft and its feedback under the box.
pub view RedraftingDesk(details: TaskDetails, first_task_id: Text) {
  live first = Server.writing.own_piece(first_task_id)
  live second = Server.writing.own_piece(details.id)

  if @first is some(first) and @second is some(second) {
    if first.text.is_empty() {
      <div class="card callout">
        <Icon name={icons.hourglass}/>
        <h2>"This round is for those who wrote a first draft"</h2>
        <p>"You can still judge, once your teacher closes the writing."</p>
      </div>
    } else {
      <PieceForm
        task_id={details.id}
        handed_in={second.text}
        word_limit={details.brief.word_limit}
        first_draft={first.text}
      />
      <Feedback task_id={first_task_id} piece_label="Your first draft"/>
    }
  }
}

view PieceForm(task_id: Text, handed_in: Text, word_limit: Int, first_draft: Text? = none) {
  var draft = Draft.of(handed_in).preset((edit new) => {
    if handed_in.is_empty() and first_draft is some(text) { new.set(text) }
  })

  live words = word_count(@draft.text())

  <form
    class="desk"
    edits={edit @draft}
    key={task_id}
    on.submit={await Server.writing.hand_in(task_id, form)}
  >
    <div>
      <textarea
        class="paper prose"
        aria-label="Your piece"
        placeholder="Begin here…"
        value={edit @draft}
        required
      ></textarea>
    </div>
    <drafts.Autosave name="piece"/>
    <div class="row">
      <span class="number" class.danger={@words > word_limit}>
        "{@words} of {word_limit} words"
      </span>
      if handed_in.is_empty() {
        <span class="status">"Not handed in yet"</span>
      } else if @draft.text() == handed_in {
        <span class="status success">"Handed in"</span>
      } else {
        <span class="status warning">"Changes not handed in"</span>
      }
      <button class="primary end">
        if handed_in.is_empty() { "Hand it in" } else { "Hand in this version" }
      </button>
    </div>
    <p class="muted">
      "Leave your name out, since classmates will read this anonymously. You can revise it until your teacher closes the writing."
      if first_draft is not none {
        " Don't say that it's your second draft, since they won't be told which is newer."
      }
    </p>
  </form>
}
