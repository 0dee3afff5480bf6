// A student's own piece, and what readers made of it.
import calls { Edit }
import unicode
import server/backend { Tx, User }
import ../share/words { word_count }
import ./blank_text
import ./state { Piece, State, counts_against, counts_for }

pub type Outcome = state.Outcome

// The text is empty until something has been handed in.
pub data OwnPiece { text: Text = "", is_withheld: Bool = false }

export query own_piece(user: User, db: State, task_id: Text) -> OwnPiece {
  claim succeeds == db.attends_task(user, task_id)
  claim if succeeds {
    result.text == (db.handed_in_by(task_id, user.id)?.text else "")
  }

  piece = db.own_piece(db.student(user, task_id)) else return OwnPiece {}
  OwnPiece { text: piece.text, is_withheld: piece.is_withheld }
}

export query feedback(user: User, db: State, task_id: Text) -> List<Outcome> {
  claim succeeds == db.attends_task(user, task_id)
  claim if succeeds { is_permutation(result, db.feedback_owed(task_id, user.id)) }

  // The writer is told of just the verdicts that the order counts, and of the same wins.
  claim if succeeds and db.piece_with_feedback(task_id, user.id) is some(id) {
    result.size == db.dealt_in(task_id).count(it => counts_for(id, it) or counts_against(id, it))
      and result.count(it => it.won) == db.wins_of(task_id, id)
  }

  db.own_outcomes(db.student(user, task_id))
}

// Hands in a piece, or a new version of it.
export mutation hand_in(
  user: User,
  edit db: State,
  edit tx: Tx,
  task_id: Text,
  change: Edit<Text>,
) -> Text {
  // What a student is told they've handed in is what their judges will read.
  claim if succeeds { db.handed_in_by(task_id, user.id)?.text == result }
  claim if succeeds {
    db.tasks.row(task_id) is some(task) and word_count(result) <= task.brief.word_limit
  }

  // A round takes only a new version of the student's own piece in the first task.
  claim if succeeds and db.first_task_of(task_id) is some(first_task_id) {
    (old db).handed_in_by(first_task_id, user.id) is some(first) and is_reworded(first.text, result)
  }

  claim db.spares_first_tasks(old db, task_id)

  student = db.student(user, task_id)
  if student.task.stage is not :writing {
    fail calls.invalid("Your teacher has closed the writing, so this wasn't handed in.")
  }

  typed = change.over(db.own_piece(student)?.text else "")
  if student.task.first_task_id is not none { check_redrafts(typed, db.own_first_draft(student)) }
  check_word_limit(typed, student.task.brief.word_limit)
  db.save_piece(edit tx, student, blank_text.checked_piece(typed))
  typed
}

spec fn is_reworded(first: Str, second: Str) -> Bool { unicode.trim(first) != unicode.trim(second) }

fn check_redrafts(typed: Str, first_draft: Piece?) {
  claim succeeds == (first_draft is some(first) and is_reworded(first.text, typed))

  first = first_draft else fail calls.forbidden("This round is for those who wrote a first draft.")
  if unicode.trim(typed) == unicode.trim(first.text) {
    fail calls.invalid("That's the same as your first draft. Change something, and hand it in.")
  }
}

fn check_word_limit(typed: Str, word_limit: Int) {
  words = word_count(typed)
  if words > word_limit {
    fail calls.invalid("That's {words} words, and the limit is {word_limit}.")
  }
}
