// What a teacher can keep from the class, or out of the order. Each of these sets a mark that can
// be taken off again, and none changes what a verdict says.
import server/backend { User }
import ./state { State }

export mutation hide_reason(
  user: User,
  edit db: State,
  task_id: Text,
  verdict_id: Text,
  is_hidden: Bool,
) {
  claim if succeeds { db.marks_reason(old db, task_id, verdict_id, is_hidden) }
  claim db.spares_first_tasks(old db, task_id)

  db.set_reason_hidden(db.teacher(user, task_id), verdict_id, is_hidden)
}

export mutation withhold_piece(
  user: User,
  edit db: State,
  task_id: Text,
  piece_id: Text,
  is_withheld: Bool,
) {
  claim if succeeds { db.marks_piece(old db, (task_id, piece_id), is_withheld) }

  // Nobody is left to judge a withheld first draft in the task's round.
  claim if succeeds and is_withheld {
    every id: Text {
      if db.is_round_of(id, task_id) { db.is_off_screens(id, piece_id) }
    }
  }

  claim db.spares_first_tasks(old db, task_id)

  db.set_withheld(db.teacher(user, task_id), piece_id, is_withheld)
}

// Strikes out or restores every verdict that the student has given so far in the task.
export mutation strike_verdicts(
  user: User,
  edit db: State,
  task_id: Text,
  judge_id: Text,
  is_struck: Bool,
) {
  claim succeeds
    == ((old db).teaches_task(user, task_id) and (old db).has_ever_joined(judge_id, task_id))
  claim if succeeds { db.marks_verdicts(old db, task_id, judge_id, is_struck) }
  claim db.spares_first_tasks(old db, task_id)

  db.set_struck(db.teacher(user, task_id), judge_id, is_struck)
}
