// What a teacher can keep from the class. No verdict is changed by either of these.
import server/backend { User }
import ./state { State }

export mutation hide_reason(
  user: User,
  edit db: State,
  task_id: Text,
  verdict_id: Text,
  is_hidden: Bool,
) {
  claim if succeeds { db.marks_reason(old db, task_id, verdict_id, is_hidden) }

  db.set_reason_hidden(db.teacher(user, task_id), verdict_id, is_hidden)
}

export mutation withhold_piece(
  user: User,
  edit db: State,
  task_id: Text,
  piece_id: Text,
  is_withheld: Bool,
) {
  claim if succeeds { db.marks_piece(old db, (task_id, piece_id), is_withheld) }

  db.set_withheld(db.teacher(user, task_id), piece_id, is_withheld)
}
