// All that a task's teacher can read or change in the private tables.
part of state

pub data SignedPiece { id: Text, writer_id: Text, piece: Piece }

pub fn State.signed_pieces(self, teacher: Teacher) -> List<SignedPiece> {
  @authorship.all().under(teacher.task_id).map(row => SignedPiece {
    id: row.value(),
    writer_id: row.key().1,
    piece: @piece(teacher.task_id, row.value()),
  })
}

pub fn State.piece_count(self, teacher: Teacher) -> Int { @pieces.count_under(teacher.task_id) }

pub fn State.has_dealt_pairs(self, teacher: Teacher) -> Bool {
  @comparisons.count_under(teacher.task_id) > 0
}

// A comparison that has been judged. The winner and the loser are pieces' ids.
pub data SignedVerdict { id: Text, judge_id: Text, winner: Text, loser: Text, reason: Text }

pub fn State.signed_verdicts(self, teacher: Teacher) -> List<SignedVerdict> {
  @comparisons.all().under(teacher.task_id).to_list().filter_map(((key, comparison)) => {
    verdict = try comparison.verdict
    (_, judge_id, first, second) = key
    (winner, loser) = if verdict.first_won { (first, second) } else { (second, first) }
    SignedVerdict { id: comparison.id, judge_id, winner, loser, reason: verdict.reason }
  })
}

// The students who are in the class now, by id, with how far each has got in the judging.
pub fn State.class_progress(self, teacher: Teacher) -> List<(Text, Progress)> {
  class_id = teacher.task.class_id
  ids = @enrollments.all().under(class_id).keys().map(key => key.1)
  ids
    .filter(id => @is_enrolled(class_id, id))
    .map(id => (id, @progress(teacher.task_id, teacher.task.brief, id)))
}
