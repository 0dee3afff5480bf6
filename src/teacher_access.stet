// All that a task's teacher can read or change in the private tables.
part of state

pub data SignedPiece { id: Text, writer_id: Text, piece: Piece }

pub fn State.signed_pieces(self, teacher: Teacher) -> List<SignedPiece> {
  @authorship.all().under(teacher.task_id).map(row => SignedPiece {
    id: row.value(),
    writer_id: row.key().1,
    piece: @piece(teacher.task_id, row.value()),
  })
}

pub fn State.piece_count(self, teacher: Teacher) -> Int { @pieces.count_under(teacher.task_id) }

pub fn State.has_dealt_pairs(self, teacher: Teacher) -> Bool {
  @comparisons.count_under(teacher.task_id) > 0
}

// A comparison that has been judged. The winner and the loser are pieces' ids.
pub data SignedVerdict {
  id: Text,
  judge_id: Text,
  winner: Text,
  loser: Text,
  reason: Text,
  is_hidden: Bool,
}

pub fn State.signed_verdicts(self, teacher: Teacher) -> List<SignedVerdict> {
  @comparisons.all().under(teacher.task_id).to_list().filter_map(((key, comparison)) => {
    verdict = try comparison.verdict
    (_, judge_id, first, second) = key
    (winner, loser) = if verdict.first_won { (first, second) } else { (second, first) }
    SignedVerdict {
      id: comparison.id,
      judge_id,
      winner,
      loser,
      reason: verdict.reason,
      is_hidden: comparison.is_reason_hidden,
    }
  })
}

// The students who are in the class now, by id, with how far each has got in the judging.
pub fn State.class_progress(self, teacher: Teacher) -> List<(Text, Progress)> {
  class_id = teacher.task.class_id
  ids = @enrollments.all().under(class_id).keys().map(key => key.1)
  ids
    .filter(id => @is_enrolled(class_id, id))
    .map(id => (id, @progress(teacher.task_id, teacher.task.brief, id)))
}

pub fn State.set_reason_hidden(edit self, teacher: Teacher, verdict_id: Str, is_hidden: Bool) {
  rows = @comparisons.all().under(teacher.task_id).to_list()
  (key, comparison) = rows.first_where(it => it.1.id == verdict_id and it.1.verdict is not none)
    else fail calls.not_found("This task has no such verdict.")
  @comparisons.put(key, Comparison { ..comparison, is_reason_hidden: is_hidden })
}

// Withholding a piece also takes it off the screens of those who have yet to judge it.
pub fn State.set_withheld(edit self, teacher: Teacher, piece_id: Str, is_withheld: Bool) {
  piece = @pieces.get((teacher.task_id, piece_id))
    else fail calls.not_found("This task has no such piece.")
  @pieces.put((teacher.task_id, piece_id), Piece { ..piece, is_withheld })
  if not is_withheld { return }

  keys = @comparisons.all().under(teacher.task_id).keys()
  for done, key in keys {
    invariant every other: ComparisonKey {
      @comparisons.row(other) == (old @comparisons).row(other)
        or (other.0 == teacher.task_id and @comparisons.row(other) is none)
    }

    invariant every earlier in keys[..done] {
      if (earlier.2 == piece_id or earlier.3 == piece_id)
          and @comparisons.row(earlier) is some(row) {
        row.verdict is not none
      }
    }

    (_, _, first, second) = key
    if first != piece_id and second != piece_id { continue }
    if @comparisons.get(key)?.verdict is none { @comparisons.remove(key) }
  }
}
