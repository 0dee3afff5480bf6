// All that a task's teacher can read or change in the private tables.
part of state

pub data SignedPiece { id: Text, writer_id: Text, piece: Piece }

pub fn State.signed_pieces(self, teacher: Teacher) -> List<SignedPiece> {
  @authorship.all().under(teacher.task_id).map(row => SignedPiece {
    id: row.value(),
    writer_id: row.key().1,
    piece: @piece(teacher.task_id, row.value()),
  })
}

pub fn State.piece_count(self, teacher: Teacher) -> Int { @pieces.count_under(teacher.task_id) }

pub fn State.has_dealt_pairs(self, teacher: Teacher) -> Bool {
  @comparisons.count_under(teacher.task_id) > 0
}
