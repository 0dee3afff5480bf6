// All that a student can read or change in the private tables. Nothing here looks up the
// authorship of anyone but that student.
part of state

// ## Writing

fn State.own_piece_id(self, student: Student) -> Text? {
  @authorship.get((student.task_id, student.id))
}

pub fn State.own_piece(self, student: Student) -> Piece? {
  @pieces.get((student.task_id, try @own_piece_id(student)))
}

pub fn State.save_piece(edit self, edit tx: saved_state.Tx, student: Student, text: PieceText) {
  if @own_piece_id(student) is some(id) {
    _ = @pieces.update((student.task_id, id), piece => { piece.text = text })
  } else {
    new_id = tx.new_id()
    @pieces.insert((student.task_id, new_id), Piece { text })
    @authorship.insert((student.task_id, student.id), new_id)
  }
}
