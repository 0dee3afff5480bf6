// Proves that what a student is shown doesn't depend on who wrote the other pieces. Nothing calls
// these functions. Each runs a query, changes which piece someone else wrote, and runs it again.
part of state

pub fn turn_hides_writers(
  edit db: State,
  user: User,
  task_id: Text,
  other: Signature,
) -> ProofOnly<Bool> fails nothing {
  claim result

  if other.writer_id == user.id { return proof_only(true) }
  before = answer(() => judging.turn(user, db, task_id))
  other.forge(edit db)
  after = answer(() => judging.turn(user, db, task_id))
  proof_only(identical(before, after))
}

pub fn feedback_hides_writers(
  edit db: State,
  user: User,
  task_id: Text,
  other: Signature,
) -> ProofOnly<Bool> fails nothing {
  claim result

  if other.writer_id == user.id { return proof_only(true) }
  before = answer(() => writing.feedback(user, db, task_id))
  other.forge(edit db)
  after = answer(() => writing.feedback(user, db, task_id))
  proof_only(identical(before, after))
}

// Says which piece someone wrote for a task, if any.
pub data Signature { task_id: Text, writer_id: Text, piece_id: Text? }

fn Signature.forge(self, edit db: State) {
  match @piece_id {
    some(id) => db.authorship.put((@task_id, @writer_id), id)
    none => db.authorship.remove((@task_id, @writer_id))
  }
}

// A refusal could give a writer away too, so it's compared like any reply.
type Answer<T, E> = replied(T) | refused(E)

fn answer<T, E>(query: fn() -> T fails E) -> Answer<T, E> {
  :replied(query() catch failure { return :refused(failure) })
}
