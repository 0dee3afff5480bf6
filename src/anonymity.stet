// Proves that what a student is shown doesn't depend on who wrote the other pieces, who judged
// theirs, or how the others did. Nothing calls these functions. Each runs a query, changes a
// secret, and runs it again.
part of state

pub fn turn_hides_writers(
  edit db: State,
  user: User,
  task_id: Text,
  other: Signature,
) -> ProofOnly<Bool> fails nothing {
  claim result

  if other.writer_id == user.id { return proof_only(true) }
  before = answer(() => judging.turn(user, db, task_id))
  other.forge(edit db)
  after = answer(() => judging.turn(user, db, task_id))
  proof_only(identical(before, after))
}

pub fn feedback_hides_writers(
  edit db: State,
  user: User,
  task_id: Text,
  other: Signature,
) -> ProofOnly<Bool> fails nothing {
  claim result

  if other.writer_id == user.id { return proof_only(true) }
  before = answer(() => writing.feedback(user, db, task_id))
  other.forge(edit db)
  after = answer(() => writing.feedback(user, db, task_id))
  proof_only(identical(before, after))
}

// The secret is who was dealt a pair. Any other choice of judges is a series of such changes.
pub fn feedback_hides_judges(
  edit db: State,
  user: User,
  task_id: Text,
  key: ComparisonKey,
  other_judge: Text,
) -> ProofOnly<Bool> fails nothing {
  claim result

  comparison = db.comparisons.get(key) else return proof_only(true)
  other_key: ComparisonKey = (key.0, other_judge, key.2, key.3)
  if db.comparisons.has(other_key) { return proof_only(true) }
  before = answer(() => writing.feedback(user, db, task_id))
  db.forge(key, none)
  db.forge(other_key, comparison)
  after = answer(() => writing.feedback(user, db, task_id))
  proof {
    if (before, after) is (:replied(a), :replied(b)) { one_order(a, b) }
  }

  proof_only(identical(before, after))
}

// The secret is any comparison that the student's piece wasn't in, or whether there was one.
pub fn feedback_hides_other_comparisons(
  edit db: State,
  user: User,
  task_id: Text,
  key: ComparisonKey,
  other: Comparison?,
) -> ProofOnly<Bool> fails nothing {
  claim result

  own_id = db.authorship.get((task_id, user.id))
  if key.0 == task_id and (own_id == key.2 or own_id == key.3) { return proof_only(true) }
  before = answer(() => writing.feedback(user, db, task_id))
  db.forge(key, other)
  after = answer(() => writing.feedback(user, db, task_id))
  proof {
    if (before, after) is (:replied(a), :replied(b)) { one_order(a, b) }
  }

  proof_only(identical(before, after))
}

// Says which piece someone wrote for a task, if any.
pub data Signature { task_id: Text, writer_id: Text, piece_id: Text? }

fn Signature.forge(self, edit db: State) {
  match @piece_id {
    some(id) => db.authorship.put((@task_id, @writer_id), id)
    none => db.authorship.remove((@task_id, @writer_id))
  }
}

// A refusal could give a writer away too, so it's compared like any reply.
type Answer<T, E> = replied(T) | refused(E)

fn answer<T, E>(query: fn() -> T fails E) -> Answer<T, E> {
  :replied(query() catch failure { return :refused(failure) })
}

// Replaces or removes a comparison.
fn State.forge(edit self, key: ComparisonKey, other: Comparison?) {
  claim identical(self, State { ..old self, comparisons: @comparisons })
  claim @comparisons.differs_only_at(old @comparisons, key)
  claim every task_id: Text, own_id: Text, outcome: Outcome {
    times_owed(@comparisons, @pieces, task_id, own_id, outcome)
      == times_owed(old @comparisons, @pieces, task_id, own_id, outcome)
        - Int(
          (old @comparisons).row(key) is some(was)
            and is_owed(outcome, @pieces, task_id, own_id, (key, was))
        )
        + Int(other is some(now) and is_owed(outcome, @pieces, task_id, own_id, (key, now)))
  }

  match other {
    some(comparison) => @comparisons.put(key, comparison)
    none => @comparisons.remove(key)
  }
}
