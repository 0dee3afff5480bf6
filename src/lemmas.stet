// Steps on the way to the claims about the private tables. None of this runs.
part of state

// ## The teacher's verdicts

spec fn signing_keeps_score(rows: [Dealt], id: Text) -> Bool {
  signed = rows.filter_map(signed_verdict)
  signed.count(it => it.winner_id == id and not it.is_struck)
      == rows.count(it => counts_for(id, it))
    and signed.count(it => it.loser_id == id and not it.is_struck)
      == rows.count(it => counts_against(id, it))
}

proof fn signing_keeps_scores(rows: [Dealt], id: Text) {
  claim signing_keeps_score(rows, id)

  if rows.size > 0 { signing_keeps_scores(rows[..rows.size - 1], id) }
}

// ## Feedback

spec fn tell_the_score(outcomes: [Outcome], rows: [Dealt], own_id: Str) -> Bool {
  outcomes.size == rows.count(it => counts_for(own_id, it) or counts_against(own_id, it))
    and outcomes.count(it => it.won) == rows.count(it => counts_for(own_id, it))
}

proof fn outcomes_tell_the_score(pieces: Pieces, rows: [Dealt], own_id: Str) {
  claim tell_the_score(rows.filter_map(it => outcome_owed(pieces, own_id, it)), rows, own_id)

  if rows.size > 0 {
    outcomes_tell_the_score(pieces, rows[..rows.size - 1], own_id)
  }
}

spec fn is_owed(outcome: Outcome, pieces: Pieces, task_id: Str, own_id: Str, dealt: Dealt) -> Bool {
  dealt.0.0 == task_id and identical(outcome_owed(pieces, own_id, dealt), some(outcome))
}

spec fn times_owed(
  comparisons: store.Table<ComparisonKey, Comparison>,
  pieces: Pieces,
  task_id: Str,
  own_id: Str,
  outcome: Outcome,
) -> Int {
  comparisons.entries().count(it => is_owed(outcome, pieces, task_id, own_id, it))
}

proof fn counts_outcomes(pieces: Pieces, rows: [Dealt], task_id: Str, own_id: Str) {
  require every it in rows { it.0.0 == task_id }
  claim every outcome: Outcome {
    rows.filter_map(it => outcome_owed(pieces, own_id, it)).count_of(outcome)
      == rows.count(it => is_owed(outcome, pieces, task_id, own_id, it))
  }

  if rows.size > 0 {
    counts_outcomes(pieces, rows[..rows.size - 1], task_id, own_id)
  }
}

// Two replies that have the same outcomes have them in the same order too.
proof fn one_order(a: [Outcome], b: [Outcome]) {
  require every it: Outcome { a.count_of(it) == b.count_of(it) }
  require is_in_fixed_order(a), is_in_fixed_order(b)
  claim identical(a, b)
}
