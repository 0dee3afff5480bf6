// What a student can read or change in the private tables, besides being dealt a pair. Nothing here
// looks up the authorship of anyone but that student.
part of state

// ## Writing

fn State.own_piece_id(self, student: Student) -> Text? {
  @authorship.get((student.task_id, student.id))
}

pub fn State.own_piece(self, student: Student) -> Piece? {
  @pieces.get((student.task_id, try @own_piece_id(student)))
}

fn State.own_first_draft_id(self, student: Student) -> Text? {
  @authorship.get((try student.task.first_task_id, student.id))
}

// In a round, this is the student's piece in the first task.
pub fn State.own_first_draft(self, student: Student) -> Piece? {
  @pieces.get((try student.task.first_task_id, try @own_first_draft_id(student)))
}

pub fn State.save_piece(edit self, edit tx: saved_state.Tx, student: Student, text: PieceText) {
  if @own_piece_id(student) is some(id) {
    @pieces.put((student.task_id, id), Piece { ..@piece(student.task_id, id), text })
  } else {
    new_id = tx.new_id()
    @pieces.insert((student.task_id, new_id), Piece {
      text,
      first_draft_id: @own_first_draft_id(student),
    })

    @authorship.insert((student.task_id, student.id), new_id)
  }
}

// ## Judging

pub type Side = left | right

// All that a judge is told of a pair.
pub data ShownPair { id: Text, left: Text, right: Text }

fn State.piece(self, task_id: Str, id: Str) -> Piece {
  @pieces.get((task_id, id)) else panic("a piece is never removed")
}

pub fn State.own_progress(self, student: Student) -> Progress {
  @progress(student.task_id, student.task.brief, student.id)
}

// The pair that the student has been dealt, and hasn't judged yet.
pub fn State.open_pair(self, student: Student) -> ShownPair? {
  claim (result is not none) == @has_open_pair(student.task_id, student.id)
  claim @shows(result, @awaiting(student.task_id, student.id))

  ((task_id, _, first, second), comparison) =
    try @dealt_to(student.task_id, student.id).first_where(it => it.1.verdict is none)
  (a, b) = (@piece(@home_of_first(task_id), first).text, @piece(task_id, second).text)
  (left, right) = if comparison.is_first_on_left { (a, b) } else { (b, a) }
  ShownPair { id: comparison.id, left, right }
}

pub fn State.give_verdict(
  edit self,
  student: Student,
  pair_id: Str,
  stronger: Side,
  reason: Reason,
) {
  claim if (old self).awaiting(student.task_id, student.id) is some(dealt)
      and dealt.1.id == pair_id {
    succeeds
      and @has_verdict(dealt, stronger, reason)
      and @adds_one_win(
        old self,
        student.task_id,
        piece_on(stronger, dealt),
        piece_facing(stronger, dealt),
      )
  }

  claim identical(self, State { ..old self, comparisons: @comparisons })
  claim every key: ComparisonKey {
    (@comparisons.row(key) is none) == ((old @comparisons).row(key) is none)
  }

  claim every key: ComparisonKey {
    @comparisons.row(key)?.is_reason_hidden == (old @comparisons).row(key)?.is_reason_hidden
  }

  claim every id: Text {
    @showings(student.task_id, id) == (old self).showings(student.task_id, id)
  }

  rows = @dealt_to(student.task_id, student.id)
  (key, comparison) = rows.first_where(it => it.1.verdict is none and it.1.id == pair_id) else {
    if rows.any(it => it.1.id == pair_id) { fail calls.invalid("You've already judged that pair.") }
    fail calls.not_found("Your teacher has taken that pair back, or it wasn't dealt to you.")
  }

  prove if @awaiting(student.task_id, student.id) is some(dealt) and dealt.1.id == pair_id {
    identical(dealt, (key, comparison))
  }

  prove key.0 == student.task_id and identical(@comparisons.row(key), some(comparison))
  verdict = Verdict { first_won: (stronger is :left) == comparison.is_first_on_left, reason }
  @comparisons.put(key, Comparison { ..comparison, verdict })
}

// ## Feedback

// All that a writer is told of a comparison. The rival's text is none if the teacher has withheld
// it, and so is a reason that they've hidden. In a round there's no rival, and this says how the
// second draft did against the writer's own first.
pub data Outcome { rival: Text?, own_side: Side, won: Bool, reason: Text? }

// The verdicts that count for or against the student's piece, once the teacher has shared them.
pub fn State.own_outcomes(self, student: Student) -> List<Outcome> {
  claim if student.task.stage != :feedback { result.is_empty() }

  if student.task.stage is not :feedback { return [] }
  own_id = @own_piece_id(student) else return []
  outcomes_among(@comparisons, @pieces, student.task_id, own_id)
}

// This is given just the tables that it needs, which lets anonymity.stet prove that it tells
// nothing of the writers.
fn outcomes_among(
  comparisons: store.Table<ComparisonKey, Comparison>,
  pieces: Pieces,
  task_id: Str,
  own_id: Str,
) -> List<Outcome> {
  spec dealt = comparisons.entries().filter(it => it.0.0 == task_id)
  claim is_permutation(result, dealt.filter_map(it => outcome_owed(pieces, own_id, it)))
  claim tell_the_score(result, dealt, own_id)
  claim is_in_fixed_order(result)
  claim every it: Outcome {
    result.count_of(it) == times_owed(comparisons, pieces, task_id, own_id, it)
  }

  rows = dealt_for(comparisons, task_id)
  var outcomes = outcomes_in(rows, pieces, own_id)
  proof outcomes_tell_the_score(pieces, rows, own_id)
  proof counts_outcomes(pieces, rows, task_id, own_id)
  prove every outcome: Outcome {
    rows.count(it => is_owed(outcome, pieces, task_id, own_id, it))
      == times_owed(comparisons, pieces, task_id, own_id, outcome)
  }

  // The table is in the order of the judges, which mustn't show.
  outcomes.sort_by(it => it.sort_key())
  outcomes
}

fn outcomes_in(rows: [Dealt], pieces: Pieces, own_id: Str) -> List<Outcome> {
  claim identical(result, rows.filter_map(it => outcome_owed(pieces, own_id, it)))

  var outcomes = List<Outcome>()
  for done, (key, comparison) in rows {
    invariant identical(outcomes, rows[..done].filter_map(it => outcome_owed(pieces, own_id, it)))

    if outcome_of(key, comparison, pieces, own_id) is some(outcome) { outcomes.push(outcome) }
  }

  outcomes
}

// Only outcomes that are alike in every way have the same key.
fn Outcome.sort_key(self) -> (Bool, Text, Bool, Bool, Text, Bool) {
  (
    @rival is none,
    @rival else "",
    not @won,
    @reason is not none,
    @reason else "",
    @own_side is :right,
  )
}

spec fn is_in_fixed_order(outcomes: [Outcome]) -> Bool {
  outcomes.sorted((a, b) => a.sort_key() < b.sort_key())
}

fn outcome_of(key: ComparisonKey, comparison: Comparison, pieces: Pieces, own_id: Str) -> Outcome? {
  claim identical(result, outcome_owed(pieces, own_id, (key, comparison)))
  claim (result is not none)
    == (comparison.verdict is not none
      and not comparison.is_struck
      and (key.2 == own_id or key.3 == own_id))

  // What the teacher has kept from the class doesn't reach the writer.
  claim if comparison.is_reason_hidden { result?.reason is none }
  claim every id in [key.2, key.3] {
    if id != own_id and pieces.row((key.0, id))?.is_withheld == true { result?.rival is none }
  }

  // A second draft's feedback has nobody else's text.
  claim if pieces.row((key.0, own_id))?.first_draft_id is not none { result?.rival is none }

  (task_id, _, first, second) = key
  if comparison.is_struck or (own_id != first and own_id != second) { return none }
  verdict = try comparison.verdict
  rival_id = if own_id == first { second } else { first }
  left = if comparison.is_first_on_left { first } else { second }
  winner_id = if verdict.first_won { first } else { second }
  Outcome {
    rival: rival_text(pieces, task_id, own_id, rival_id),
    own_side: if own_id == left { :left } else { :right },
    won: own_id == winner_id,
    reason: if comparison.is_reason_hidden { none } else { verdict.reason },
  }
}

// A second draft has no rival, since it only meets its writer's own first draft.
fn rival_text(pieces: Pieces, task_id: Str, own_id: Str, rival_id: Str) -> Text? {
  is_second_draft = pieces.read((task_id, own_id), own => own.first_draft_id is not none) == true
  if is_second_draft { return none }
  rival = try pieces.get((task_id, rival_id))
  if rival.is_withheld { none } else { rival.text }
}
