// All that a task's teacher can read or change in the private tables.
part of state

pub data SignedPiece { id: Text, writer_id: Text, piece: Piece }

pub fn State.signed_pieces(self, teacher: Teacher) -> List<SignedPiece> {
  claim every signed in result {
    @piece_by(teacher.task_id, signed.writer_id) == signed.id
      and @text_of(teacher.task_id, signed.id) == signed.piece.text
  }

  claim every writer_id: Text {
    @piece_by(teacher.task_id, writer_id) is none or result.any(it => it.writer_id == writer_id)
  }

  claim result.size == @writer_count(teacher.task_id)

  @authorship.all()
    .under(teacher.task_id)
    .to_list()
    .map(((key, id)) => SignedPiece { id, writer_id: key.1, piece: @piece(teacher.task_id, id) })
}

pub fn State.piece_count(self, teacher: Teacher) -> Int { @pieces.count_under(teacher.task_id) }

// A round is only for those who have a piece in its first task.
pub fn State.may_hand_in(self, teacher: Teacher, student_id: Str) -> Bool {
  first_task_id = teacher.task.first_task_id else return true
  @authorship.has((first_task_id, student_id))
}

pub fn State.has_dealt_pairs(self, teacher: Teacher) -> Bool {
  @comparisons.count_under(teacher.task_id) > 0
}

// A comparison that has been judged, with the ids of the pieces that won and lost.
pub data SignedVerdict {
  id: Text,
  judge_id: Text,
  winner_id: Text,
  loser_id: Text,
  first_won: Bool,
  winner_side: Side,
  reason: Text,
  is_hidden: Bool,
  is_struck: Bool,
}

pub fn State.signed_verdicts(self, teacher: Teacher) -> List<SignedVerdict> {
  claim are_verdicts_of(result, @dealt_in(teacher.task_id))
  claim every id: Text {
    result.count(it => it.winner_id == id and not it.is_struck) == @wins_of(teacher.task_id, id)
  }

  claim every id: Text {
    result.count(it => it.loser_id == id and not it.is_struck) == @losses_of(teacher.task_id, id)
  }

  rows = dealt_for(@comparisons, teacher.task_id)
  prove every id: Text { signing_keeps_score(rows, id) } by { signing_keeps_scores(rows, id) }
  rows.filter_map(signed_verdict)
}

pub spec fn are_verdicts_of(verdicts: [SignedVerdict], rows: [Dealt]) -> Bool {
  (every it in verdicts {
    any dealt in rows { is_verdict_of(it, dealt) }
  })
    and every dealt in rows {
      dealt.1.verdict is none or any it in verdicts { is_verdict_of(it, dealt) }
    }
}

spec fn is_verdict_of(signed: SignedVerdict, dealt: Dealt) -> Bool {
  signed.id == dealt.1.id
    and signed.judge_id == dealt.0.1
    and is_won_by(signed.winner_id, dealt)
    and is_lost_by(signed.loser_id, dealt)
    and piece_on(signed.winner_side, dealt) == signed.winner_id
    and dealt.1.verdict?.first_won == signed.first_won
    and dealt.1.verdict?.reason == signed.reason
    and dealt.1.is_reason_hidden == signed.is_hidden
    and dealt.1.is_struck == signed.is_struck
}

fn signed_verdict(dealt: Dealt) -> SignedVerdict? {
  ((_, judge_id, first, second), comparison) = dealt
  verdict = try comparison.verdict
  (winner_id, loser_id) = if verdict.first_won { (first, second) } else { (second, first) }
  SignedVerdict {
    id: comparison.id,
    judge_id,
    winner_id,
    loser_id,
    first_won: verdict.first_won,
    winner_side: if verdict.first_won == comparison.is_first_on_left { :left } else { :right },
    reason: verdict.reason,
    is_hidden: comparison.is_reason_hidden,
    is_struck: comparison.is_struck,
  }
}

// The students who are in the class now, by id, with how far each has got in the judging.
pub fn State.class_progress(self, teacher: Teacher) -> List<(Text, Progress)> {
  class_id = teacher.task.class_id
  ids = @enrollments.all().under(class_id).keys().map(key => key.1)
  ids
    .filter(id => @is_enrolled(class_id, id))
    .map(id => (id, @progress(teacher.task_id, teacher.task.brief, id)))
}

pub fn State.set_reason_hidden(edit self, teacher: Teacher, verdict_id: Str, is_hidden: Bool) {
  rows = @comparisons.all().under(teacher.task_id).to_list()
  (key, comparison) = rows.first_where(it => it.1.id == verdict_id and it.1.verdict is not none)
    else fail calls.not_found("This task has no such verdict.")
  @comparisons.put(key, Comparison { ..comparison, is_reason_hidden: is_hidden })
}

pub fn State.set_struck(edit self, teacher: Teacher, judge_id: Str, is_struck: Bool) {
  if not @enrollments.has((teacher.task.class_id, judge_id)) {
    fail calls.not_found("That student hasn't joined this class.")
  }

  keys = @comparisons.all().under((teacher.task_id, judge_id)).keys()
  for done, key in keys {
    invariant every other: ComparisonKey {
      if keys[..done].has(other)
          and (old @comparisons).row(other) is some(row)
          and row.verdict is not none {
        @comparisons.row(other) == Comparison { ..row, is_struck }
      } else {
        @comparisons.row(other) == (old @comparisons).row(other)
      }
    }

    if @comparisons.get(key) is some(comparison) and comparison.verdict is not none {
      @comparisons.put(key, Comparison { ..comparison, is_struck })
    }
  }
}

// Withholding a piece also takes it off the screens of those who have yet to judge it, here or
// as a first draft in the task's round.
pub fn State.set_withheld(edit self, teacher: Teacher, piece_id: Str, is_withheld: Bool) {
  piece = @pieces.get((teacher.task_id, piece_id))
    else fail calls.not_found("This task has no such piece.")
  @pieces.put((teacher.task_id, piece_id), Piece { ..piece, is_withheld })
  if not is_withheld { return }

  @take_back_pairs(teacher.task_id, piece_id)
  if @round_of(teacher.task_id) is some(round_id) { @take_back_pairs(round_id, piece_id) }
}

fn State.take_back_pairs(edit self, task_id: Str, piece_id: Str) {
  claim @is_off_screens(task_id, piece_id)

  keys = @comparisons.all().under(task_id).keys()
  for done, key in keys {
    invariant every other: ComparisonKey {
      @comparisons.row(other) == (old @comparisons).row(other)
        or (other.0 == task_id and @comparisons.row(other) is none)
    }

    invariant every earlier in keys[..done] {
      if (earlier.2 == piece_id or earlier.3 == piece_id)
          and @comparisons.row(earlier) is some(row) {
        row.verdict is not none
      }
    }

    (_, _, first, second) = key
    if first != piece_id and second != piece_id { continue }
    if @comparisons.get(key)?.verdict is none { @comparisons.remove(key) }
  }
}
