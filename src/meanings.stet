// What the saved rows mean, in the words that the claims use. None of this runs, and the code that
// it judges mustn't share it, or one slip would change both.
part of state

pub spec fn State.dealt_in(self, task_id: Str) -> [Dealt] {
  @comparisons.entries().filter(it => it.0.0 == task_id)
}

pub spec fn State.dealt_to_judge(self, task_id: Str, judge_id: Str) -> [Dealt] {
  @comparisons.entries().filter(it => it.0.0 == task_id and it.0.1 == judge_id)
}

// The pair that's waiting for this student's verdict. By rules.stet, there's no other.
pub spec fn State.awaiting(self, task_id: Str, judge_id: Str) -> Dealt? {
  @dealt_to_judge(task_id, judge_id).first_where(it => it.1.verdict is none)
}

pub spec fn State.stage_of(self, task_id: Str) -> Stage? { @tasks.row(task_id)?.stage }

// This is none unless the task is a round of second drafts.
pub spec fn State.first_task_of(self, task_id: Str) -> Text? { @tasks.row(task_id)?.first_task_id }

pub spec fn State.piece_by(self, task_id: Str, writer_id: Str) -> Text? {
  @authorship.row((task_id, writer_id))
}

pub spec fn State.writer_count(self, task_id: Str) -> Int { @authorship.count_in(:under(task_id)) }

pub spec fn State.text_of(self, task_id: Str, piece_id: Str) -> Text? {
  @pieces.row((task_id, piece_id))?.text
}

pub spec fn State.handed_in_by(self, task_id: Str, writer_id: Str) -> Piece? {
  @pieces.row((task_id, try @piece_by(task_id, writer_id)))
}

// ## Dealing

pub spec fn State.has_open_pair(self, task_id: Str, judge_id: Str) -> Bool {
  any key: ComparisonKey {
    key.0 == task_id
      and key.1 == judge_id
      and @comparisons.row(key) is some(row)
      and row.verdict is none
  }
}

// Whether `b` is the second draft of `a`, and neither is withheld.
spec fn are_drafts_in_play(
  pieces: Pieces,
  round_id: Str,
  first_task_id: Str,
  a: Text,
  b: Text,
) -> Bool {
  pieces.row((round_id, b))?.first_draft_id == a
    and pieces.row((round_id, b))?.is_withheld == false
    and pieces.row((first_task_id, a))?.is_withheld == false
}

pub spec fn State.may_be_dealt(self, task_id: Str, judge_id: Str, a: Text, b: Text) -> Bool {
  if @first_task_of(task_id) is some(first_task_id) {
    return are_drafts_in_play(@pieces, task_id, first_task_id, a, b)
      and @piece_by(first_task_id, judge_id) != a
      and @piece_by(task_id, judge_id) != b
      and @comparisons.row((task_id, judge_id, a, b)) is none
  }

  a < b
    and @pieces.row((task_id, a))?.is_withheld == false
    and @pieces.row((task_id, b))?.is_withheld == false
    and @piece_by(task_id, judge_id) != a
    and @piece_by(task_id, judge_id) != b
    and @comparisons.row((task_id, judge_id, a, b)) is none
}

spec fn State.has_pair_left(self, task_id: Str, judge_id: Str) -> Bool {
  any a: Text, b: Text { @may_be_dealt(task_id, judge_id, a, b) }
}

spec fn State.pairs_had(self, task_id: Str, judge_id: Str) -> Int {
  @comparisons.count_in(:under((task_id, judge_id)))
}

// Whether the student has a pair open, or is under the task's limit and could be dealt another.
pub spec fn State.has_more_to_judge(self, task_id: Str, judge_id: Str) -> Bool {
  @has_open_pair(task_id, judge_id)
    or (@tasks.row(task_id) is some(task)
      and @pairs_had(task_id, judge_id) < task.brief.pairs_each
      and @has_pair_left(task_id, judge_id))
}

spec fn State.showings(self, task_id: Str, piece_id: Str) -> Int {
  @comparisons.entries()
    .count(it => it.0.0 == task_id and (it.0.2 == piece_id or it.0.3 == piece_id))
}

// Whether the student holds a pair that has the piece, or it faced their own in a verdict.
spec fn State.has_met(self, task_id: Str, student_id: Str, piece_id: Str) -> Bool {
  own_id = @piece_by(task_id, student_id)
  any key: ComparisonKey {
    key.0 == task_id
      and (key.2 == piece_id or key.3 == piece_id)
      and @comparisons.row(key) is some(row)
      and (key.1 == student_id
        or (row.verdict is not none and (own_id == key.2 or own_id == key.3)))
  }
}

// Whether the student may be dealt this pair, and no other that they may be dealt should go first.
// One goes first if it has been seen less. In a round, where a second draft is seen once each time
// that its pair is dealt, so does one that's level and has a first draft that they haven't met.
spec fn State.is_fair_to_deal(
  self,
  task_id: Str,
  judge_id: Str,
  first: Text,
  second: Text,
) -> Bool {
  @may_be_dealt(task_id, judge_id, first, second) and every a: Text, b: Text {
    if @may_be_dealt(task_id, judge_id, a, b) {
      match @first_task_of(task_id) {
        none => @showings(task_id, first) + @showings(task_id, second)
          <= @showings(task_id, a) + @showings(task_id, b)
        some(first_task_id) => (
          @showings(task_id, second),
          @has_met(first_task_id, judge_id, first),
        ) <= (@showings(task_id, b), @has_met(first_task_id, judge_id, a))
      }
    }
  }
}

// Whether every pair that's new since `before` is this student's, and was fair to deal them.
pub spec fn State.adds_only_fair_pairs(self, before: State, task_id: Str, judge_id: Str) -> Bool {
  every key: ComparisonKey {
    @comparisons.row(key) is none
      or before.comparisons.row(key) is not none
      or (key.0 == task_id
        and key.1 == judge_id
        and before.is_fair_to_deal(task_id, judge_id, key.2, key.3))
  }
}

// ## Sides and wins

pub spec fn piece_on(side: Side, dealt: Dealt) -> Text {
  match (side, dealt.1.is_first_on_left) {
    (:left, true) | (:right, false) => dealt.0.2
    (:left, false) | (:right, true) => dealt.0.3
  }
}

pub spec fn piece_facing(side: Side, dealt: Dealt) -> Text {
  piece_on(if side is :left { :right } else { :left }, dealt)
}

// In a round, the pair's first piece is in the first task.
spec fn State.text_on(self, side: Side, dealt: Dealt) -> Text? {
  is_first = (side is :left) == dealt.1.is_first_on_left
  match @first_task_of(dealt.0.0) {
    some(first_task_id) if is_first => @text_of(first_task_id, piece_on(side, dealt))
    else => @text_of(dealt.0.0, piece_on(side, dealt))
  }
}

// Whether `shown` is the pair `dealt` with each piece on its own side, or there's neither.
pub spec fn State.shows(self, shown: ShownPair?, dealt: Dealt?) -> Bool {
  row = dealt else return shown is none
  shown is some(pair)
    and pair.id == row.1.id
    and @text_on(:left, row) == pair.left
    and @text_on(:right, row) == pair.right
}

pub spec fn is_won_by(piece_id: Str, dealt: Dealt) -> Bool {
  dealt.1.verdict is some(verdict)
    and piece_id == if verdict.first_won { dealt.0.2 } else { dealt.0.3 }
}

pub spec fn is_lost_by(piece_id: Str, dealt: Dealt) -> Bool {
  dealt.1.verdict is some(verdict)
    and piece_id == if verdict.first_won { dealt.0.3 } else { dealt.0.2 }
}

// A verdict that's struck out still has a winner and a loser, but counts for neither.
pub spec fn counts_for(piece_id: Str, dealt: Dealt) -> Bool {
  is_won_by(piece_id, dealt) and not dealt.1.is_struck
}

pub spec fn counts_against(piece_id: Str, dealt: Dealt) -> Bool {
  is_lost_by(piece_id, dealt) and not dealt.1.is_struck
}

pub spec fn State.wins_of(self, task_id: Str, piece_id: Str) -> Int {
  @comparisons.entries().count(it => it.0.0 == task_id and counts_for(piece_id, it))
}

pub spec fn State.losses_of(self, task_id: Str, piece_id: Str) -> Int {
  @comparisons.entries().count(it => it.0.0 == task_id and counts_against(piece_id, it))
}

// Whether the pair `dealt` now has a verdict for the piece on that side, with this reason.
pub spec fn State.has_verdict(self, dealt: Dealt, stronger: Side, reason: Str) -> Bool {
  @comparisons.row(dealt.0) is some(row)
    and is_won_by(piece_on(stronger, dealt), (dealt.0, row))
    and is_lost_by(piece_facing(stronger, dealt), (dealt.0, row))
    and row.verdict?.reason == reason
}

// Whether the winner has one more win than `before`, the loser has one more loss, and every other
// score in the task is as it was.
pub spec fn State.adds_one_win(
  self,
  before: State,
  task_id: Str,
  winner_id: Str,
  loser_id: Str,
) -> Bool {
  every id: Text {
    @wins_of(task_id, id) == before.wins_of(task_id, id) + Int(id == winner_id)
      and @losses_of(task_id, id) == before.losses_of(task_id, id) + Int(id == loser_id)
  }
}

// ## Feedback

// What the writer of a piece is owed about one pair. Who judged it has no part in that. A second
// draft has no rival.
spec fn outcome_owed(pieces: Pieces, own_id: Str, dealt: Dealt) -> Outcome? {
  verdict = dealt.1.verdict else return none
  if dealt.1.is_struck { return none }
  own_side: Side = if piece_on(:left, dealt) == own_id { :left } else { :right }
  if piece_on(own_side, dealt) != own_id { return none }
  rival = pieces.row((dealt.0.0, piece_facing(own_side, dealt)))
  has_rival = pieces.row((dealt.0.0, own_id))?.first_draft_id is none
  Outcome {
    rival: if has_rival and rival is some(piece) and not piece.is_withheld {
      piece.text
    } else {
      none
    },
    own_side,
    won: is_won_by(own_id, dealt),
    reason: if dealt.1.is_reason_hidden { none } else { verdict.reason },
  }
}

// The piece that this student can read feedback on.
pub spec fn State.piece_with_feedback(self, task_id: Str, writer_id: Str) -> Text? {
  if @stage_of(task_id) == :feedback { @piece_by(task_id, writer_id) } else { none }
}

pub spec fn State.feedback_owed(self, task_id: Str, writer_id: Str) -> [Outcome] {
  own_id = @piece_with_feedback(task_id, writer_id) else return []
  @dealt_in(task_id).filter_map(it => outcome_owed(@pieces, own_id, it))
}

// ## Moderation

// Whether nobody has this piece in an open pair of this task's.
pub spec fn State.is_off_screens(self, task_id: Str, piece_id: Str) -> Bool {
  every key: ComparisonKey {
    if key.0 == task_id
        and (key.2 == piece_id or key.3 == piece_id)
        and @comparisons.row(key) is some(row) {
      row.verdict is not none
    }
  }
}

// Whether this piece is now withheld or not, as asked, and every piece is otherwise as it was.
pub spec fn State.marks_piece(
  self,
  before: State,
  marked: (Text, Text),
  is_withheld: Bool,
) -> Bool {
  @pieces.differs_only_at(before.pieces, marked)
    and before.pieces.row(marked) is some(piece)
    and @pieces.row(marked) == Piece { ..piece, is_withheld }
}

// The same for a verdict's reason, and the comparisons.
pub spec fn State.marks_reason(
  self,
  before: State,
  task_id: Str,
  id: Str,
  is_hidden: Bool,
) -> Bool {
  any key: ComparisonKey {
    key.0 == task_id
      and @comparisons.differs_only_at(before.comparisons, key)
      and before.comparisons.row(key) is some(row)
      and row.id == id
      and @comparisons.row(key) == Comparison { ..row, is_reason_hidden: is_hidden }
  }
}

// Whether each verdict that this student has given in the task is now struck out or not, as asked,
// and everything is otherwise as it was.
pub spec fn State.marks_verdicts(
  self,
  before: State,
  task_id: Str,
  judge_id: Str,
  is_struck: Bool,
) -> Bool {
  identical(self, State { ..before, comparisons: @comparisons }) and every key: ComparisonKey {
    if key.0 == task_id
        and key.1 == judge_id
        and before.comparisons.row(key) is some(row)
        and row.verdict is not none {
      @comparisons.row(key) == Comparison { ..row, is_struck }
    } else {
      @comparisons.row(key) == before.comparisons.row(key)
    }
  }
}

// ## Rounds

// By rules.stet, a round is always in its first task's class.
pub spec fn State.is_round_of(self, round_id: Str, task_id: Str) -> Bool {
  @first_task_of(round_id) == task_id
    and @tasks.row(round_id)?.class_id == @tasks.row(task_id)?.class_id
}

// Whether every task but this one has the row, pieces, writers and pairs that it had `before`. That
// leaves out rounds, and so covers every first task.
pub spec fn State.spares_first_tasks(self, before: State, task_id: Str) -> Bool {
  every id: Text {
    id == task_id or before.first_task_of(id) is not none or @has_task_as_it_was(before, id)
  }
}

pub spec fn State.has_task_as_it_was(self, before: State, task_id: Str) -> Bool {
  @tasks.row(task_id) == before.tasks.row(task_id)
    and (every key: (Text, Text) {
      key.0 != task_id
        or (@pieces.row(key) == before.pieces.row(key)
          and @authorship.row(key) == before.authorship.row(key))
    })
    and every key: ComparisonKey {
      key.0 != task_id or @comparisons.row(key) == before.comparisons.row(key)
    }
}

// ## Handing over

// Whether the class now has this teacher, and everything is otherwise as it was.
pub spec fn State.changes_only_teacher(
  self,
  before: State,
  class_id: Str,
  teacher_id: Str,
) -> Bool {
  identical(self, State { ..before, classes: @classes })
    and @classes.differs_only_at(before.classes, class_id)
    and before.classes.row(class_id) is some(class)
    and @classes.row(class_id) == Class { ..class, teacher_id }
}
