// What the saved rows mean, in the words that the claims use. None of this runs, and the code that
// it judges mustn't share it, or one slip would change both.
part of state

pub spec fn State.dealt_in(self, task_id: Str) -> [Dealt] {
  @comparisons.entries().filter(it => it.0.0 == task_id)
}

pub spec fn State.dealt_to_judge(self, task_id: Str, judge_id: Str) -> [Dealt] {
  @comparisons.entries().filter(it => it.0.0 == task_id and it.0.1 == judge_id)
}

// The pair that's waiting for this student's verdict. By rules.stet, there's no other.
pub spec fn State.awaiting(self, task_id: Str, judge_id: Str) -> Dealt? {
  @dealt_to_judge(task_id, judge_id).first_where(it => it.1.verdict is none)
}

pub spec fn State.stage_of(self, task_id: Str) -> Stage? { @tasks.row(task_id)?.stage }

pub spec fn State.piece_by(self, task_id: Str, writer_id: Str) -> Text? {
  @authorship.row((task_id, writer_id))
}

pub spec fn State.writer_count(self, task_id: Str) -> Int { @authorship.count_in(:under(task_id)) }

pub spec fn State.text_of(self, task_id: Str, piece_id: Str) -> Text? {
  @pieces.row((task_id, piece_id))?.text
}

// ## Sides and wins

pub spec fn piece_on(side: Side, dealt: Dealt) -> Text {
  match (side, dealt.1.is_first_on_left) {
    (:left, true) | (:right, false) => dealt.0.2
    (:left, false) | (:right, true) => dealt.0.3
  }
}

pub spec fn piece_facing(side: Side, dealt: Dealt) -> Text {
  piece_on(if side is :left { :right } else { :left }, dealt)
}

// Whether `shown` is the pair `dealt` with each piece on its own side, or there's neither.
pub spec fn State.shows(self, shown: ShownPair?, dealt: Dealt?) -> Bool {
  row = dealt else return shown is none
  shown is some(pair)
    and pair.id == row.1.id
    and @text_of(row.0.0, piece_on(:left, row)) == pair.left
    and @text_of(row.0.0, piece_on(:right, row)) == pair.right
}

pub spec fn is_won_by(piece_id: Str, dealt: Dealt) -> Bool {
  dealt.1.verdict is some(verdict)
    and piece_id == if verdict.first_won { dealt.0.2 } else { dealt.0.3 }
}

pub spec fn is_lost_by(piece_id: Str, dealt: Dealt) -> Bool {
  dealt.1.verdict is some(verdict)
    and piece_id == if verdict.first_won { dealt.0.3 } else { dealt.0.2 }
}

pub spec fn State.wins_of(self, task_id: Str, piece_id: Str) -> Int {
  @comparisons.entries().count(it => it.0.0 == task_id and is_won_by(piece_id, it))
}

pub spec fn State.losses_of(self, task_id: Str, piece_id: Str) -> Int {
  @comparisons.entries().count(it => it.0.0 == task_id and is_lost_by(piece_id, it))
}

// Whether the pair `dealt` now has a verdict for the piece on that side, with this reason.
pub spec fn State.has_verdict(self, dealt: Dealt, stronger: Side, reason: Str) -> Bool {
  @comparisons.row(dealt.0) is some(row)
    and is_won_by(piece_on(stronger, dealt), (dealt.0, row))
    and is_lost_by(piece_facing(stronger, dealt), (dealt.0, row))
    and row.verdict?.reason == reason
}

// Whether the winner has one more win than `before`, the loser has one more loss, and every other
// score in the task is as it was.
pub spec fn State.adds_one_win(self, before: State, task_id: Str, winner: Str, loser: Str) -> Bool {
  every id: Text {
    @wins_of(task_id, id) == before.wins_of(task_id, id) + Int(id == winner)
      and @losses_of(task_id, id) == before.losses_of(task_id, id) + Int(id == loser)
  }
}
