// Dealing pairs to students. A pair is saved as it's dealt, so that a student can't reload to get
// another, and the next student's pair can allow for it.
part of state

// `goal` is how many pairs the student will have judged when they've finished.
pub data Progress { judged: Int, goal: Int }

// This takes just the table that it reads, so a proof can see that no writer affects it.
fn pieces_in_play(pieces: Pieces, task_id: Str) -> List<Text> {
  claim every id: Text {
    result.has(id) == (pieces.row((task_id, id))?.is_withheld == false)
  }

  claim result.all_distinct(it => it)

  keys = pieces.all().under(task_id).keys()
  in_play = keys.filter(key => pieces.read(key, piece => piece.is_withheld) == false)
  prove every key in in_play { key.0 == task_id and pieces.row(key)?.is_withheld == false }
  prove every id: Text {
    if pieces.row((task_id, id))?.is_withheld == false { in_play.has((task_id, id)) }
  }

  in_play.map(key => key.1)
}

fn State.as_judge(self, task_id: Str, student_id: Str) -> pairing.Judge {
  pairing.Judge {
    own_piece: @authorship.get((task_id, student_id)),
    dealt: pairs_dealt_to(@comparisons, task_id, student_id),
  }
}

fn State.progress(self, task_id: Str, brief: Brief, student_id: Str) -> Progress {
  claim result.judged == @dealt_to_judge(task_id, student_id).count(it => it.1.verdict is not none)
  claim if @tasks.row(task_id)?.brief == brief {
    (result.judged < result.goal) == @has_more_to_judge(task_id, student_id)
  }

  judge = @as_judge(task_id, student_id)
  dealt = judge.dealt.size
  left: Int = match @first_task_id(task_id) {
    none => pairing.count_left(pieces_in_play(@pieces, task_id), judge)
    some(first_task_id) => @drafts_left(task_id, first_task_id, student_id).size
  }

  prove left >= 0 and (left > 0) == @has_pair_left(task_id, student_id)
  rows = @dealt_to(task_id, student_id)
  judged = rows.count(it => it.1.verdict is not none)
  prove (judged < dealt) == rows.any(it => it.1.verdict is none)
  Progress { judged, goal: Int(brief.pairs_each).clamp(dealt, dealt + left) }
}

// Deals the student a pair, unless they still have one to judge, or have had all of theirs.
pub fn State.deal(edit self, edit tx: saved_state.Tx, student: Student) {
  spec task_id = student.task_id
  spec judge_id = student.id
  claim if (old self).has_open_pair(task_id, judge_id) { identical(self, old self) }
  claim identical(self, old self) or @pairs_had(task_id, judge_id) <= student.task.brief.pairs_each
  claim every key: ComparisonKey {
    (old @comparisons).row(key) is none
      or identical(@comparisons.row(key), (old @comparisons).row(key))
  }

  // It adds one pair at most, which nobody has judged or marked.
  claim every key: ComparisonKey {
    if (old @comparisons).row(key) is none and @comparisons.row(key) is some(row) {
      @comparisons.differs_only_at(old @comparisons, key)
        and row.verdict is none
        and not row.is_reason_hidden
        and not row.is_struck
    }
  }

  claim @adds_only_fair_pairs(old self, task_id, judge_id)
  claim if @tasks.row(task_id) == student.task {
    @has_open_pair(task_id, judge_id) == (old self).has_more_to_judge(task_id, judge_id)
  }

  claim every id: Text {
    @wins_of(task_id, id) == (old self).wins_of(task_id, id)
      and @losses_of(task_id, id) == (old self).losses_of(task_id, id)
  }

  had = @comparisons.count_under((student.task_id, student.id))
  if @open_pair(student) is not none or had >= student.task.brief.pairs_each { return }

  var rng = luck.generator(edit tx)
  (first, second) = @draw_pair(student.task_id, student.id, edit rng) else return
  is_first_on_left = @puts_first_left(student, first, second, rng.chance(0.5))
  comparison = Comparison { id: tx.new_id(), is_first_on_left }
  @comparisons.insert((student.task_id, student.id, first, second), comparison)
}

// The sides go by lot. Otherwise they'd show which piece was handed in first, or in a round, which
// draft is newer.
fn State.puts_first_left(self, student: Student, first: Str, second: Str, lot: Bool) -> Bool {
  first_task_id = student.task.first_task_id else return lot
  (older, newer) = (@piece(first_task_id, first), @piece(student.task_id, second))
  puts_first_draft_left(older.text, newer.text, lot)
}

fn State.draw_pair(self, task_id: Str, judge_id: Str, edit rng: random.Rng) -> Pair? {
  claim (result is not none) == @has_pair_left(task_id, judge_id)
  claim if result is some((first, second)) { @is_fair_to_deal(task_id, judge_id, first, second) }

  if @first_task_id(task_id) is some(first_task_id) {
    return @draw_drafts(task_id, first_task_id, judge_id, edit rng)
  }

  pieces = pieces_in_play(@pieces, task_id)
  (dealt, judge) = (@pairs_dealt_in(task_id), @as_judge(task_id, judge_id))
  prove every a: Text, b: Text {
    @may_be_dealt(task_id, judge_id, a, b)
      == (pieces.has(a) and pieces.has(b) and pairing.may_judge(judge, a, b))
  }

  pairing.choose(pieces, dealt, judge, edit rng)
}
