// Dealing pairs to students. A pair is saved as it's dealt, so that a student can't reload to get
// another, and the next student's pair can allow for it.
part of state

// `goal` is how many pairs the student will have judged when they've finished.
pub data Progress { judged: Int, goal: Int }

fn pair_of(key: ComparisonKey) -> Pair { (key.2, key.3) }

fn State.pieces_in_play(self, task_id: Str) -> List<Text> {
  claim every id in result { @pieces.row((task_id, id))?.is_withheld == false }

  keys = @pieces.all().under(task_id).keys()
  keys.filter(key => @pieces.read(key, piece => piece.is_withheld) == false).map(key => key.1)
}

fn State.as_judge(self, task_id: Str, student_id: Str) -> pairing.Judge {
  pairing.Judge {
    own_piece: @authorship.get((task_id, student_id)),
    dealt: @comparisons.all().under((task_id, student_id)).keys().map(key => pair_of(key)),
  }
}

fn State.progress(self, task_id: Str, brief: Brief, student_id: Str) -> Progress {
  judge = @as_judge(task_id, student_id)
  (dealt, left) = (judge.dealt.size, pairing.count_left(@pieces_in_play(task_id), judge))
  Progress {
    judged: @comparisons.all()
      .under((task_id, student_id))
      .values()
      .count(it => it.verdict is not none),
    goal: Int(brief.pairs_each).clamp(dealt, dealt + left),
  }
}

// Deals the student a pair, unless they still have one to judge, or have had all of theirs.
pub fn State.deal(edit self, edit tx: saved_state.Tx, student: Student) {
  claim if (old self).has_open_pair(student.task_id, student.id) { identical(self, old self) }
  claim identical(self, old self)
    or @comparisons.count_under((student.task_id, student.id)) <= student.task.brief.pairs_each
  claim every id: Text {
    @wins_of(student.task_id, id) == (old self).wins_of(student.task_id, id)
      and @losses_of(student.task_id, id) == (old self).losses_of(student.task_id, id)
  }

  judge = @as_judge(student.task_id, student.id)
  if @open_pair(student) is not none or judge.dealt.size >= student.task.brief.pairs_each { return }

  var pieces = @pieces_in_play(student.task_id), rng = luck.generator(edit tx)
  rng.shuffle(edit pieces)
  dealt_to_class = @comparisons.all().under(student.task_id).keys().map(key => pair_of(key))
  (first, second) = pairing.choose(pieces, dealt_to_class, judge) else return

  // A pair's first piece is the one that was handed in first, which the sides mustn't give away.
  comparison = Comparison { id: tx.new_id(), is_first_on_left: rng.chance(0.5) }
  @comparisons.insert((student.task_id, student.id, first, second), comparison)
}
