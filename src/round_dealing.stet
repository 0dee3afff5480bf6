// Chooses pairs in a round of second drafts. There a pair's first piece is a writer's first draft,
// which stays in the first task, and its second is their second draft.
part of state

// The task that has the first piece of each of this task's pairs.
fn State.home_of_first(self, task_id: Str) -> Text { @first_task_id(task_id) else task_id }

// This takes just the table that it reads, so a proof can see that no writer affects it.
fn drafts_in_play(pieces: Pieces, round_id: Str, first_task_id: Str) -> List<Pair> {
  claim every a: Text, b: Text {
    result.has((a, b)) == are_drafts_in_play(pieces, round_id, first_task_id, a, b)
  }

  pieces_in_play(pieces, round_id).filter_map(second => {
    first = try try pieces.read((round_id, second), piece => piece.first_draft_id)
    if pieces.read((first_task_id, first), piece => piece.is_withheld) != false { return none }
    (first, second)
  })
}

// The pairs that this student may still be dealt.
fn State.drafts_left(self, round_id: Str, first_task_id: Str, judge_id: Str) -> List<Pair> {
  claim if @first_task_of(round_id) == first_task_id {
    every a: Text, b: Text {
      result.has((a, b)) == @may_be_dealt(round_id, judge_id, a, b)
    }
  }

  (own_first, judge) = (@authorship.get((first_task_id, judge_id)), @as_judge(round_id, judge_id))
  drafts_in_play(@pieces, round_id, first_task_id).filter(pair => {
    own_first != pair.0 and judge.own_piece != pair.1 and not judge.dealt.has(pair)
  })
}

// The first task's pairs that the student holds, and those in which their own piece was judged.
fn State.pairs_met(self, first_task_id: Str, student_id: Str) -> List<ComparisonKey> {
  claim every id: Text {
    result.any(key => key.2 == id or key.3 == id) == @has_met(first_task_id, student_id, id)
  }

  own_id = @authorship.get((first_task_id, student_id))
  @comparisons.all().under(first_task_id).keys().filter(key => {
    key.1 == student_id
      or ((own_id == key.2 or own_id == key.3)
        and @comparisons.read(key, row => row.verdict is not none) == true)
  })
}

// Takes a pair that has been dealt least, and then one whose first draft the student hasn't met.
fn State.draw_drafts(
  self,
  round_id: Str,
  first_task_id: Str,
  judge_id: Str,
  edit rng: random.Rng,
) -> Pair? {
  proved require @first_task_of(round_id) == first_task_id
  claim (result is not none) == @has_pair_left(round_id, judge_id)
  claim if result is some((first, second)) { @is_fair_to_deal(round_id, judge_id, first, second) }

  var left = @drafts_left(round_id, first_task_id, judge_id)
  rng.shuffle(edit left)
  (dealt, met) = (@pairs_dealt_in(round_id), @pairs_met(first_task_id, judge_id))
  left.min_by(((first, second)) => {
    (pairing.times_seen(dealt, second), met.any(key => key.2 == first or key.3 == first))
  })
}

// The lot says where the draft that sorts first goes. So even someone who could predict the lots
// would learn nothing from the sides.
fn puts_first_draft_left(first_text: Str, second_text: Str, lot: Bool) -> Bool {
  lot == (first_text < second_text)
}

pub proof fn sides_hide_the_newer_draft(a: Text, b: Text, lot: Bool) {
  // `a` goes on the same side whether it's the first draft or the second.
  claim if a != b {
    puts_first_draft_left(a, b, lot) != puts_first_draft_left(b, a, lot)
  }

  claim puts_first_draft_left(a, b, lot) != puts_first_draft_left(a, b, not lot)
}
