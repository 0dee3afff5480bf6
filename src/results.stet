// What the teacher sees of a task: the order, the verdicts and each student's progress.
import fields
import unicode
import server/backend { User }
import ./account { name_of }
import ./ranking { Score, has_greater_share }
import ./state {
  Dealt, Side, SignedPiece, SignedVerdict, State, is_lost_by, is_won_by, piece_facing, piece_on,
}

// `place` and `percent` are none for a piece that's unranked.
pub data Standing {
  key id: Text,
  writer: Text,
  writer_id: Text,
  text: Text,
  is_withheld: Bool,
  place: Int?,
  is_tied: Bool,
  percent: Int?,
  wins: Int,
  comparisons: Int,
}

pub type WhichDraft = first | second

// The winner and the loser are writers' names, and their ids are the pieces'. In a round they're
// one writer, and only there is there a `winning_draft`. The judge saw the winner on `winner_side`.
pub data ListedVerdict {
  key id: Text,
  judge: Text,
  judge_id: Text,
  winner: Text,
  winner_id: Text,
  winner_side: Side,
  loser: Text,
  loser_id: Text,
  winning_draft: WhichDraft?,
  reason: Text,
  is_hidden: Bool,
  is_struck: Bool,
}

pub data StudentProgress {
  key id: Text,
  name: Text,
  may_hand_in: Bool,
  has_handed_in: Bool,
  judged: Int,
  goal: Int,
}

pub Standing is fields.Fields
pub ListedVerdict is fields.Fields
pub StudentProgress is fields.Fields

// The best piece is first, and the unranked ones are last. Those that tie go by their writers'
// names. A round's pieces are its second drafts, which win or lose against their first drafts.
export query order(user: User, db: State, task_id: Text) -> List<Standing> {
  claim succeeds == db.teaches_task(user, task_id)
  claim if succeeds { lists_each_piece(db, task_id, result) }
  claim if succeeds { counts_each_verdict(db, task_id, result) }
  claim if succeeds { has_right_places(result) }
  claim if succeeds { is_best_first(result) }

  teacher = db.teacher(user, task_id)
  (pieces, tallied) = (db.signed_pieces(teacher), tally(db.signed_verdicts(teacher)))
  scores = pieces.map(signed => tallied.get(signed.id) else Score {})
  places = scores.map(score => ranking.place(score, scores))
  standings = List.filled_by(pieces.size, i => Standing {
    id: pieces[i].id,
    writer: name_of(db, pieces[i].writer_id),
    writer_id: pieces[i].writer_id,
    text: pieces[i].piece.text,
    is_withheld: pieces[i].piece.is_withheld,
    place: places[i],
    is_tied: places[i] is not none and places.count(other => other == places[i]) > 1,
    percent: scores[i].percent(),
    wins: scores[i].wins,
    comparisons: scores[i].comparisons(),
  })

  prove every i in 0..scores.size {
    scores.count(it => has_greater_share(it, scores[i]))
      == standings.count(it => did_better(it, standings[i]))
  } by {
    same_number_above(scores, standings, scores[i], standings[i])
  }

  prove has_right_places(standings)
  standings.sorted_by(it => (it.place else Int.max_value(), unicode.name_key(it.writer)))
}

// The present order of a round's first task. For any other task it's empty.
export query first_order(user: User, db: State, task_id: Text) -> List<Standing> {
  claim if succeeds { db.teaches_task(user, task_id) }
  claim if succeeds and db.first_task_of(task_id) is some(id) {
    db.teaches_task(user, id)
      and lists_each_piece(db, id, result)
      and counts_each_verdict(db, id, result)
      and has_right_places(result)
  }

  first_task_id = db.teacher(user, task_id).task.first_task_id else return []
  order(user, db, first_task_id)
}

// Returns the scores by piece.
fn tally(judged: [SignedVerdict]) -> Map<Text, Score> {
  claim every id: Text {
    (result.get(id)?.wins else 0) == judged.count(it => it.winner_id == id and not it.is_struck)
      and (result.get(id)?.losses else 0)
        == judged.count(it => it.loser_id == id and not it.is_struck)
  }

  var scores = Map<Text, Score>()
  for verdict in judged {
    if verdict.is_struck { continue }
    scores.get_or_insert(verdict.winner_id, Score {}).wins += 1
    scores.get_or_insert(verdict.loser_id, Score {}).losses += 1
  }

  scores
}

// The pair that was dealt last is first.
export query verdicts(user: User, db: State, task_id: Text) -> List<ListedVerdict> {
  claim succeeds == db.teaches_task(user, task_id)
  claim if succeeds { lists_each_verdict(db, task_id, result) }

  teacher = db.teacher(user, task_id)
  writers = writers_by_piece(db, db.signed_pieces(teacher))
  signed = newest_first(db.signed_verdicts(teacher))
  prove state.are_verdicts_of(signed, db.dealt_in(task_id))
  signed.map(verdict => ListedVerdict {
    id: verdict.id,
    judge: name_of(db, verdict.judge_id),
    judge_id: verdict.judge_id,
    winner: writers.get(verdict.winner_id) else panic("every piece has a writer"),
    winner_id: verdict.winner_id,
    winner_side: verdict.winner_side,
    loser: writers.get(verdict.loser_id) else panic("every piece has a writer"),
    loser_id: verdict.loser_id,
    winning_draft: teacher.task.first_task_id.map(_ => if verdict.first_won {
      WhichDraft.first
    } else {
      WhichDraft.second
    }),
    reason: verdict.reason,
    is_hidden: verdict.is_hidden,
    is_struck: verdict.is_struck,
  })
}

// In a round, this has each second draft's first draft too.
fn writers_by_piece(db: State, pieces: [SignedPiece]) -> Map<Text, Text> {
  var writers = Map<Text, Text>()
  for signed in pieces {
    name = name_of(db, signed.writer_id)
    writers[signed.id] = name
    if signed.piece.first_draft_id is some(id) { writers[id] = name }
  }

  writers
}

fn newest_first(take signed: List<SignedVerdict>) -> List<SignedVerdict> {
  claim every it in old signed { result.has(it) }
  claim every it in result { (old signed).has(it) }

  signed.sorted_by(it => it.id).reversed()
}

export query students(user: User, db: State, task_id: Text) -> List<StudentProgress> {
  claim succeeds == db.teaches_task(user, task_id)

  teacher = db.teacher(user, task_id)
  writer_ids = Set.of(db.signed_pieces(teacher).map(it => it.writer_id))
  db.class_progress(teacher).map(((id, progress)) => StudentProgress {
    id,
    name: name_of(db, id),
    may_hand_in: db.may_hand_in(teacher, id),
    has_handed_in: writer_ids.has(id),
    judged: progress.judged,
    goal: progress.goal,
  })
}

// ## What the queries claim

spec fn lists_each_piece(db: State, task_id: Str, standings: [Standing]) -> Bool {
  standings.size == db.writer_count(task_id) and every writer_id: Text {
    if db.piece_by(task_id, writer_id) is some(id) {
      any it in standings {
        it.id == id
          and it.writer_id == writer_id
          and it.writer == (db.names.row(writer_id) else "")
          and db.text_of(task_id, id) == it.text
      }
    }
  }
}

spec fn counts_each_verdict(db: State, task_id: Str, standings: [Standing]) -> Bool {
  every it in standings {
    it.wins == db.wins_of(task_id, it.id)
      and it.comparisons == it.wins + db.losses_of(task_id, it.id)
  }
}

spec fn did_better(a: Standing, b: Standing) -> Bool {
  a.wins * b.comparisons > b.wins * a.comparisons
}

spec fn has_right_places(standings: [Standing]) -> Bool {
  every it in standings {
    match it.place {
      none => it.comparisons == 0
      some(place) =>
        it.comparisons > 0 and place == 1 + standings.count(other => did_better(other, it))
    }
  }
}

spec fn is_best_first(standings: [Standing]) -> Bool {
  every i in 1..standings.size {
    if standings[i].place is some(place) {
      standings[i - 1].place is some(above) and above <= place
    }
  }
}

spec fn lists_each_verdict(db: State, task_id: Str, listed: [ListedVerdict]) -> Bool {
  rows = db.dealt_in(task_id)
  (every it in listed {
    any dealt in rows { reports(db, it, dealt) }
  })
    and every dealt in rows {
      dealt.1.verdict is none or any it in listed { reports(db, it, dealt) }
    }
}

spec fn reports(db: State, listed: ListedVerdict, dealt: Dealt) -> Bool {
  listed.id == dealt.1.id
    and listed.judge_id == dealt.0.1
    and listed.judge == (db.names.row(dealt.0.1) else "")
    and is_won_by(listed.winner_id, dealt)
    and is_lost_by(listed.loser_id, dealt)
    and piece_on(listed.winner_side, dealt) == listed.winner_id
    and piece_facing(listed.winner_side, dealt) == listed.loser_id
    and match listed.winning_draft {
      none => db.first_task_of(dealt.0.0) is none
      some(:first) => db.first_task_of(dealt.0.0) is not none and is_won_by(dealt.0.2, dealt)
      some(:second) => db.first_task_of(dealt.0.0) is not none and is_won_by(dealt.0.3, dealt)
    }
    and dealt.1.verdict?.reason == listed.reason
    and dealt.1.is_reason_hidden == listed.is_hidden
    and dealt.1.is_struck == listed.is_struck
}

spec fn has_score(standing: Standing, score: Score) -> Bool {
  standing.wins == score.wins and standing.comparisons == score.wins + score.losses
}

proof fn same_number_above(scores: [Score], standings: [Standing], score: Score, own: Standing) {
  require scores.size == standings.size and has_score(own, score)
  require every i in 0..scores.size { has_score(standings[i], scores[i]) }
  claim scores.count(it => has_greater_share(it, score))
    == standings.count(it => did_better(it, own))

  last = scores.size - 1
  if last >= 0 {
    same_number_above(scores[..last], standings[..last], score, own)
  }
}
