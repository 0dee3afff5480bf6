// What the teacher sees of a task: the order, the verdicts and each student's progress.
import fields
import unicode
import server/backend { User }
import ./account { name_of }
import ./ranking { Score }
import ./state { SignedVerdict, State }

// `place` and `percent` are none for a piece that's unranked.
pub data Standing {
  key id: Text,
  writer: Text,
  text: Text,
  is_withheld: Bool,
  place: Int?,
  is_tied: Bool,
  percent: Int?,
  wins: Int,
  comparisons: Int,
}

// The winner and the loser are writers' names, and their ids are the pieces'.
pub data ListedVerdict {
  key id: Text,
  judge: Text,
  winner: Text,
  winner_id: Text,
  loser: Text,
  loser_id: Text,
  reason: Text,
  is_hidden: Bool,
}

pub data StudentProgress { key id: Text, name: Text, has_handed_in: Bool, judged: Int, goal: Int }

pub Standing is fields.Fields
pub ListedVerdict is fields.Fields
pub StudentProgress is fields.Fields

// The best piece is first, and the unranked ones are last. Those that tie go by their writers'
// names.
export query order(user: User, db: State, task_id: Text) -> List<Standing> {
  claim succeeds == db.teaches_task(user, task_id)

  teacher = db.teacher(user, task_id)
  (pieces, tallied) = (db.signed_pieces(teacher), tally(db.signed_verdicts(teacher)))
  scores = pieces.map(signed => tallied.get(signed.id) else Score {})
  places = scores.map(score => ranking.place(score, scores))
  standings = List.filled_by(pieces.size, i => Standing {
    id: pieces[i].id,
    writer: name_of(db, pieces[i].writer_id),
    text: pieces[i].piece.text,
    is_withheld: pieces[i].piece.is_withheld,
    place: places[i],
    is_tied: places[i] is not none and places.count(other => other == places[i]) > 1,
    percent: scores[i].percent(),
    wins: scores[i].wins,
    comparisons: scores[i].comparisons(),
  })

  standings.sorted_by(it => (it.place else Int.max_value(), unicode.name_key(it.writer)))
}

// Returns the scores by piece.
fn tally(judged: [SignedVerdict]) -> Map<Text, Score> {
  var scores = Map<Text, Score>()
  for verdict in judged {
    scores.get_or_insert(verdict.winner, Score {}).wins += 1
    scores.get_or_insert(verdict.loser, Score {}).losses += 1
  }

  scores
}

// The pair that was dealt last is first.
export query verdicts(user: User, db: State, task_id: Text) -> List<ListedVerdict> {
  claim succeeds == db.teaches_task(user, task_id)

  teacher = db.teacher(user, task_id)
  writers = Map.of(db.signed_pieces(teacher), it => (it.id, name_of(db, it.writer_id)))
  db.signed_verdicts(teacher).sorted_by(it => it.id).reversed().map(verdict => ListedVerdict {
    id: verdict.id,
    judge: name_of(db, verdict.judge_id),
    winner: writers.get(verdict.winner) else panic("every piece has a writer"),
    winner_id: verdict.winner,
    loser: writers.get(verdict.loser) else panic("every piece has a writer"),
    loser_id: verdict.loser,
    reason: verdict.reason,
    is_hidden: verdict.is_hidden,
  })
}

export query students(user: User, db: State, task_id: Text) -> List<StudentProgress> {
  claim succeeds == db.teaches_task(user, task_id)

  teacher = db.teacher(user, task_id)
  writer_ids = Set.of(db.signed_pieces(teacher).map(it => it.writer_id))
  db.class_progress(teacher).map(((id, progress)) => StudentProgress {
    id,
    name: name_of(db, id),
    has_handed_in: writer_ids.has(id),
    judged: progress.judged,
    goal: progress.goal,
  })
}
