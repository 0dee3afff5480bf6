// These count the lots. Each of the pairs that NOTES.md prefers comes equally often, whenever its
// pieces were handed in.
import server/scenarios
import ./classroom { Room, give_every_verdict, hand_in, next_pair }
import ./main { play }
import ./results

// ## After any history

// Students are numbered in the order that they handed in, and each piece's id is its writer's
// number.
type Writers = Int where 3 <= it <= 6
type Number = Int where 0 <= it <= 6  // Student 6 never has a piece.

data Showing { judge: Number, a: Number, b: Number }

type Showings = List<Showing> where it.size <= 10

fn Showing.has(self, piece: Int) -> Bool { @a == piece or @b == piece }

fn add_task(edit db: State, task_id: Str, writers: Int, first_task_id: Text? = none) {
  brief = Brief { title: "Openings", prompt: "Begin." }
  db.tasks.insert(task_id, Task { class_id: "class", brief, set_at: Moment.epoch(), first_task_id })
  for writer in 0..writers {
    first_draft_id = first_task_id.map(_ => "{writer}")
    db.pieces.insert((task_id, "{writer}"), Piece { text: "Once.", first_draft_id })
    db.authorship.insert((task_id, "{writer}"), "{writer}")
  }
}

// Deals those that the rules allow, and returns them. In a round, a pair is `a`'s two drafts.
fn add_showings(edit db: State, task_id: Str, writers: Int, showings: [Showing]) -> List<Showing> {
  var dealt = List<Showing>()
  for Showing { judge, a: x, b: y } in showings {
    (a, b) = if task_id == "round" { (x, x) } else { (min(x, y), max(x, y)) }
    showing = Showing { judge, a, b }
    if b >= writers or showing.has(judge) or dealt.has(showing) { continue }
    if a == b and task_id != "round" { continue }
    comparison = Comparison { id: "pair", is_first_on_left: true }
    db.comparisons.insert((task_id, "{judge}", "{a}", "{b}"), comparison)
    dealt.push(showing)
  }

  dealt
}

// Of the `choices` that are new to the judge, expects those that rank least to share the draws, and
// no others. Each is due 400, and a fair lot misses that by 120 less than once in 100 million.
fn expect_fair_lot(
  db: State,
  task_id: Str,
  choices: [Showing],
  seed: u32,
  rank: fn(Showing) -> (Int, Int, Int),
) {
  least = choices.map(rank).min() else return
  best = choices.filter(it => rank(it) == least)
  var rng = random.new(seed), drawn = Map<Pair, Int>()
  for _ in 0..400 * best.size {
    drawn.get_or_insert(db.draw_pair(task_id, "{best[0].judge}", edit rng) else never, 0) += 1
  }

  expect drawn.size == best.size
  for it in best {
    expect 280 <= (drawn.get(("{it.a}", "{it.b}")) else 0) <= 520
  }
}

test "the pairs that are level in a task have equal chances" (
  writers: Writers,
  showings: Showings,
  judge: Number,
  seed: u32,
) {
  var db = State {}
  add_task(edit db, "task", writers)
  dealt = add_showings(edit db, "task", writers, showings)
  var choices = List<Showing>()
  for a in 0..writers {
    for b in a + 1..writers { choices.push(Showing { judge, a: Number(a), b: Number(b) }) }
  }

  choices.retain(it => not it.has(judge) and not dealt.has(it))
  had = dealt.filter(it => it.judge == judge)
  expect_fair_lot(
    db,
    "task",
    choices,
    seed,
    pair => (
      dealt.count(it => it.has(pair.a)) + dealt.count(it => it.has(pair.b)),
      had.count(it => it.has(pair.a)) + had.count(it => it.has(pair.b)),
      dealt.count(it => it.has(pair.a) and it.has(pair.b)),
    ),
  )
}

test "the pairs that are level in a round have equal chances" (
  writers: Writers,
  in_task: Showings,
  in_round: Showings,
  judge: Number,
  seed: u32,
) {
  var db = State {}
  add_task(edit db, "task", writers)
  add_task(edit db, "round", writers, first_task_id: "task")
  had = add_showings(edit db, "task", writers, in_task).filter(it => it.judge == judge)
  dealt = add_showings(edit db, "round", writers, in_round)
  var choices = List.filled_by(writers, a => Showing { judge, a: Number(a), b: Number(a) })
  choices.retain(it => not it.has(judge) and not dealt.has(it))
  expect_fair_lot(db, "round", choices, seed, pair => {
    (dealt.count(it => it.has(pair.a)), Int(had.any(it => it.has(pair.a))), 0)
  })
}

// ## Over hundreds of tasks on the server

test "of three pieces, each pair is dealt first about as often" with scenarios {
  set_time_limit(5m)
  play(() => {
    room = Room()
    (writers, di) = (["Ann", "Bo", "Cy"].map(name => room.enroll(name)), room.enroll("Di"))
    var dealt = List<Text>()
    for _ in 0..600 {
      id = room.set_task(pairs_each: 3)
      for i, text in ["A", "B", "C"] { hand_in(writers[i], id, text) }
      room.move_to(id, :judging)
      pair = next_pair(di, id) else never
      dealt.push([pair.left, pair.right].sorted().join(""))
    }

    for pair in ["AB", "AC", "BC"] { expect 150 <= dealt.count(it => it == pair) <= 250 }
  })
}

test "with too few verdicts to go round, each writer goes without about as often" with scenarios {
  set_time_limit(5m)
  play(() => {
    room = Room()
    (writers, di) = (List.filled_by(20, i => room.enroll("Writer{i}")), room.enroll("Di"))
    var unranked = List<Text>()
    for _ in 0..300 {
      id = room.set_task(pairs_each: 5)
      for writer in writers { hand_in(writer, id, "Once.") }
      room.move_to(id, :judging)
      give_every_verdict(di, id)
      left_out = room.teacher.send(Server.results.order(id)).filter(it => it.place is none)
      expect left_out.size == 10
      unranked.extend(left_out.map(it => it.writer))
    }

    for i in 0..20 { expect 110 <= unranked.count(it => it == "Writer{i}") <= 190 }
  })
}
