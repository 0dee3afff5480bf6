// These tests break each rule in rules.stet on purpose. The mutations never do, so nothing else
// would notice if a rule were weakened or removed.
import ./briefs { PairLimit }

// Tess has set her class a task. Ann, Bo and Cy have handed in, and Rex has been removed.
fn sample(stage: Stage = :writing) -> State {
  var db = State {}
  db.classes.insert("class", class_of("tess"))
  for id in ["ann", "bo", "cy"] { db.enrollments.insert(("class", id), Enrollment {}) }
  db.enrollments.insert(("class", "rex"), Enrollment { is_removed: true })
  db.tasks.insert("task", task_in("class", stage))
  for id in ["ann", "bo", "cy"] { hand_in(edit db, id) }
  db
}

// A piece's id is its writer's first letter.
fn hand_in(edit db: State, writer_id: Str, text: PieceText = "Once.") {
  db.pieces.put(("task", writer_id[..1]), Piece { text })
  db.authorship.put(("task", writer_id), writer_id[..1])
}

fn task_in(class_id: Str, stage: Stage = :writing) -> Task {
  Task {
    class_id,
    brief: Brief { title: "Openings", prompt: "Begin." },
    set_at: Moment.epoch(),
    stage,
  }
}

fn class_of(teacher_id: Str, code: Str = "CODE") -> Class {
  Class { name: "Fiction", teacher_id, code }
}

// Returns the name of the first rule that `user_id` breaks by this edit. Tess and Ulla are
// teachers.
fn broken_by(user_id: Str, before: State, make_edit: fn(edit State)) -> Text? {
  role: Role = if user_id is "tess" | "ulla" { :teacher } else { :student }
  var after = copy before, tx = saved_state.fake_tx(user_id, Moment.epoch(), role.rank())
  make_edit(edit after)
  saved_state.run_rules(before, after, edit tx)
  tx.broken_rule.map(rule => "{rule.text()}")
}

test "only staff can set someone else's name" {
  rule = "only staff can set someone else's name"
  expect broken_by(each("ann", "tess"), sample(), db => db.names.put("ann", "Ann")) is none
  expect broken_by("bo", sample(), db => db.names.put("ann", "Ann")) == rule
}

test "only its teacher starts or changes a class" {
  rule = "only its teacher starts or changes a class"
  expect broken_by("ulla", sample(), db => db.classes.put("new", class_of("ulla", "NEW"))) is none
  expect broken_by("ann", sample(), db => db.classes.put("new", class_of("ann", "NEW"))) == rule
  expect broken_by("ulla", sample(), db => db.classes.put("new", class_of("tess", "NEW"))) == rule
  expect broken_by("ulla", sample(), db => db.classes.put("class", class_of("ulla"))) == rule
  expect broken_by("ulla", sample(), db => db.classes.remove("class")) == rule
}

fn hand_to(edit db: State, teacher_id: Str) { db.classes.put("class", class_of(teacher_id)) }

test "only its teacher hands a class over, and that leaves its code alone" {
  rule = "only its teacher starts or changes a class"
  expect broken_by("tess", sample(), db => hand_to(edit db, "ulla")) is none
  expect broken_by(each("ann", "ulla"), sample(), db => hand_to(edit db, "vic")) == rule
  expect broken_by("tess", sample(), db => db.classes.put("class", class_of("ulla", "NEW"))) == rule
  expect broken_by("tess", sample(), db => db.classes.remove("class")) == rule
}

test "a class isn't handed to anyone on its roster" {
  student_id = each("ann", "rex")
  expect broken_by("tess", sample(), db => hand_to(edit db, student_id))
    == "a class isn't handed to anyone on its roster"
}

fn enroll(edit db: State, student_id: Str, is_removed: Bool = false) {
  db.enrollments.put(("class", student_id), Enrollment { is_removed })
}

test "students join by themselves, and only their teacher removes or readmits them" {
  rule = "students join by themselves, and only their teacher removes or readmits them"
  expect broken_by("di", sample(), db => enroll(edit db, "di")) is none
  expect broken_by("tess", sample(), db => enroll(edit db, "rex")) is none
  expect broken_by("ann", sample(), db => enroll(edit db, "di")) == rule
  expect broken_by("tess", sample(), db => enroll(edit db, "tess")) == rule
  expect broken_by("rex", sample(), db => enroll(edit db, "rex")) == rule
  expect broken_by(each("bo", "ulla"), sample(), db => enroll(edit db, "ann", is_removed: true))
    == rule
}

test "only a class's teacher sets or changes its tasks" {
  rule = "only a class's teacher sets or changes its tasks"
  (id, outsider) = (each("task", "new"), each("ann", "ulla"))
  expect broken_by("tess", sample(), db => db.tasks.put(id, task_in("class", :judging))) is none
  expect broken_by(outsider, sample(), db => db.tasks.put(id, task_in("class", :judging))) == rule
  expect broken_by(outsider, sample(), db => db.tasks.remove("task")) == rule
  expect broken_by("tess", sample(), db => db.tasks.put(id, task_in("another class"))) == rule
}

test "a piece is never removed, and nor is its task" {
  rule = "a piece is never removed, and nor is its task"
  expect broken_by(each("ann", "tess"), sample(), db => db.pieces.remove(("task", "a"))) == rule
  expect broken_by("tess", sample(), db => db.tasks.remove("task")) == rule
}

test "a student signs only the new piece that they hand in" {
  rule = "a student signs only the new piece that they hand in"
  var before = sample()
  enroll(edit before, "di")
  expect broken_by("di", before, db => hand_in(edit db, "di")) is none
  expect broken_by("ann", before, db => hand_in(edit db, "di")) == rule
  piece_id = each("a", "no such piece")
  expect broken_by("di", before, db => db.authorship.put(("task", "di"), piece_id)) == rule
  expect broken_by("ann", before, db => db.authorship.remove(("task", "ann"))) == rule
  expect rule == broken_by("ann", before, db => {
    db.pieces.put(("task", "second"), Piece { text: "Twice." })
    db.authorship.put(("task", "ann"), "second")
  })
}

test "only its writer words a piece, and only while the writing is open" {
  rule = "only its writer words a piece, and only while the writing is open"
  expect broken_by("ann", sample(), db => hand_in(edit db, "ann", "Twice.")) is none
  expect broken_by(each("bo", "tess"), sample(), db => hand_in(edit db, "ann", "Twice.")) == rule
  expect broken_by(
    "ann",
    sample(each(:judging, :checking, :feedback)),
    db => hand_in(edit db, "ann", "Twice."),
  ) == rule
  expect broken_by("rex", sample(), db => hand_in(edit db, "rex")) == rule
}

// `pair` has a letter for each piece, as in "bc".
fn force_pair(edit db: State, judge_id: Str, pair: Str, first_won: Bool? = none) {
  verdict = first_won.map(won => Verdict { first_won: won, reason: "Vivid." })
  db.comparisons.put(key_of(judge_id, pair), Comparison {
    id: "id",
    is_first_on_left: true,
    verdict,
  })
}

fn key_of(judge_id: Str, pair: Str) -> ComparisonKey { ("task", judge_id, pair[..1], pair[1..]) }

// Ann has preferred Bo's piece to Cy's.
fn judged_sample() -> State {
  var db = sample(:judging)
  force_pair(edit db, "ann", "bc", first_won: true)
  db
}

test "the writing stays closed while any pair is open or judged" {
  expect broken_by("tess", sample(:judging), db => db.tasks.put("task", task_in("class"))) is none
  expect broken_by("tess", judged_sample(), db => db.tasks.put("task", task_in("class")))
    == "the writing stays closed while any pair is open or judged"
}

fn broken_by_move(from: Stage, to: Stage) -> Text? {
  broken_by("tess", sample(from), db => db.tasks.put("task", task_in("class", to)))
}

test "shared feedback stays shared" {
  expect broken_by_move(:feedback, each(:writing, :judging, :checking))
    == "shared feedback stays shared"
  expect broken_by("tess", sample(:feedback), db => limit_pairs(edit db, 1)) is none
}

test "feedback is shared only after the students' work has been stopped" {
  expect broken_by_move(:checking, each(:judging, :feedback)) is none
  expect broken_by_move(each(:writing, :judging), :feedback)
    == "feedback is shared only after the students' work has been stopped"
}

fn round_of_task(first_task_id: Str, stage: Stage = :writing) -> Task {
  Task { ..task_in("class", stage), first_task_id }
}

test "a round redrafts one shared task of its class, which has pieces and isn't a round" {
  rule = "a round redrafts one shared task of its class, which has pieces and isn't a round"
  var before = sample(:feedback)
  expect broken_by("tess", before, db => db.tasks.put("round", round_of_task("task"))) is none
  unshared = sample(each(:writing, :judging, :checking))
  expect broken_by("tess", unshared, db => db.tasks.put("round", round_of_task("task"))) == rule

  before.classes.insert("other", class_of("tess", "OTHER"))
  elsewhere = Task { ..round_of_task("task"), class_id: "other" }
  expect broken_by("tess", before, db => db.tasks.put("round", elsewhere)) == rule

  before.tasks.insert("empty", task_in("class", :feedback))
  before.tasks.insert("round", round_of_task("task", :feedback))
  before.pieces.insert(("round", "A"), Piece { text: "Twice." })
  first_id = each("empty", "round", "no such task")
  expect broken_by("tess", before, db => db.tasks.put("new", round_of_task(first_id))) == rule
  expect broken_by("tess", before, db => db.tasks.put("round", task_in("class", :feedback))) == rule
}

// A second draft's id is its writer's first letter, as a capital.
fn redraft(edit db: State, writer_id: Str, first_draft_id: Text?) {
  id = writer_id[..1].upper_ascii()
  db.pieces.put(("round", id), Piece { text: "Twice.", first_draft_id })
  db.authorship.put(("round", writer_id), id)
}

// Ann and Bo have redrafted, Cy hasn't, and Di has no first draft.
fn round_sample(stage: Stage) -> State {
  var db = sample(:feedback)
  enroll(edit db, "di")
  db.tasks.insert("round", round_of_task("task", stage))
  redraft(edit db, "ann", "a")
  redraft(edit db, "bo", "b")
  db
}

test "a second draft stays tied to its writer's own first draft" {
  rule = "a second draft stays tied to its writer's own first draft"
  before = round_sample(:writing)
  expect broken_by("cy", before, db => redraft(edit db, "cy", "c")) is none
  writer_id = each("ann", "cy", "di")
  expect broken_by(writer_id, before, db => redraft(edit db, writer_id, "b")) == rule
  expect broken_by(writer_id, before, db => redraft(edit db, writer_id, none)) == rule
}

test "nobody is dealt their own piece" {
  expect broken_by("bo", sample(:judging), db => force_pair(edit db, "bo", "ac")) is none
  expect broken_by("bo", sample(:judging), db => force_pair(edit db, "bo", each("ab", "bc", "az")))
    == "nobody is dealt their own piece"
}

test "nobody judges a pair twice" {
  rule = "nobody judges a pair twice"
  pair = each("bc", "cb", "bb")
  expect broken_by("ann", judged_sample(), db => force_pair(edit db, "ann", pair, false)) == rule
  expect broken_by("ann", judged_sample(), db => db.comparisons.remove(key_of("ann", "bc"))) == rule
}

fn force_drafts(edit db: State, judge_id: Str, pair: Str) {
  db.comparisons.put(("round", judge_id, pair[..1], pair[1..]), Comparison {
    id: "id",
    is_first_on_left: true,
  })
}

test "a round's pair is one classmate's first draft and then their second" {
  before = round_sample(:judging)
  (not_for_ann, mixed) = (each("aA", "aB", "bA", "Bb", "bc"), each("aB", "cB"))
  expect broken_by("ann", before, db => force_drafts(edit db, "ann", "bB")) is none
  expect broken_by("ann", before, db => force_drafts(edit db, "ann", not_for_ann))
    == "nobody is dealt their own piece"
  expect broken_by("di", before, db => force_drafts(edit db, "di", mixed))
    == "nobody judges a pair twice"
}

test "students judge only for themselves, while the judging is open" {
  rule = "students judge only for themselves, while the judging is open"
  expect broken_by("ann", dealt_sample(), db => force_pair(edit db, "ann", "bc", true)) is none
  expect broken_by("bo", dealt_sample(), db => force_pair(edit db, "ann", "bc", true)) == rule
  expect broken_by("rex", sample(:judging), db => force_pair(edit db, "rex", "bc", true)) == rule
  (other, closed) = (each("bo", "tess"), sample(each(:writing, :checking, :feedback)))
  expect broken_by(other, sample(:judging), db => force_pair(edit db, "ann", "bc", true)) == rule
  expect broken_by("ann", closed, db => force_pair(edit db, "ann", "bc", true)) == rule
}

test "only the teacher withholds a piece, takes back a pair or hides a reason" {
  rule = "only the teacher withholds a piece, takes back a pair or hides a reason"
  var before = judged_sample()
  force_pair(edit before, "bo", "ac")
  user_id = each("tess", "ulla", "ann", "bo")
  expected: Text? = if user_id == "tess" { none } else { rule }
  expect expected == broken_by(user_id, before, db => db.comparisons.remove(key_of("bo", "ac")))
  expect expected == broken_by(user_id, before, db => withhold(edit db, "b"))
  expect expected == broken_by(user_id, before, db => {
    _ = db.comparisons.update(key_of("ann", "bc"), row => { row.is_reason_hidden = true })
  })
}

fn mark_struck(edit db: State, is_struck: Bool) {
  row = db.comparisons.get(key_of("ann", "bc")) else panic("Ann has judged")
  db.comparisons.put(key_of("ann", "bc"), Comparison { ..row, is_struck })
}

test "only the teacher strikes out or restores a verdict" {
  rule = "only the teacher strikes out or restores a verdict"
  (user_id, is_struck) = (each("tess", "ulla", "ann", "bo"), each(false, true))
  var before = judged_sample()
  mark_struck(edit before, not is_struck)
  expected: Text? = if user_id == "tess" { none } else { rule }
  expect broken_by(user_id, before, db => mark_struck(edit db, is_struck)) == expected
}

// Ann has been dealt Bo's and Cy's pieces, and Di has handed in too.
fn dealt_sample() -> State {
  var db = sample(:judging)
  enroll(edit db, "di")
  hand_in(edit db, "di")
  force_pair(edit db, "ann", "bc")
  db
}

test "a pair is dealt before it's judged" {
  expect broken_by("ann", sample(:judging), db => force_pair(edit db, "ann", "bc", true))
    == "a pair is dealt before it's judged"
}

test "a dealt pair keeps its id and its sides" {
  rule = "a dealt pair keeps its id and its sides"
  (user_id, before) = (each("ann", "tess"), each(dealt_sample(), judged_sample()))
  expect rule == broken_by(user_id, before, db => {
    _ = db.comparisons.update(key_of("ann", "bc"), row => { row.is_first_on_left = false })
  })

  expect rule == broken_by(user_id, before, db => {
    _ = db.comparisons.update(key_of("ann", "bc"), row => { row.id = "another" })
  })
}

fn withhold(edit db: State, piece_id: Str) {
  _ = db.pieces.update(("task", piece_id), piece => { piece.is_withheld = true })
}

test "nobody is dealt a withheld piece, or left with one to judge" {
  rule = "nobody is dealt a withheld piece, or left with one to judge"
  piece_id = each("b", "c")
  var before = sample(:judging)
  withhold(edit before, piece_id)
  expect broken_by("ann", before, db => force_pair(edit db, "ann", "bc")) == rule
  expect broken_by("tess", dealt_sample(), db => withhold(edit db, piece_id)) == rule
  expect broken_by("tess", dealt_sample(), db => withhold(edit db, "d")) is none
  expect broken_by("tess", judged_sample(), db => withhold(edit db, piece_id)) is none
}

test "nobody is dealt a pair with a withheld draft, or left with one to judge" {
  rule = "nobody is dealt a withheld piece, or left with one to judge"
  key: (Text, Text) = each(("task", "b"), ("round", "B"))
  var withheld = round_sample(:judging), dealt = round_sample(:judging)
  _ = withheld.pieces.update(key, piece => { piece.is_withheld = true })
  expect broken_by("di", withheld, db => force_drafts(edit db, "di", "bB")) == rule
  expect broken_by("di", withheld, db => force_drafts(edit db, "di", "aA")) is none

  force_drafts(edit dealt, "di", "bB")
  expect broken_by("tess", dealt, db => withhold(edit db, "a")) is none
  expect rule == broken_by("tess", dealt, db => {
    _ = db.pieces.update(key, piece => { piece.is_withheld = true })
  })
}

fn judge_and_deal_again(edit db: State) {
  force_pair(edit db, "ann", "bc", first_won: true)
  force_pair(edit db, "ann", "bd")
}

test "a student has one open pair at most" {
  expect broken_by("ann", dealt_sample(), judge_and_deal_again) is none
  expect broken_by("bo", dealt_sample(), db => force_pair(edit db, "bo", "ac")) is none
  expect broken_by("ann", dealt_sample(), db => force_pair(edit db, "ann", "bd"))
    == "a student has one open pair at most"
}

fn limit_pairs(edit db: State, limit: PairLimit) {
  _ = db.tasks.update("task", task => { task.brief.pairs_each = limit })
}

test "nobody is dealt more pairs than the task's limit" {
  var before = dealt_sample()
  limit_pairs(edit before, 1)
  expect broken_by("bo", before, db => force_pair(edit db, "bo", "ac")) is none
  expect broken_by("ann", before, judge_and_deal_again)
    == "nobody is dealt more pairs than the task's limit"

  limit_pairs(edit before, 2)
  expect broken_by("ann", before, judge_and_deal_again) is none

  // A lower limit leaves alone what's been dealt.
  judge_and_deal_again(edit before)
  expect broken_by("tess", before, db => limit_pairs(edit db, 1)) is none
  limit_pairs(edit before, 1)
  expect broken_by("ann", before, db => force_pair(edit db, "ann", "bd", first_won: true)) is none
}

fn give_reason(edit db: State, reason: Reason) {
  verdict = Verdict { first_won: true, reason }
  _ = db.comparisons.update(key_of("ann", "bc"), row => { row.verdict = verdict })
}

test "a piece or a reason has something to read" {
  rule = "a piece or a reason has something to read"
  expect broken_by("ann", sample(), db => hand_in(edit db, "ann", "\u{200b}")) == rule
  expect broken_by("ann", dealt_sample(), db => give_reason(edit db, "\u{200b}")) == rule

  // The teacher can still deal with any that are saved already.
  var before = judged_sample()
  hand_in(edit before, "bo", "\u{200b}")
  give_reason(edit before, "\u{200b}")
  expect none == broken_by("tess", before, db => {
    withhold(edit db, "b")
    _ = db.comparisons.update(key_of("ann", "bc"), row => { row.is_reason_hidden = true })
  })
}

fn name_class(edit db: State, name: ClassName) {
  _ = db.classes.update("class", class => { class.name = name })
}

test "a person's or a class's name has something to read" {
  rule = "a person's or a class's name has something to read"
  expect broken_by("tess", sample(), db => db.names.put("ann", "\u{2800}")) == rule
  expect broken_by("tess", sample(), db => name_class(edit db, "\u{2800}")) == rule

  // A class that's saved with such a name can still be handed over.
  var before = sample()
  name_class(edit before, "\u{2800}")
  expect none == broken_by("tess", before, db => {
    _ = db.classes.update("class", class => { class.teacher_id = "ulla" })
  })
}

test "a task's title, prompt and question have something to read" {
  rule = "a task's title, prompt and question have something to read"
  brief = each(
    Brief { title: "\u{2800}", prompt: "Begin." },
    Brief { title: "Openings", prompt: "\u{2800}" },
    Brief { title: "Openings", prompt: "Begin.", question: "\u{2800}" },
  )
  blank = Task { ..task_in("class"), brief }
  for id in ["task", "new"] {
    expect broken_by("tess", sample(), db => db.tasks.put(id, blank)) == rule
  }

  // One that's saved already can still have its limits changed, and have a round.
  var before = sample()
  before.tasks.put("task", Task { ..blank, stage: :feedback })
  expect none == broken_by("tess", before, db => {
    limit_pairs(edit db, 1)
    db.tasks.put("round", Task { ..blank, first_task_id: "task" })
  })
}
