// A class for scenes to start from.
import calls { Edit, Seen }
import server/scenarios { TestClient }
import ./account { joined, signed_in }
import ./blank_text { NewReason }
import ./briefs { Brief, PairLimit }
import ./classes
import ./judging
import ./moderation
import ./people { invited }
import ./results
import ./roster
import ./writing_tasks
import ./writing

pub data Room { id: Text, code: Text, teacher: TestClient }

// Tess starts a class.
pub fn Room.new() -> Room {
  (teacher, _) = invited("Tess", :teacher)
  id = teacher.send(Server.classes.start("Fiction"))
  Room { id, code: teacher.send(Server.roster.of_class(id)).code, teacher }
}

// Has someone create an account, and join the class.
pub fn Room.enroll(self, name: Str, alias: Str? = none) -> TestClient {
  student = joined(name, alias: alias)
  _ = student.send(Server.classes.join(@code))
  student
}

pub fn Room.id_of(self, name: Str) -> Text {
  students = @teacher.send(Server.roster.of_class(@id)).students
  (students.first_where(it => it.name == name) else panic("they haven't joined")).id
}

// Sets a task of up to 10 words, and returns its id.
pub fn Room.set_task(self, pairs_each: PairLimit = 5) -> Text {
  brief = Brief { title: "Openings", prompt: "Begin a story.", word_limit: 10, pairs_each }
  @teacher.send(Server.writing_tasks.set(@id, brief))
}

pub fn hand_in(student: TestClient, task_id: Str, text: Text) {
  _ = student.send(Server.writing.hand_in(task_id, Edit.of("", text)))
}

pub fn Room.move_to(self, task_id: Str, stage: writing_tasks.Stage) {
  seen = Seen.of(@teacher.send(Server.writing_tasks.one(task_id)).stage)
  @teacher.send(Server.writing_tasks.move_to(task_id, seen, stage))
}

// Moves a task on, a stage at a time, until its feedback is shared.
pub fn Room.share(self, task_id: Str) {
  current = @teacher.send(Server.writing_tasks.one(task_id)).stage
  for stage in writing_tasks.Stage.all[Int(current) + 1..] { @move_to(task_id, stage) }
}

// Has someone join, and hand in a piece.
pub fn Room.writer(self, name: Str, task_id: Str, text: Text) -> TestClient {
  student = @enroll(name)
  hand_in(student, task_id, text)
  student
}

pub fn Room.remove(self, name: Str) {
  @teacher.send(Server.roster.set_removed(@id, @id_of(name), true))
}

// Hands the class to a teacher or an admin who has an account, and returns it as theirs.
pub fn Room.hand_to(self, name: Str) -> Room {
  @teacher.send(Server.classes.hand_over(@id, "{name.lower_ascii()}@example.com"))
  Room { ..self, teacher: signed_in(name) }
}

pub fn Room.withhold(self, task_id: Str, text: Str, is_withheld: Bool = true) {
  standings = @teacher.send(Server.results.order(task_id))
  piece = standings.first_where(it => it.text == text) else panic("no piece says that")
  @teacher.send(Server.moderation.withhold_piece(task_id, piece.id, is_withheld))
}

pub fn Room.hide(self, task_id: Str, reason: Str, is_hidden: Bool = true) {
  verdicts = @teacher.send(Server.results.verdicts(task_id))
  verdict = verdicts.first_where(it => it.reason == reason) else panic("no verdict says that")
  @teacher.send(Server.moderation.hide_reason(task_id, verdict.id, is_hidden))
}

pub fn Room.strike(self, task_id: Str, name: Str, is_struck: Bool = true) {
  @teacher.send(Server.moderation.strike_verdicts(task_id, @id_of(name), is_struck))
}

// A task whose writing has been closed.
pub data Contest {
  room: Room,
  id: Text,
  ann: TestClient,
  bo: TestClient,
  cy: TestClient,
  di: TestClient,
}

// Each piece begins with the same letter as its writer's name.
pub fn Contest.new(pairs_each: PairLimit = 5) -> Contest {
  room = Room()
  id = room.set_task(pairs_each)
  (ann, bo) = (room.writer("Ann", id, "Apples."), room.writer("Bo", id, "Bells."))
  (cy, di) = (room.writer("Cy", id, "Crows."), room.writer("Di", id, "Dust."))
  room.move_to(id, :judging)
  Contest { room, id, ann, bo, cy, di }
}

// A task at the judging for which only Ann and Bo have written, so Ed has just one pair to judge.
pub data Duel { room: Room, id: Text, ann: TestClient, bo: TestClient, ed: TestClient }

pub fn Duel.new() -> Duel {
  room = Room()
  id = room.set_task()
  (ann, bo) = (room.writer("Ann", id, "Apples."), room.writer("Bo", id, "Bells."))
  ed = room.enroll("Ed")
  room.move_to(id, :judging)
  Duel { room, id, ann, bo, ed }
}

// Returns the student's pair, which is dealt if they have none.
pub fn next_pair(student: TestClient, task_id: Str) -> judging.ShownPair? {
  student.send(Server.judging.ask_for_pair(task_id))
  student.send(Server.judging.turn(task_id)).pair
}

// Has a student prefer the left piece of their next pair.
pub fn give_verdict(student: TestClient, task_id: Str, reason: Str = "Vivid.") {
  pair = next_pair(student, task_id) else panic("they're due a pair")
  student.send(Server.judging.judge(task_id, pair.id, :left, NewReason(reason)))
}

// The same for all of their pairs.
pub fn give_every_verdict(student: TestClient, task_id: Str) {
  while next_pair(student, task_id) is some(pair) {
    student.send(Server.judging.judge(task_id, pair.id, :left, "Vivid."))
  }
}

// Has a student judge all of their pairs. `taste` has the pieces' first letters, from their
// favorite down. Returns the reasons that they gave, such as "B beats D", in order of the alphabet.
pub fn judge_all(student: TestClient, task_id: Str, taste: Str) -> List<Text> {
  var reasons = List<Text>()
  while next_pair(student, task_id) is some(pair) {
    (left, right) = (pair.left[..1], pair.right[..1])
    prefers_left = taste.cut_text(right).0.contains(left)
    reason: Text = if prefers_left { "{left} beats {right}" } else { "{right} beats {left}" }
    student.send(
      Server.judging.judge(task_id, pair.id, if prefers_left { :left } else { :right }, reason)
    )
    reasons.push(reason)
  }

  reasons.sorted()
}

// Ann and Bo judge three pairs each. Dust wins 3 of 4, Crows 2 of 4, Bells 1 of 2, and Apples 0
// of 2.
pub fn Contest.judged() -> Contest {
  contest = Contest()
  expect judge_all(contest.ann, contest.id, "DBC") == ["B beats C", "D beats B", "D beats C"]
  expect judge_all(contest.bo, contest.id, "CDA") == ["C beats A", "C beats D", "D beats A"]
  contest
}

// Ann, Bo and Cy write, and judge their one pair each. Bells wins 2 of 2, Crows 1 of 2, and Apples
// 0 of 2. Di is in the class with no piece, and has three pairs still to judge.
pub fn Contest.three_writers() -> Contest {
  room = Room()
  id = room.set_task(pairs_each: 3)
  (ann, bo) = (room.writer("Ann", id, "Apples."), room.writer("Bo", id, "Bells."))
  (cy, di) = (room.writer("Cy", id, "Crows."), room.enroll("Di"))
  room.move_to(id, :judging)
  expect judge_all(ann, id, "BC") + judge_all(bo, id, "CA") + judge_all(cy, id, "BA")
    == ["B beats C", "C beats A", "B beats A"]
  Contest { room, id, ann, bo, cy, di }
}

// Shares the task if that's still to do, and returns its round of second drafts, at the writing.
pub fn Contest.start_round(self) -> Contest {
  @room.share(@id)
  Contest { ..self, id: @room.teacher.send(Server.writing_tasks.start_round(@id)) }
}

// By the first draft's first letter.
pub table second_draft_of(letter: Str) -> Str {
  "A"  => "Ripe apples."
  "B"  => "Loud bells."
  "C"  => "Black crows."
  else => "Fine dust."
}

// Has the writers with these first letters redraft, and returns the round at the judging.
pub fn Contest.redrafted(self, letters: Str) -> Contest {
  round = @start_round()
  for (letter, writer) in [("A", copy @ann), ("B", copy @bo), ("C", copy @cy), ("D", copy @di)] {
    if letters.contains(letter) { hand_in(writer, round.id, second_draft_of(letter)) }
  }

  @room.move_to(round.id, :judging)
  round
}

// Returns the first letter of the writer whose two drafts these are.
pub fn whose_drafts(pair: judging.ShownPair) -> Text {
  if pair.left == second_draft_of(pair.right[..1]) and not pair.right.contains(" ") {
    return pair.right[..1]
  }

  expect pair.right == second_draft_of(pair.left[..1]) and not pair.left.contains(" ")
  pair.left[..1]
}

// Has a student judge all of their pairs in a round, and prefer the second drafts of the writers in
// `improved`. Returns the reasons that they gave, such as "Di on B: second", in order.
pub fn judge_drafts(student: TestClient, round_id: Str, improved: Str) -> List<Text> {
  var reasons = List<Text>()
  name = student.send(Server.account.my_name())
  while next_pair(student, round_id) is some(pair) {
    letter = whose_drafts(pair)
    is_better = improved.contains(letter)
    side: judging.Side = if is_better == (pair.left == second_draft_of(letter)) {
      :left
    } else {
      :right
    }

    reason = "{name} on {letter}: {if is_better { "second" } else { "first" }}"
    student.send(Server.judging.judge(round_id, pair.id, side, reason))
    reasons.push(reason)
  }

  reasons.sorted()
}

// Everyone judges a round of `three_writers`'s task. Ann's second draft wins 3 of 3, and Bo's and
// Cy's 1 of 3 each.
pub fn Contest.judged_round(self) -> Contest {
  round = @redrafted("ABC")
  for (judge, improved) in [(copy @ann, "B"), (copy @bo, "A"), (copy @cy, "A"), (copy @di, "AC")] {
    _ = judge_drafts(judge, round.id, improved)
  }

  round
}

// Returns a line for each piece, such as "1 Bo 2/2".
pub fn order_of(room: Room, task_id: Str) -> List<Text> {
  room.teacher.send(Server.results.order(task_id)).map(it => {
    place = it.place.map(number => "{number}") else "Unranked"
    "{place} {it.writer} {it.wins}/{it.comparisons}"
  })
}

// Returns a line for each comparison, such as "Lost to Bells. B beats A".
pub fn feedback_of(writer: TestClient, task_id: Str) -> List<Text> {
  writer.send(Server.writing.feedback(task_id)).map(it => {
    outcome = if it.won { "Won against" } else { "Lost to" }
    "{outcome} {it.rival else "a withheld piece."} {it.reason else "No reason"}"
  })
}
