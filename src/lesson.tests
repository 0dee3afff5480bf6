// Plays random lessons on the server, and compares what everyone is sent with a plain model. The
// model follows README.md and NOTES.md, and knows a piece only by the text that a judge saw.
import calls { Edit }
import server/scenarios { TestClient }
import ./agenda
import ./briefs { Brief }
import ./classes
import ./classroom { Contest }
import ./judging { ShownPair, Side }
import ./main { play }
import ./moderation
import ./people { invited }
import ./results
import ./roster
import ./state { Progress }
import ./writing { Outcome }
import ./writing_tasks { Stage }

with scenarios

// Ed hands nothing in.
pub table Pupil | title: Str | piece: Str {
  ann           | "Ann"      | "Apples."
  bo            | "Bo"       | "Bells."
  cy            | "Cy"       | "Crows."
  di            | "Di"       | "Dust."
  ed            | "Ed"       | ""
}

pub const writers: List<Pupil> = [:ann, :bo, :cy, :di]

pub type Limit = Int where 1 <= it <= 7
pub type VerdictCount = Int where 1 <= it <= 4

pub type Step =
  | ask(Pupil)
  | judge(Pupil, Side, VerdictCount)
  | toggle_withheld(Pupil)
  | toggle_hidden(u8)
  | toggle_removed(Pupil)
  | strike(Pupil)
  | restore(Pupil)
  | move_to(Stage)
  | set_limit(Limit)
  | hand_over

type Steps = List<Step> where it.size <= 20

pub data Showing {
  judge: Pupil,
  left: Pupil,
  right: Pupil,
  winner: Pupil? = none,
  reason: Text = "",
  is_hidden: Bool = false,
  is_struck: Bool = false,
}

pub fn Showing.has(self, writer: Pupil) -> Bool { @left == writer or @right == writer }

fn Showing.rival_of(self, writer: Pupil) -> Pupil {
  if @left == writer { @right } else { @left }
}

pub data Model {
  showings: List<Showing> = [],
  withheld: Set<Pupil> = Set(),
  removed: Set<Pupil> = Set(),
  stage: Stage = :judging,
  limit: Int = 5,
  teacher: Text = "Tess",
}

fn Model.verdicts_on(self, writer: Pupil) -> List<Showing> {
  @showings.filter(it => it.has(writer) and it.winner is not none and not it.is_struck)
}

fn Model.wins(self, writer: Pupil) -> Int { @verdicts_on(writer).count(it => it.winner == writer) }

fn Model.percent(self, writer: Pupil) -> F64? {
  comparisons = @verdicts_on(writer).size
  if comparisons == 0 { none } else { F64(100 * @wins(writer)) / F64(comparisons) }
}

fn Model.open_at(self, judge: Pupil) -> Int? {
  @showings.find_where(it => it.judge == judge and it.winner is none)
}

fn Model.choices(self, judge: Pupil) -> List<(Pupil, Pupil)> {
  rivals = writers.filter(it => it != judge and not @withheld.has(it))
  rivals.flat_map(a => rivals.map(b => (a, b))).filter(((a, b)) => {
    Int(a) < Int(b) and not @showings.any(it => it.judge == judge and it.has(a) and it.has(b))
  })
}

fn Model.times_seen(self, pair: (Pupil, Pupil)) -> Int {
  @showings.count(it => it.has(pair.0)) + @showings.count(it => it.has(pair.1))
}

fn Model.progress(self, judge: Pupil) -> Progress {
  had = @showings.filter(it => it.judge == judge)
  to_come = max(0, min(@limit - had.size, @choices(judge).size))
  Progress { judged: had.count(it => it.winner is not none), goal: had.size + to_come }
}

fn Model.may_move_to(self, stage: Stage) -> Bool {
  match @stage {
    :writing => stage is :judging
    :judging => stage is :checking or (stage is :writing and @showings.is_empty())
    :checking => stage is :judging | :feedback
    :feedback => false
  }
}

// Returns whether the pupil is in the set now.
pub fn toggle(edit pupils: Set<Pupil>, pupil: Pupil) -> Bool {
  if pupils.has(pupil) { _ = pupils.swap_remove(pupil) } else { pupils.add(pupil) }
  pupils.has(pupil)
}

// ## Taking a step on both

// Tess and Uma hand the class back and forth, and `colleague` is the one who doesn't have it.
pub data Lesson {
  contest: Contest,
  clients: List<TestClient>,
  colleague: TestClient,
  model: Model = Model {},
}

fn Lesson.pair_of(self, pupil: Pupil) -> ShownPair? {
  @clients[Int(pupil)].send(Server.judging.turn(@contest.id)).pair
}

fn writer_of(text: Str) -> Pupil {
  writers.first_where(it => it.piece == text) else panic("nobody wrote that")
}

pub fn Lesson.apply(edit self, step: Step) {
  (room, id) = (copy @contest.room, copy @contest.id)
  match step {
    :ask(pupil) => _ = @ask(pupil)
    :judge(pupil, side, count) => if @ask(pupil) {
      for _ in 0..count { @judge(pupil, side) }
    }
    :toggle_withheld(pupil) => {
      standings = room.teacher.send(Server.results.order(id))
      piece = standings.first_where(it => it.text == pupil.piece) else return
      room.teacher.send(
        Server.moderation.withhold_piece(id, piece.id, toggle(edit @model.withheld, pupil))
      )
      @model.showings.retain(it => it.winner is not none or not it.has(pupil))
    }
    :toggle_hidden(number) => {
      verdicts = room.teacher.send(Server.results.verdicts(id))
      if verdicts.is_empty() { return }
      verdict = verdicts[number % verdicts.size]
      room.teacher.send(Server.moderation.hide_reason(id, verdict.id, not verdict.is_hidden))
      for edit showing in @model.showings {
        if showing.reason == verdict.reason { showing.is_hidden = not showing.is_hidden }
      }
    }
    :toggle_removed(pupil) => {
      is_removed = toggle(edit @model.removed, pupil)
      room.teacher.send(Server.roster.set_removed(room.id, room.id_of(pupil.title), is_removed))
    }
    :strike(pupil) | :restore(pupil) => {
      is_struck = step is :strike(_)
      room.strike(id, pupil.title, is_struck: is_struck)
      for edit showing in @model.showings {
        if showing.judge == pupil and showing.winner is not none { showing.is_struck = is_struck }
      }
    }
    :move_to(stage) => if @model.may_move_to(stage) {
      room.move_to(id, stage)
      @model.stage = stage
    } else {
      expect room.move_to(id, stage) fails e and e.kind is :invalid
    }
    :set_limit(limit) => {
      brief = room.teacher.send(Server.writing_tasks.brief_to_edit(id))
      change = Edit.of(brief, Brief { ..brief, pairs_each: limit })
      _ = room.teacher.send(Server.writing_tasks.update(id, change))
      @model.limit = limit
    }
    :hand_over => {
      @model.teacher = if @model.teacher == "Tess" { "Uma" } else { "Tess" }
      room.teacher.send(Server.classes.hand_over(room.id, "{@model.teacher}@example.com"))
      @contest.room.teacher = replace(edit @colleague, room.teacher)
    }
  }
}

// Returns whether the pupil may judge.
fn Lesson.ask(edit self, pupil: Pupil) -> Bool {
  request = Server.judging.ask_for_pair(@contest.id)
  if @model.stage is not :judging or @model.removed.has(pupil) {
    expect @clients[Int(pupil)].send(request) fails _
    return false
  }

  @clients[Int(pupil)].send(request)
  @note_new_pair(pupil)
  true
}

// The server draws lots, so the model takes its pair if that's among the best.
fn Lesson.note_new_pair(edit self, judge: Pupil) {
  Progress { judged, goal } = @model.progress(judge)
  if @model.open_at(judge) is not none or judged == goal { return }
  pair = @pair_of(judge) else panic("they were due a pair")
  showing = Showing { judge, left: writer_of(pair.left), right: writer_of(pair.right) }
  choices = @model.choices(judge)
  expect choices.any(((a, b)) => showing.has(a) and showing.has(b))
  expect choices.map(it => @model.times_seen(it)).min()
    == @model.times_seen((showing.left, showing.right))
  @model.showings.push(showing)
}

fn Lesson.judge(edit self, pupil: Pupil, side: Side) {
  at = @model.open_at(pupil) else return
  pair = @pair_of(pupil) else panic("they have an open pair")
  reason = "Reason {@model.showings.count(it => it.winner is not none)}."
  @clients[Int(pupil)].send(Server.judging.judge(@contest.id, pair.id, side, reason))
  @model.showings[at].winner = writer_of(if side is :left { pair.left } else { pair.right })
  @model.showings[at].reason = reason
  @note_new_pair(pupil)
}

// ## Comparing them

fn check_teacher(model: Model, teacher: TestClient, id: Str) {
  standings = teacher.send(Server.results.order(id))
  best_first = writers.sorted_by(it => -(model.percent(it) else -1.0))
  expect standings.map(it => writer_of(it.text)) == best_first
  for i, writer in best_first {
    (standing, percent) = (standings[i], model.percent(writer))
    expect standing.writer == writer.title and standing.is_withheld == model.withheld.has(writer)
    expect (standing.wins, standing.comparisons)
      == (model.wins(writer), model.verdicts_on(writer).size)
    expect standing.percent == percent.map(it => (it + 0.5).floor().to_int_clamped(0, 100))
    first_equal = best_first.find_where(it => model.percent(it) == percent) else never
    expect standing.place == percent.map(_ => first_equal + 1)
    expect standing.is_tied
      == (percent is not none and writers.count(it => model.percent(it) == percent) > 1)
  }

  listed = teacher.send(Server.results.verdicts(id))
  expect listed.map(it => "{it.judge}: {it.winner} over {it.loser}. {it.reason} {it.is_hidden}")
    == model.showings.reversed().filter_map(it => {
      winner = try it.winner
      "{it.judge.title}: {winner.title} over {it.rival_of(winner).title}. {it.reason} {it.is_hidden}"
    })

  expect listed.map(it => if it.winner_side is :left { it.winner } else { it.loser })
    == model.showings.reversed().filter(it => it.winner is not none).map(it => Text(it.left.title))

  expect listed.filter(it => it.is_struck).map(it => it.reason)
    == model.showings.reversed().filter(it => it.is_struck).map(it => it.reason)

  students = teacher.send(Server.results.students(id)).sorted_by(it => it.name)
  present = Pupil.all.filter(it => not model.removed.has(it))
  expect students.map(
    it => (it.name, it.has_handed_in, Progress { judged: it.judged, goal: it.goal })
  ) == present.map(it => (Text(it.title), writers.has(it), model.progress(it)))
}

fn check_pupil(model: Model, pupil: Pupil, client: TestClient, id: Str) {
  if model.removed.has(pupil) {
    expect client.send(Server.judging.turn(id)) fails e and e.kind is :not_found
    expect client.send(Server.writing.feedback(id)) fails e and e.kind is :not_found
    expect client.send(Server.agenda.latest()).is_empty()
    return
  }

  (turn, progress) = (client.send(Server.judging.turn(id)), model.progress(pupil))
  open = model.open_at(pupil).map(at => (model.showings[at].left, model.showings[at].right))
  expect turn.pair.map(it => (writer_of(it.left), writer_of(it.right)))
    == if model.stage is :judging { open } else { none }
  expect turn.progress == progress

  to_go = progress.goal - progress.judged
  status: agenda.Status = match model.stage {
    :writing => if writers.has(pupil) { :handed_in } else { :to_write }
    :judging => if to_go > 0 { :to_judge(to_go) } else { :done_judging }
    :checking => :being_checked
    :feedback => if writers.has(pupil) { :feedback_ready } else { :sat_out }
  }

  listed = client.send(Server.agenda.latest()).filter(it => it.details.first_task_id is none)
  expect listed.map(it => it.status) == [status]

  owed = model.verdicts_on(pupil).filter(_ => model.stage is :feedback).map(it => Outcome {
    rival: if model.withheld.has(it.rival_of(pupil)) { none } else { it.rival_of(pupil).piece },
    own_side: if it.left == pupil { :left } else { :right },
    won: it.winner == pupil,
    reason: if it.is_hidden { none } else { it.reason },
  })

  feedback = client.send(Server.writing.feedback(id))
  expect feedback.size == owed.size
  expect owed.all(it => feedback.count(other => other == it) == owed.count(other => other == it))
}

// These end every lesson, so that its feedback is compared too.
pub const sharing: List<Step> = [:move_to(:judging), :move_to(:checking), :move_to(:feedback)]

pub fn Lesson.new() -> Lesson {
  contest = Contest()
  Contest { room, ann, bo, cy, di, .. } = copy contest
  Lesson {
    contest,
    clients: [ann, bo, cy, di, room.enroll("Ed")],
    colleague: invited("Uma", :teacher).0,
  }
}

pub fn Lesson.compare(self) {
  check_teacher(@model, @contest.room.teacher, @contest.id)
  expect @contest.room.teacher.send(Server.classes.one(@contest.room.id)).teacher == @model.teacher
  expect @colleague.send(Server.results.order(@contest.id)) fails e and e.kind is :not_found
  for pupil in Pupil.all {
    check_pupil(@model, pupil, @clients[Int(pupil)], @contest.id)
  }
}

fn hold_lesson(steps: [Step]) {
  var lesson = Lesson()
  for step in steps + sharing {
    lesson.apply(step)
    lesson.compare()
  }
}

test "any lesson agrees with the model" (steps: Steps) {
  set_time_limit(5m)
  play(() => hold_lesson(steps))
}

test "a lesson in which the teacher keeps stepping in agrees with the model" {
  play(() => hold_lesson([
    :judge(:ed, :left, 3), :set_limit(1), :judge(:ed, :right, 2), :judge(:ann, :right, 2),
    :set_limit(7), :ask(:ann), :ask(:bo), :toggle_withheld(:cy), :toggle_withheld(:di),
    :toggle_hidden(0), :toggle_removed(:bo), :ask(:bo), :move_to(:checking), :ask(:ed),
    :toggle_withheld(:cy), :move_to(:judging), :toggle_removed(:bo), :judge(:bo, :left, 4),
    :toggle_withheld(:di), :judge(:ed, :left, 4), :move_to(:checking), :move_to(:feedback),
    :toggle_withheld(:cy), :toggle_hidden(1), :move_to(:checking), :ask(:cy),
  ]))
}

test "a lesson in which verdicts are struck out at each stage agrees with the model" {
  play(() => hold_lesson([
    :move_to(:writing), :strike(:ed), :move_to(:judging), :judge(:ed, :left, 2), :toggle_hidden(0),
    :strike(:ed), :judge(:ann, :right, 2), :judge(:ed, :right, 4), :toggle_withheld(:cy),
    :toggle_hidden(6), :toggle_removed(:ann), :move_to(:checking), :strike(:ann), :restore(:ed),
    :move_to(:feedback), :toggle_removed(:ann), :strike(:ed), :restore(:ann),
  ]))
}

test "a lesson in which the class is handed over at each stage agrees with the model" {
  play(() => hold_lesson([
    :move_to(:writing), :hand_over, :move_to(:judging), :judge(:ed, :left, 2), :ask(:ann),
    :toggle_removed(:bo), :toggle_hidden(0), :hand_over, :judge(:ann, :right, 2), :strike(:ed),
    :move_to(:checking), :hand_over, :toggle_removed(:bo), :toggle_withheld(:cy),
    :move_to(:feedback), :hand_over, :restore(:ed),
  ]))
}
