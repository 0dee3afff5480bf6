// Plays a random lesson and then a random round of it, and compares what everyone is sent in both
// with a plain model. The model follows README.md and NOTES.md, and knows a draft only by its text.
import calls { Edit }
import server/scenarios
import ./agenda
import ./briefs { Brief }
import ./classroom { hand_in, second_draft_of, whose_drafts }
import ./judging { ShownPair, Side }
import ./lesson { Lesson, Limit, Pupil, Step, VerdictCount, sharing, toggle, writers }
import ./main { play }
import ./results
import ./state { Progress }
import ./writing { Outcome }
import ./writing_tasks { Stage }

with scenarios

type RoundStep =
  | redraft(Pupil)
  | ask(Pupil)
  | judge(Pupil, Side, VerdictCount)
  | withhold_first(Pupil)
  | withhold_second(Pupil)
  | toggle_hidden(u8)
  | strike(Pupil, Bool)
  | move_to(Stage)
  | set_limit(Limit)
  | in_first_task(Step)

data Reading {
  judge: Pupil,
  writer: Pupil,
  side_of_second: Side,
  second_won: Bool? = none,
  reason: Text = "",
  is_hidden: Bool = false,
  is_struck: Bool = false,
}

// `first` has the model of the first task, and of who has been removed.
data Round {
  first: Lesson,
  id: Text,
  redrafters: Set<Pupil> = Set(),
  withheld: Set<Pupil> = Set(),
  readings: List<Reading> = [],
  stage: Stage = :writing,
  limit: Int,
}

fn second_draft(writer: Pupil) -> Text { second_draft_of(writer.title[..1]) }

fn Round.is_in_play(self, writer: Pupil) -> Bool {
  @redrafters.has(writer) and not @withheld.has(writer) and not @first.model.withheld.has(writer)
}

fn Round.choices(self, judge: Pupil) -> List<Pupil> {
  writers.filter(writer => {
    writer != judge
      and @is_in_play(writer)
      and not @readings.any(it => it.judge == judge and it.writer == writer)
  })
}

fn Round.cost(self, judge: Pupil, writer: Pupil) -> (Int, Bool) {
  has_met = @first.model.showings.any(it => {
    it.has(writer) and (it.judge == judge or (it.has(judge) and it.winner is not none))
  })

  (@readings.count(it => it.writer == writer), has_met)
}

fn Round.open_at(self, judge: Pupil) -> Int? {
  @readings.find_where(it => it.judge == judge and it.second_won is none)
}

fn Round.progress(self, judge: Pupil) -> Progress {
  had = @readings.filter(it => it.judge == judge)
  to_come = max(0, min(@limit - had.size, @choices(judge).size))
  Progress { judged: had.count(it => it.second_won is not none), goal: had.size + to_come }
}

fn Round.verdicts_on(self, writer: Pupil) -> List<Reading> {
  @readings.filter(it => it.writer == writer and it.second_won is not none and not it.is_struck)
}

fn Round.share_of(self, writer: Pupil) -> F64? {
  verdicts = @verdicts_on(writer)
  if verdicts.is_empty() { return none }
  F64(verdicts.count(it => it.second_won == true)) / F64(verdicts.size)
}

// ## Taking a step on both

fn Round.pair_of(self, pupil: Pupil) -> ShownPair? {
  @first.clients[Int(pupil)].send(Server.judging.turn(@id)).pair
}

fn Round.is_open_to(self, pupil: Pupil, stage: Stage) -> Bool {
  @stage == stage and not @first.model.removed.has(pupil)
}

fn Round.apply(edit self, step: RoundStep) {
  room = copy @first.contest.room
  match step {
    :redraft(pupil) => if not @redrafters.has(pupil) {
      if @is_open_to(pupil, :writing) and writers.has(pupil) {
        hand_in(@first.clients[Int(pupil)], @id, second_draft(pupil))
        @redrafters.add(pupil)
      } else {
        expect hand_in(@first.clients[Int(pupil)], @id, second_draft(pupil)) fails _
      }
    }
    :ask(pupil) => _ = @ask(pupil)
    :judge(pupil, side, count) => if @ask(pupil) {
      for _ in 0..count { @judge(pupil, side) }
    }
    :withhold_first(pupil) => @first.apply(:toggle_withheld(pupil))
    :withhold_second(pupil) => if @redrafters.has(pupil) {
      room.withhold(@id, second_draft(pupil), is_withheld: toggle(edit @withheld, pupil))
    }
    :toggle_hidden(number) => {
      at = @readings.find_where(it => it.reason == "Reason {number % 4}.") else return
      @readings[at].is_hidden = not @readings[at].is_hidden
      room.hide(@id, @readings[at].reason, is_hidden: @readings[at].is_hidden)
    }
    :strike(pupil, is_struck) => {
      room.strike(@id, pupil.title, is_struck: is_struck)
      for edit it in @readings {
        if it.judge == pupil and it.second_won is not none { it.is_struck = is_struck }
      }
    }
    :move_to(stage) => {
      is_one_move = @stage is not :feedback and (Int(stage) - Int(@stage)).abs() == 1
      if is_one_move and (stage is not :writing or @readings.is_empty()) {
        room.move_to(@id, stage)
        @stage = stage
      } else {
        expect room.move_to(@id, stage) fails e and e.kind is :invalid
      }
    }
    :set_limit(limit) => {
      brief = room.teacher.send(Server.writing_tasks.brief_to_edit(@id))
      change = Edit.of(brief, Brief { ..brief, pairs_each: limit })
      _ = room.teacher.send(Server.writing_tasks.update(@id, change))
      @limit = limit
    }
    :in_first_task(first_step) => @first.apply(first_step)
  }

  @readings = @readings.filter(it => it.second_won is not none or @is_in_play(it.writer))
}

// Returns whether the pupil may judge.
fn Round.ask(edit self, pupil: Pupil) -> Bool {
  request = Server.judging.ask_for_pair(@id)
  if not @is_open_to(pupil, :judging) {
    expect @first.clients[Int(pupil)].send(request) fails _
    return false
  }

  @first.clients[Int(pupil)].send(request)
  @note_new_pair(pupil)
  true
}

// The server draws lots, so the model takes its pair if that's among the best.
fn Round.note_new_pair(edit self, judge: Pupil) {
  Progress { judged, goal } = @progress(judge)
  if @open_at(judge) is not none or judged == goal { return }
  pair = @pair_of(judge) else panic("they were due a pair")
  choices = @choices(judge)
  writer = choices.first_where(it => it.title[..1] == whose_drafts(pair))
    else panic("they may not judge that")
  expect choices.all(other => @cost(judge, writer) <= @cost(judge, other))
  side_of_second: Side = if pair.left == second_draft(writer) { :left } else { :right }
  @readings.push(Reading { judge, writer, side_of_second })
}

fn Round.judge(edit self, pupil: Pupil, side: Side) {
  at = @open_at(pupil) else return
  pair = @pair_of(pupil) else panic("they have an open pair")
  reason = "Reason {@readings.count(it => it.second_won is not none)}."
  @first.clients[Int(pupil)].send(Server.judging.judge(@id, pair.id, side, reason))
  @readings[at].second_won = side == @readings[at].side_of_second
  @readings[at].reason = reason
  @note_new_pair(pupil)
}

// ## Comparing them

fn Round.check_teacher(self) {
  teacher = copy @first.contest.room.teacher
  standings = teacher.send(Server.results.order(@id))
  best_first = writers.filter(it => @redrafters.has(it)).sorted_by(it => -(@share_of(it) else -1.0))
  expect standings.map(it => (it.writer, it.text, it.is_withheld))
    == best_first.map(it => (Text(it.title), second_draft(it), @withheld.has(it)))
  for i, writer in best_first {
    (verdicts, share) = (@verdicts_on(writer), @share_of(writer))
    expect (standings[i].wins, standings[i].comparisons)
      == (verdicts.count(it => it.second_won == true), verdicts.size)
    first_equal = best_first.find_where(it => @share_of(it) == share) else never
    expect standings[i].place == share.map(_ => first_equal + 1)
  }

  expect teacher.send(Server.results.first_order(@id))
    == teacher.send(Server.results.order(@first.contest.id))

  listed = teacher.send(Server.results.verdicts(@id))
  expect listed.map(
    it => (it.judge, it.winner, it.winning_draft == :second, it.reason, it.is_hidden, it.is_struck)
  )
    == @readings.reversed().filter_map(it => {
      (
        Text(it.judge.title),
        Text(it.writer.title),
        try it.second_won,
        it.reason,
        it.is_hidden,
        it.is_struck,
      )
    })

  expect listed.map(it => it.winner_side is :left)
    == @readings.reversed().filter_map(it => (try it.second_won) == (it.side_of_second is :left))
}

fn Round.check_pupil(self, pupil: Pupil) {
  client = copy @first.clients[Int(pupil)]
  if @first.model.removed.has(pupil) {
    expect client.send(Server.judging.turn(@id)) fails e and e.kind is :not_found
    expect client.send(Server.writing.feedback(@id)) fails e and e.kind is :not_found
    return
  }

  (turn, progress) = (client.send(Server.judging.turn(@id)), @progress(pupil))
  open = @open_at(pupil).map(at => {
    (older, newer) = (Text(@readings[at].writer.piece), second_draft(@readings[at].writer))
    if @readings[at].side_of_second is :left { (newer, older) } else { (older, newer) }
  })

  expect turn.pair.map(it => (it.left, it.right)) == if @stage is :judging { open } else { none }
  expect turn.progress == progress

  (to_go, has_redrafted) = (progress.goal - progress.judged, @redrafters.has(pupil))
  status: agenda.Status = match @stage {
    :writing if not writers.has(pupil) => :no_first_draft
    :writing => if has_redrafted { :handed_in } else { :to_write }
    :judging => if to_go > 0 { :to_judge(to_go) } else { :done_judging }
    :checking => :being_checked
    :feedback => if has_redrafted { :feedback_ready } else { :sat_out }
  }

  expect client.send(Server.agenda.latest())[0].status == status

  owed = @verdicts_on(pupil).filter(_ => @stage is :feedback).map(it => Outcome {
    rival: none,
    own_side: it.side_of_second,
    won: it.second_won == true,
    reason: if it.is_hidden { none } else { it.reason },
  })

  feedback = client.send(Server.writing.feedback(@id))
  expect feedback.size == owed.size
  expect owed.all(it => feedback.count(other => other == it) == owed.count(other => other == it))
}

// Every writer but the `absent` redrafts before the steps, and the round is shared after them.
fn hold_round(first_steps: [Step], absent: Pupil, steps: [RoundStep]) {
  var first = Lesson()
  for step in first_steps + sharing { first.apply(step) }
  id = first.contest.start_round().id
  var round = Round { limit: first.model.limit, first, id }
  for pupil in Pupil.all {
    if pupil != absent { round.apply(:redraft(pupil)) }
  }

  opening: List<RoundStep> = [:move_to(:judging)]
  ending: List<RoundStep> = [:move_to(:judging), :move_to(:checking), :move_to(:feedback)]
  for step in opening + steps + ending {
    round.apply(step)
    round.check_teacher()
    for pupil in Pupil.all { round.check_pupil(pupil) }
    round.first.compare()
  }
}

type FirstSteps = List<Step> where it.size <= 8
type RoundSteps = List<RoundStep> where it.size <= 16

test "any round agrees with the model, and so does its first task" (
  first_steps: FirstSteps,
  absent: Pupil,
  steps: RoundSteps,
) {
  set_time_limit(5m)
  play(() => hold_round(first_steps, absent, steps))
}

test "a round in which the teacher keeps stepping in agrees with the model" {
  play(() => hold_round([:judge(:ann, :left, 1), :ask(:ed), :strike(:ann)], :di, [
    :ask(:ed), :withhold_first(:ann), :withhold_second(:bo), :withhold_second(:cy), :ask(:di),
    :move_to(:writing), :redraft(:di), :redraft(:ed), :move_to(:judging), :withhold_second(:cy),
    :judge(:ed, :left, 4), :withhold_first(:ann), :withhold_second(:bo), :set_limit(1),
    :judge(:ann, :right, 2), :set_limit(7), :judge(:bo, :left, 2), :toggle_hidden(0),
    :in_first_task(:toggle_removed(:bo)), :ask(:bo), :strike(:bo, true), :judge(:cy, :right, 4),
    :in_first_task(:restore(:ann)), :move_to(:checking), :move_to(:feedback), :strike(:bo, false),
    :withhold_first(:di), :in_first_task(:toggle_removed(:bo)),
  ]))
}

test "a round in which the class is handed over at each stage agrees with the model" {
  play(() => hold_round([:judge(:ann, :left, 1)], :di, [
    :move_to(:writing), :in_first_task(:hand_over), :redraft(:di), :move_to(:judging),
    :judge(:ed, :left, 2), :in_first_task(:hand_over), :judge(:ed, :right, 2), :move_to(:checking),
    :in_first_task(:hand_over), :strike(:ed, true), :move_to(:feedback), :in_first_task(:hand_over),
  ]))
}
