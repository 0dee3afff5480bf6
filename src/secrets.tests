// Each of these plays a scene in two worlds that differ only in a secret. Ann then calls every
// route, including any that's added later, and the test fails if she's sent anything different.
import calls { Edit }
import server/scenarios { Reply, TestClient }
import server/two_worlds
import ./blank_text { NewReason }
import ./classroom {
  Contest, Duel, Room, give_every_verdict, give_verdict, hand_in, judge_all, judge_drafts,
  next_pair,
}
import ./main { play }
import ./classes
import ./judging
import ./people { invited }
import ./writing
import ./writing_tasks

with scenarios

// A secret step has to end in a reply, and any will do.
fn any_reply(room: Room) -> Reply { room.teacher.post_call(Server.classes.one(room.id)) }

// Unless the task is shared, the test can't work out this call by itself.
fn try_to_start_round(student: TestClient, task_id: Str) {
  expect student.send(Server.writing_tasks.start_round(task_id)) fails e and e.kind is :forbidden
}

test "a student can't tell who wrote the pieces that they judge or meet" {
  set_time_limit(5m)
  shares_feedback = each(false, true)
  two_worlds.run(play, worlds => {
    room = Room()
    id = room.set_task()
    (ann, bo, cy) = (room.writer("Ann", id, "Apples."), room.enroll("Bo"), room.enroll("Cy"))
    ed = room.enroll("Ed")
    _ = worlds.secretly_either(
      owner: room.teacher,
      outsiders: [ann],
      () => write_rivals(room, id, bo, cy),
      () => write_rivals(room, id, cy, bo),
    )

    room.move_to(id, :judging)
    _ = (judge_all(ann, id, "ABC"), judge_all(ed, id, "BAC"))
    if shares_feedback { room.share(id) }
    try_to_start_round(ann, id)
  })
}

fn write_rivals(room: Room, task_id: Str, first: TestClient, second: TestClient) -> Reply {
  hand_in(first, task_id, "Bells.")
  hand_in(second, task_id, "Crows.")
  any_reply(room)
}

test "a writer can't tell who judged their piece" {
  set_time_limit(5m)
  two_worlds.run(play, worlds => {
    Duel { room, id, ann, ed, .. } = Duel()
    flo = room.enroll("Flo")
    _ = worlds.secretly_either(
      owner: room.teacher,
      outsiders: [ann],
      () => disagree(room, id, ed, flo),
      () => disagree(room, id, flo, ed),
    )

    room.share(id)
  })
}

fn disagree(room: Room, task_id: Str, fan: TestClient, critic: TestClient) -> Reply {
  _ = (judge_all(fan, task_id, "AB"), judge_all(critic, task_id, "BA"))
  any_reply(room)
}

test "a writer can't tell how the other pieces did against each other" {
  set_time_limit(5m)
  two_worlds.run(play, worlds => {
    Contest { room, id, ann, bo, .. } = Contest()

    // Ann's piece loses twice either way.
    _ = worlds.secretly_either(
      owner: room.teacher,
      outsiders: [ann],
      () => {
        _ = judge_all(bo, id, "CDA")
        any_reply(room)
      },
      () => {
        _ = judge_all(bo, id, "DCA")
        any_reply(room)
      },
    )

    room.share(id)
  })
}

// ## After the teacher has stepped in

// If a removed student's piece were treated differently, that would show which one was theirs.
test "a removal, a withheld piece and a reopening give no writer away" {
  set_time_limit(5m)
  shares_feedback = each(false, true)
  two_worlds.run(play, worlds => {
    room = Room()
    id = room.set_task(pairs_each: 6)
    (ann, bo, cy) = (room.writer("Ann", id, "Apples."), room.enroll("Bo"), room.enroll("Cy"))
    di = room.writer("Di", id, "Dust.")
    _ = worlds.secretly_either(
      owner: room.teacher,
      outsiders: [ann],
      () => write_rivals(room, id, bo, cy),
      () => write_rivals(room, id, cy, bo),
    )

    room.move_to(id, :judging)
    _ = judge_all(di, id, "BAC")
    room.move_to(id, :checking)
    room.remove("Bo")
    room.withhold(id, "Crows.")
    room.move_to(id, :judging)
    expect next_pair(ann, id) is not none
    if shares_feedback { room.share(id) }
    try_to_start_round(ann, id)
  })
}

test "a removal, a hidden reason and a withheld rival give no judge away" {
  set_time_limit(5m)
  two_worlds.run(play, worlds => {
    Duel { room, id, ann, ed, .. } = Duel()
    flo = room.enroll("Flo")
    _ = worlds.secretly_either(
      owner: room.teacher,
      outsiders: [ann],
      () => disagree(room, id, ed, flo),
      () => disagree(room, id, flo, ed),
    )

    room.remove("Ed")
    room.hide(id, "B beats A")
    room.withhold(id, "Bells.")
    room.share(id)
  })
}

test "a student can't tell what a withheld piece says, even if theirs has met it" {
  set_time_limit(5m)
  shares_feedback = each(false, true)
  two_worlds.run(play, worlds => {
    room = Room()
    id = room.set_task()
    (ann, _) = (room.writer("Ann", id, "Apples."), room.writer("Cy", id, "Crows."))
    (bo, ed) = (room.enroll("Bo"), room.enroll("Ed"))

    // One sorts before Cy's piece, and the other after it.
    _ = worlds.secretly_either(
      owner: room.teacher,
      outsiders: [ann],
      () => bo.post_call(Server.writing.hand_in(id, Edit.of("", "Bo wrote this."))),
      () => bo.post_call(Server.writing.hand_in(id, Edit.of("", "Dust."))),
    )

    room.move_to(id, :judging)
    give_every_verdict(ed, id)
    room.withhold(id, bo.send(Server.writing.own_piece(id)).text)
    expect next_pair(ann, id) is none
    if shares_feedback { room.share(id) }
    try_to_start_round(ann, id)
  })
}

test "a writer can't tell what a hidden reason says" {
  set_time_limit(5m)
  two_worlds.run(play, worlds => {
    Duel { room, id, ann, ed, .. } = Duel()
    expect judge_all(room.enroll("Flo"), id, "BA") == ["B beats A"]

    // One sorts before Flo's reason, and the other after it.
    _ = worlds.secretly_either(
      owner: room.teacher,
      outsiders: [ann],
      () => be_unkind(room, id, ed, "Awful."),
      () => be_unkind(room, id, ed, "Dull and too long."),
    )

    room.share(id)
  })
}

fn be_unkind(room: Room, task_id: Str, critic: TestClient, reason: NewReason) -> Reply {
  pair = next_pair(critic, task_id) else panic("there are two pieces")
  side: judging.Side = if pair.left == "Bells." { :left } else { :right }
  critic.send(Server.judging.judge(task_id, pair.id, side, reason))
  room.hide(task_id, reason)
  any_reply(room)
}

// Ed and Flo each judge Ann's piece, and one of them is struck out.
test "a writer can't tell whose verdicts were struck out" {
  set_time_limit(5m)
  two_worlds.run(play, worlds => {
    Duel { room, id, ann, ed, .. } = Duel()
    flo = room.enroll("Flo")
    _ = worlds.secretly_either(
      owner: room.teacher,
      outsiders: [ann],
      () => {
        _ = disagree(room, id, ed, flo)
        strike(room, id, "Ed")
      },
      () => {
        _ = disagree(room, id, flo, ed)
        strike(room, id, "Flo")
      },
    )

    room.share(id)
  })
}

test "a judge can't tell that their own verdicts were struck out" {
  set_time_limit(5m)
  two_worlds.run(play, worlds => {
    Contest { room, id, ann, .. } = Contest()
    give_verdict(ann, id)
    _ = worlds.secretly(owner: room.teacher, outsiders: [ann], () => strike(room, id, "Ann"))
    try_to_start_round(ann, id)
  })
}

fn strike(room: Room, task_id: Str, name: Str) -> Reply {
  room.strike(task_id, name)
  any_reply(room)
}

test "a removed student can't tell how their piece did, or that feedback was shared" {
  set_time_limit(5m)
  two_worlds.run(play, worlds => {
    Duel { room, id, ann, ed, .. } = Duel()
    room.remove("Ann")
    _ = worlds.secretly(owner: room.teacher, outsiders: [ann], () => {
      _ = judge_all(ed, id, "AB")
      room.share(id)
      any_reply(room)
    })
  })
}

test "a writer can't tell how their piece did in the checking, or if the judging is reopened" {
  set_time_limit(5m)
  is_checking = each(false, true)
  two_worlds.run(play, worlds => {
    Duel { room, id, ann, ed, .. } = Duel()
    flo = room.enroll("Flo")
    _ = worlds.secretly(owner: room.teacher, outsiders: [ann], () => {
      _ = judge_all(ed, id, "AB")
      room.move_to(id, :checking)
      room.move_to(id, :judging)
      _ = judge_all(flo, id, "AB")
      any_reply(room)
    })

    if is_checking { room.move_to(id, :checking) }
  })
}

// ## Second drafts

type Reached = dealt | judged | shared

// Here it's Di who calls every route.
test "a judge can't tell which of a classmate's drafts is the newer" {
  set_time_limit(5m)
  reached: Reached = each(:dealt, :judged, :shared)
  two_worlds.run(play, worlds => {
    room = Room()
    first_id = room.set_task(pairs_each: 3)
    (ann, di) = (room.enroll("Ann"), room.enroll("Di"))
    (bo, cy) = (room.writer("Bo", first_id, "Bells."), room.writer("Cy", first_id, "Crows."))
    first = Contest { room: copy room, id: copy first_id, ann, bo, cy, di: copy di }
    _ = worlds.secretly_either(
      owner: room.teacher,
      outsiders: [di],
      () => write_twice(first, "Apples.", "Ripe apples."),
      () => write_twice(first, "Ripe apples.", "Apples."),
    )

    id = round_of(room, first_id)
    room.move_to(id, :judging)
    expect next_pair(di, id) is not none
    if reached is not :dealt { give_verdict(di, id) }
    if reached is :shared { room.share(id) }
  })
}

fn write_twice(first: Contest, first_draft: Text, second_draft: Text) -> Reply {
  hand_in(first.ann, first.id, first_draft)
  hand_in(first.ann, first.start_round().id, second_draft)
  any_reply(first.room)
}

fn round_of(room: Room, task_id: Str) -> Text {
  room.teacher.send(Server.writing_tasks.one(task_id)).round_id else panic("it has a round")
}

test "a judge can't tell whose drafts they're dealt, or who didn't redraft" {
  set_time_limit(5m)
  two_worlds.run(play, worlds => {
    room = Room()
    first_id = room.set_task()
    (ann, bo, cy) = (room.writer("Ann", first_id, "Apples."), room.enroll("Bo"), room.enroll("Cy"))
    _ = worlds.secretly_either(
      owner: room.teacher,
      outsiders: [ann],
      () => redraft_bells(room, first_id, bo, cy),
      () => redraft_bells(room, first_id, cy, bo),
    )

    id = round_of(room, first_id)
    room.move_to(id, :judging)
    expect next_pair(ann, id) is not none
  })
}

fn redraft_bells(room: Room, task_id: Str, writer: TestClient, other: TestClient) -> Reply {
  _ = write_rivals(room, task_id, writer, other)
  room.share(task_id)
  hand_in(writer, room.teacher.send(Server.writing_tasks.start_round(task_id)), "Loud bells.")
  any_reply(room)
}

test "a writer can't tell how a classmate's drafts did in the round" {
  set_time_limit(5m)
  two_worlds.run(play, worlds => {
    Contest { room, id, ann, di, .. } = Contest.three_writers().redrafted("AB")
    _ = judge_drafts(ann, id, "B")
    _ = worlds.secretly_either(
      owner: room.teacher,
      outsiders: [ann],
      () => {
        _ = judge_drafts(di, id, "AB")
        any_reply(room)
      },
      () => {
        _ = judge_drafts(di, id, "A")
        any_reply(room)
      },
    )

    room.share(id)
  })
}

// ## Handing over

// Here it's Tess who calls every route, once the class is Uma's. Joining is left out, since the
// code makes a student of whoever has it. handing_over.tests covers that.
test "the old teacher can't tell what happens in the class afterwards" {
  set_time_limit(5m)
  two_worlds.run(play, except: ["POST /_calls/classes/join"], worlds => {
    Duel { room, id, ed, .. } = Duel()
    _ = invited("Uma", :teacher)
    umas = room.hand_to("Uma")
    _ = worlds.secretly(owner: umas.teacher, outsiders: [room.teacher], () => {
      _ = judge_all(ed, id, "AB")
      umas.share(id)
      any_reply(umas)
    })
  })
}
