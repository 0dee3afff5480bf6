// Each of these plays a scene in two worlds that differ only in a secret. Ann then calls every
// route, including any that's added later, and the test fails if she's sent anything different.
import server/scenarios { Reply, TestClient }
import server/two_worlds
import ./classroom { Contest, Room, hand_in, judge_all }
import ./main { play }
import ./classes

with scenarios

// A secret step has to end in a reply, and any will do.
fn any_reply(room: Room) -> Reply { room.teacher.post_call(Server.classes.one(room.id)) }

test "a student can't tell who wrote the pieces that they judge or meet" {
  set_time_limit(5m)
  shares_feedback = each(false, true)
  two_worlds.run(play, worlds => {
    room = Room()
    id = room.set_task()
    (ann, bo, cy) = (room.writer("Ann", id, "Apples."), room.enroll("Bo"), room.enroll("Cy"))
    ed = room.enroll("Ed")
    _ = worlds.secretly_either(
      owner: room.teacher,
      outsiders: [ann],
      () => write_rivals(room, id, bo, cy),
      () => write_rivals(room, id, cy, bo),
    )

    room.move_to(id, :judging)
    _ = (judge_all(ann, id, "ABC"), judge_all(ed, id, "BAC"))
    if shares_feedback { room.move_to(id, :feedback) }
  })
}

fn write_rivals(room: Room, task_id: Str, first: TestClient, second: TestClient) -> Reply {
  hand_in(first, task_id, "Bells.")
  hand_in(second, task_id, "Crows.")
  any_reply(room)
}

test "a writer can't tell who judged their piece" {
  set_time_limit(5m)
  two_worlds.run(play, worlds => {
    room = Room()
    id = room.set_task()
    (ann, _) = (room.writer("Ann", id, "Apples."), room.writer("Bo", id, "Bells."))
    (ed, flo) = (room.enroll("Ed"), room.enroll("Flo"))
    room.move_to(id, :judging)
    _ = worlds.secretly_either(
      owner: room.teacher,
      outsiders: [ann],
      () => disagree(room, id, ed, flo),
      () => disagree(room, id, flo, ed),
    )

    room.move_to(id, :feedback)
  })
}

fn disagree(room: Room, task_id: Str, fan: TestClient, critic: TestClient) -> Reply {
  _ = (judge_all(fan, task_id, "AB"), judge_all(critic, task_id, "BA"))
  any_reply(room)
}

test "a writer can't tell how the other pieces did against each other" {
  set_time_limit(5m)
  two_worlds.run(play, worlds => {
    Contest { room, id, ann, bo, .. } = Contest()

    // Ann's piece loses twice either way.
    _ = worlds.secretly_either(
      owner: room.teacher,
      outsiders: [ann],
      () => {
        _ = judge_all(bo, id, "CDA")
        any_reply(room)
      },
      () => {
        _ = judge_all(bo, id, "DCA")
        any_reply(room)
      },
    )

    room.move_to(id, :feedback)
  })
}
