import calls { Edit, Seen }
import server/access_test { Customer }
import server/scenarios { TestClient, anonymous }
import server/two_worlds
import ./account { joined, signed_in }
import ./classes
import ./classroom { Room, hand_in, judge_all }
import ./main { play }
import ./moderation
import ./people { invited }
import ./results
import ./roster
import ./writing_tasks

// This fails if a user can see or change what's another's, or use what's only for staff. It finds
// each export by itself. If the app is meant to share something, list that here.
test "each route keeps users apart" with scenarios {
  set_time_limit(5m)
  access_test.run(play, set_up_users, [
    :shared("/_calls/account/join"),
    :shared("/_calls/reset/*"),
    :shared_input("/_calls/classes/join", "code"),    // A code works for whoever has it.
    :shared_input("/_calls/people/invite", "email"),  // Any teacher can renew an invitation.
  ])
}

// The test above lets a `:shared` route send anything. This one plays a scene twice, changing only
// a secret, and fails if any route then sends an outsider something different. secrets.tests has
// more.
test "a student can't tell what another member's email address is" with scenarios {
  set_time_limit(5m)
  two_worlds.run(play, worlds => {
    (admin, (bo, _)) = (signed_in("admin"), invited("bo"))
    _ = worlds.secretly_either(
      owner: admin,
      outsiders: [bo, anonymous()],
      () => admin.post_call(Server.people.invite("Ann", "ann@example.com", :student)),
      () => admin.post_call(Server.people.invite("Ann", "amy@example.com", :student)),
    )

    // Bo also makes the calls that the test couldn't work out by itself.
    room = Room()
    task_id = room.set_task()
    _ = bo.send(Server.classes.join(room.code))
    expect bo.send(Server.classes.rename(room.id, Edit.of("Fiction", "Recess"))) fails _
    expect bo.send(Server.writing_tasks.start_round(task_id)) fails _
    hand_in(bo, task_id, "Bells.")
    _ = (room.writer("Cy", task_id, "Crows."), room.writer("Di", task_id, "Dust."))
    room.move_to(task_id, :judging)
    _ = judge_all(bo, task_id, "CD")
  })
}

// List what a lower role may use after `except`, so that a route that's added later is refused too.
const only_for_admins =
  "/_calls/people/* except /_calls/people/invite /_calls/people/roles_to_offer"

// This is called for each of two classes, on one server. If the test can't make an export work, it
// prints a line to add here, and a release waits for that.
fn set_up_users(name: Str) -> Customer {
  (student, signed_out, admin) = (joined(name), joined("old-{name}"), signed_in("admin"))
  expect signed_out.post("/_calls/sign_out", "").status() == 204
  ((teacher, _), (leaver, leaver_id)) =
    (invited("teacher-{name}", :teacher), invited("left-{name}", :teacher))
  teacher.send(Server.people.invite("late-{name}", "late-{name}@example.com", :student))
  admin.send(Server.people.invite("head-{name}", "head-{name}@example.com", :admin))
  admin.send(Server.people.set_role(leaver_id, :teacher))
  admin.send(Server.people.set_disabled(leaver_id, false))
  _ = leaver.send(Server.classes.start("Class of left-{name}"))
  spare_id = teacher.send(Server.classes.start("Spare class of {name}"))
  teacher.send(Server.classes.hand_over(spare_id, "left-{name}@example.com"))
  class_id = teacher.send(Server.classes.start("Class of {name}"))
  code = teacher.send(Server.roster.of_class(class_id)).code
  _ = student.send(Server.classes.join(code))
  room = Room { id: class_id, code, teacher: copy teacher }
  (second, judge) = (room.enroll("second-{name}"), room.enroll("judge-{name}"))
  set_up_tasks(room, name, [copy student, copy second], judge)
  admin.send(Server.people.withdraw(people.id_of(admin, "late-{name}")))
  Customer {
    people: [copy teacher, copy student, second, judge],
    staff: [copy admin],
    refused: [
      (signed_out, "/_calls/account/my_name"),
      (teacher, only_for_admins),
      (student, "/_calls/people/* /_calls/roster/* /_calls/results/* /_calls/moderation/*"),
    ],
    leavers: [(leaver, admin.new_call(Server.people.set_disabled(leaver_id, true)))],
  }
}

// Leaves a task at each stage, and a round of the one that's shared.
fn set_up_tasks(room: Room, name: Str, writers: [TestClient], judge: TestClient) {
  for stage in writing_tasks.Stage.all.reversed() {
    task_id = room.set_task()
    for i, writer in writers { hand_in(writer, task_id, "{i} is a piece of {name}.") }
    if stage is :writing { continue }
    room.move_to(task_id, :judging)
    _ = judge_all(judge, task_id, "01")
    if stage is :judging { continue }
    room.move_to(task_id, :checking)
    if stage is :checking { continue }
    room.move_to(task_id, :feedback)
    piece_id = room.teacher.send(Server.results.order(task_id))[0].id
    verdict_id = room.teacher.send(Server.results.verdicts(task_id))[0].id
    room.teacher.send(Server.moderation.withhold_piece(task_id, piece_id, false))
    room.teacher.send(Server.moderation.hide_reason(task_id, verdict_id, false))
    room.strike(task_id, "judge-{name}", is_struck: false)
    round_id = room.teacher.send(Server.writing_tasks.start_round(task_id))
    hand_in(writers[0], round_id, "This is a second draft of {name}.")
    _ = room.teacher.send(Server.results.first_order(round_id))
  }

  spare = room.teacher.send(Server.writing_tasks.one(room.set_task()))
  room.teacher.send(Server.writing_tasks.delete(Seen.of(spare)))
}
