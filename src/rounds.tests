// Starting a round of second drafts.
import calls { Edit, Seen }
import tasks
import test_tabs { css }
import server/scenarios { wait }
import ./agenda
import ./briefs { Brief }
import ./classroom { Contest, Room, hand_in }
import ./main { play }
import ./people { invited }
import ./writing_tasks { TaskDetails }

with scenarios

fn details_of(room: Room, task_id: Str) -> TaskDetails {
  room.teacher.send(Server.writing_tasks.one(task_id))
}

test "only its teacher starts a task's round, and only once it's shared" {
  play(() => {
    Contest { room, id, ann, .. } = Contest.three_writers()
    starting = Server.writing_tasks.start_round(id)
    room.move_to(id, :checking)
    expect room.teacher.send(starting) fails e
      and e.message == "Share the feedback before second drafts begin."

    room.share(id)
    expect ann.send(starting) fails e and e.kind is :forbidden
    expect invited("Eve", :teacher).0.send(starting) fails e and e.kind is :not_found
    expect invited("Ulla", :admin).0.send(starting) fails e and e.kind is :not_found

    round = details_of(room, room.teacher.send(starting))
    expect round.stage is :writing and round.brief == details_of(room, id).brief
    expect (round.brief.word_limit, round.brief.pairs_each) == (10, 3)
    expect round.first_task_id == id and details_of(room, id).round_id == round.id
  })
}

test "a task has one round, which can be deleted and started again until a draft is in" {
  play(() => {
    first = Contest.three_writers()
    Contest { room, id, ann, .. } = first.start_round()
    expect first.start_round() fails e
      and e.message == "This task already has its round of second drafts."

    room.teacher.send(Server.writing_tasks.delete(Seen.of(details_of(room, id))))
    expect details_of(room, first.id).round_id is none
    again = first.start_round().id
    hand_in(ann, again, "Ripe apples.")
    expect room.teacher.send(Server.writing_tasks.delete(Seen.of(details_of(room, again)))) fails e
      and e.message == "A piece has been handed in, so this task can't be deleted."
  })
}

test "neither a round nor a task with no pieces can have a round" {
  play(() => {
    round = Contest.three_writers().start_round()
    hand_in(round.ann, round.id, "Ripe apples.")
    expect round.start_round() fails e and e.message == "Second drafts can't be redrafted again."
    expect Contest { ..round, id: round.room.set_task() }.start_round() fails e
      and e.message == "Nobody handed in a piece, so there's nothing to redraft."
  })
}

test "two starts at once make one round" {
  play(() => {
    Contest { room, id, .. } = Contest.three_writers()
    room.share(id)
    starting = Server.writing_tasks.start_round(id)
    simulate(only: [], () => {
      statuses = tasks.map_index(2, _ => room.teacher.post_call(starting).status())
      expect statuses.count(it => it == 200) == 1
      expect room.teacher.send(Server.agenda.of_class(room.id)).size == 2
    })
  })
}

test "editing a round leaves its first task alone, and it's still a round" with test_tabs {
  play(() => {
    first = Contest.three_writers()
    Contest { room, id, .. } = first.start_round()
    brief = details_of(room, id).brief
    change = Edit.of(brief, Brief { ..brief, title: "Again", word_limit: 1 })
    _ = room.teacher.send(Server.writing_tasks.update(id, change))
    expect details_of(room, id).brief.title == "Again" and details_of(room, first.id).brief == brief
    expect details_of(room, id).first_task_id == first.id
    expect room.teacher.open_tab("/tasks/{id}/edit")
      .has_text(css("form"), "each writer gets about 3 verdicts")
  })
}

test "a round is marked wherever it's listed, and it and its first task link to each other"
    with test_tabs {
  play(() => {
    Contest { room, id, ann, .. } = Contest.three_writers()
    room.share(id)
    board = room.teacher.open_tab("/tasks/{id}")
    board.click("Start second drafts")
    board.click("Start the round")
    round_id = details_of(room, id).round_id else panic("it has started")
    expect board.address() == "/tasks/{round_id}"

    for person in [copy room.teacher, copy ann] {
      tab = person.open_tab("/")
      expect tab.texts(css(".class-card li > div")) == ["Openings Second drafts", "Openings"]
      tab.click("Fiction")
      expect tab.texts(css(".task-card .badge")) == ["Second drafts", "Writing", "Feedback"]
      tab.visit("/tasks/{id}")
      expect not tab.is_visible("Second drafts") and not tab.is_visible("Start second drafts")
      tab.click("Go to the second drafts")
      expect tab.address() == "/tasks/{round_id}" and tab.is_visible("Second drafts")
      wait(1s)
      tab.click("Go to the first task")
      expect tab.address() == "/tasks/{id}"
    }

    room.share(round_id)
    expect not room.teacher.open_tab("/tasks/{round_id}").is_visible("Start second drafts")
  })
}
