import test_tabs { css }
import server/scenarios
import ./classroom { Room }
import ./main { play }
import ./people { invited }
import ./classes

with scenarios

test "a teacher sets a task, and the class sees it above the older ones" with test_tabs {
  play(() => {
    room = Room()
    _ = room.set_task()
    tab = room.teacher.open_tab("/classes/{room.id}")
    tab.click("Set a task")
    tab.type("Title", "Endings")
    tab.type("What should they write?", "End a story.")
    tab.type("Word limit", "0")
    tab.click("Set the task")
    expect tab.is_visible("Choose from 1 to 2,000 words.")
    tab.type("Word limit", "80")
    tab.click("Set the task")
    expect tab.texts(css("h1")) == ["Endings"]

    student = room.enroll("Ann").open_tab("/classes/{room.id}")
    expect student.texts(css(".task-card h2")) == ["Endings", "Openings"]
    student.click("Endings")
    expect student.is_visible("End a story.") and student.is_visible("Up to 80 words")
    expect not student.is_visible("Task options")
  })
}

test "a teacher edits a task, and deletes it" with test_tabs {
  play(() => {
    room = Room()
    tab = room.teacher.open_tab("/tasks/{room.set_task()}")
    tab.click("Task options")
    tab.click("Edit the task")
    tab.type("Title", "First lines")
    tab.click("Save")
    expect tab.texts(css("h1")) == ["First lines"]
    tab.click("Task options")
    tab.click("Delete the task")
    tab.click("Delete")
    expect tab.address() == "/classes/{room.id}" and tab.count(css(".task-card")) == 0
  })
}

test "a student can't change a task, and an outsider can't even see it" with test_tabs {
  play(() => {
    room = Room()
    task = room.teacher.send(Server.writing_tasks.one(room.set_task()))
    (ann, (ulla, _)) = (room.enroll("Ann"), invited("Ulla", :admin))
    for (person, kind) in [
      (ann, calls.CallErrorKind.forbidden),
      (copy ulla, calls.CallErrorKind.not_found),
    ] {
      expect person.send(Server.writing_tasks.set(room.id, task.brief)) fails e and e.kind == kind
      expect person.send(
        Server.writing_tasks.update(task.id, Edit.of(task.brief, task.brief))
      ) fails e and e.kind == kind
      expect person.send(
        Server.writing_tasks.move_to(task.id, Seen.of(task.stage), :judging)
      ) fails e and e.kind == kind
      expect person.send(Server.writing_tasks.delete(Seen.of(task))) fails e and e.kind == kind
    }

    expect ann.open_tab("/tasks/{task.id}/edit").is_visible("That's only for the class's teacher.")
    expect ann.send(Server.classes.taught_name(room.id)) fails e and e.kind is :forbidden
    expect ulla.send(Server.writing_tasks.one(task.id)) fails e and e.kind is :not_found
  })
}

test "a teacher takes a task through its stages, and back" with test_tabs {
  play(() => {
    room = Room()
    tab = room.teacher.open_tab("/tasks/{room.set_task()}")
    moves = [
      ("Close the writing", "Start the judging", "Judging"),
      ("End the judging", "Start the checking", "Checking"),
      ("Task options", "Reopen the judging", "Judging"),
      ("Task options", "Reopen the writing", "Writing"),
    ]

    for (first_press, second_press, stage) in moves {
      tab.click(first_press)
      tab.click(second_press)
      expect tab.texts(css(".stages [aria-current]")) == [stage]
    }
  })
}

test "a teacher is told that sharing is final, and is then offered no way back" with test_tabs {
  play(() => {
    room = Room()
    task_id = room.set_task()
    room.move_to(task_id, :judging)
    room.move_to(task_id, :checking)
    tab = room.teacher.open_tab("/tasks/{task_id}")
    tab.click("Share the feedback")
    expect tab.has_text(css("dialog"), "Sharing is final")
    expect room.teacher.send(Server.writing_tasks.one(task_id)).stage is :checking
    tab.click("Share it")
    expect tab.texts(css(".stages [aria-current]")) == ["Feedback"]
    tab.click("Task options")
    expect tab.texts(css("[role=menuitem]")) == ["Edit the task", "Delete the task"]

    // Nobody handed in, so there's no feedback to lose.
    tab.click("Delete the task")
    tab.click("Delete")
    expect tab.address() == "/classes/{room.id}" and tab.count(css(".task-card")) == 0
  })
}

test "a task can't skip a stage, or be moved from a screen that's behind" {
  play(() => {
    room = Room()
    task_id = room.set_task()
    for stage in [Stage.checking, Stage.feedback] {
      expect room.move_to(task_id, stage) fails e
        and e.message == "A task moves one stage at a time."
    }

    room.move_to(task_id, :judging)
    room.move_to(task_id, :checking)
    closing = Server.writing_tasks.move_to(task_id, Seen.of(Stage.writing), :judging)
    expect room.teacher.send(closing) fails e and e.code == "changed_elsewhere"
  })
}
