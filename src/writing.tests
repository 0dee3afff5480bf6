import calls { Edit, Seen }
import test_tabs { css }
import server/scenarios { becomes_true, kill, start, stored_rows, wait }
import ./account { joined }
import ./classroom { Room }
import ./main { play }
import ./writing_tasks

with scenarios

test "a student is held to the word limit, hands in, and revises" with test_tabs {
  play(() => {
    room = Room()
    (task_id, ann) = (room.set_task(), room.enroll("Ann"))
    tab = ann.open_tab("/tasks/{task_id}")
    tab.type("Your piece", "word ".repeat(11))
    expect tab.is_visible("11 of 10 words")
    tab.click("Hand it in")
    expect tab.is_visible("That's 11 words, and the limit is 10.")
      and tab.is_visible("Not handed in yet")
    tab.type("Your piece", "word ".repeat(10))
    tab.click("Hand it in")
    expect tab.is_visible("Handed in")

    tab.type("Your piece", "It was snowing.")
    expect tab.is_visible("3 of 10 words") and tab.is_visible("Changes not handed in")
    tab.click("Hand in this version")
    expect ann.send(Server.writing.own_piece(task_id)).text == "It was snowing."
    expect room.enroll("Bo").send(Server.writing.own_piece(task_id)).text == ""
  })
}

test "a draft lasts through a reload, and a piece through a lost reply and a restart"
    with test_tabs {
  play(() => {
    room = Room()
    (task_id, ann) = (room.set_task(), room.enroll("Ann"))
    tab = ann.open_tab("/tasks/{task_id}")
    tab.type("Your piece", "It was snowing.")
    wait(5s)
    tab.reload()
    expect tab.value("Your piece") == "It was snowing."
    tab.set_network(:lost_reply(1))
    tab.click("Hand it in")
    expect becomes_true(45s, () => tab.is_visible("Handed in"))
    kill()
    start([])
    expect ann.send(Server.writing.own_piece(task_id)).text == "It was snowing."
  })
}

test "the longest piece in plain letters is handed in smoothly after a lost reply" with test_tabs {
  play(() => {
    room = Room()
    (task_id, ann) = (room.set_task(), room.enroll("Ann"))
    tab = ann.open_tab("/tasks/{task_id}")
    tab.paste("Your piece", "a".repeat(20_000))
    tab.set_network(:lost_reply(1))
    tab.click("Hand it in")
    wait(45s)
    tab.type("Your piece", "Shorter.")
    tab.click("Hand in this version")
    expect ann.send(Server.writing.own_piece(task_id)).text == "Shorter."
  })
}

test "a blank piece, a huge one and one from a screen that's behind are refused" {
  play(() => {
    room = Room()
    (task_id, ann) = (room.set_task(), room.enroll("Ann"))
    for text in [" \u{a0}".repeat(2), "\u{200b} \u{3164}", "a".repeat(20_001)] {
      expect classroom.hand_in(ann, task_id, text) fails e
        and e.message.starts_with("Write something")
    }

    classroom.hand_in(ann, task_id, "From my laptop.")
    expect classroom.hand_in(ann, task_id, "From my phone.") fails e
      and e.code == "changed_elsewhere"
  })
}

test "handing in a huge piece again and again doesn't pile up copies of it" {
  play(() => {
    room = Room()
    (task_id, text) = (room.set_task(), "🍏".repeat(20_000))
    ann = room.writer("Ann", task_id, text)
    bytes_before = stored_rows().sum(it => it.value.size)
    for _ in 0..5 {
      _ = ann.send(Server.writing.hand_in(task_id, Edit.of(text, text)))
    }

    expect stored_rows().sum(it => it.value.size) < bytes_before + text.size
  })
}

test "neither the teacher nor a stranger can hand in" {
  play(() => {
    room = Room()
    task_id = room.set_task()
    expect classroom.hand_in(room.teacher, task_id, "Mine.") fails e and e.kind is :forbidden
    expect classroom.hand_in(joined("Mal"), task_id, "Mine.") fails e and e.kind is :not_found
  })
}

test "a task can't be deleted once a piece is in" {
  play(() => {
    room = Room()
    task = room.teacher.send(Server.writing_tasks.one(room.set_task()))
    classroom.hand_in(room.enroll("Ann"), task.id, "Mine.")
    expect room.teacher.send(Server.writing_tasks.delete(Seen.of(task))) fails e
      and e.message == "A piece has been handed in, so this task can't be deleted."
  })
}

test "a version that arrives after the close is refused, and its writer is told" with test_tabs {
  play(() => {
    room = Room()
    (task_id, ann) = (room.set_task(), room.enroll("Ann"))
    classroom.hand_in(ann, task_id, "In time.")
    tab = ann.open_tab("/tasks/{task_id}")
    tab.type("Your piece", "Too late.")
    tab.set_network(:late_request(2s))
    tab.click("Hand in this version")
    room.move_to(task_id, :judging)
    wait(10s)
    expect tab.has_text(css("body"), "Your teacher has closed the writing")
    expect tab.has_text(css("body"), "Too late.")
    expect ann.send(Server.writing.own_piece(task_id)).text == "In time."
  })
}
