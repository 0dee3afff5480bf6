// Handing a class over to a colleague.
import calls { Seen }
import tasks
import test_tabs { BrowserTab, css }
import server/scenarios { TestClient, becomes_true, kill, start, wait }
import ./account { joined, signed_in }
import ./briefs { Brief }
import ./classes
import ./classroom { Contest, Room, feedback_of, hand_in, next_pair, order_of }
import ./judging
import ./main { play }
import ./people { invited }
import ./results
import ./roster
import ./writing_tasks

with scenarios

const refusal = "Enter the address of another teacher or an admin, who has an active account and has never joined this class as a student."

fn colleague(name: Str) -> TestClient { invited(name, :teacher).0 }

fn classes_of(client: TestClient) -> List<Text> {
  client.send(Server.classes.mine()).map(it => Text(it.name))
}

fn expect_refused(room: Room, email: Str) {
  expect room.teacher.send(Server.classes.hand_over(room.id, email)) fails e
    and e.kind is :invalid
    and e.message == refusal
  expect room.teacher.send(Server.classes.one(room.id)).is_teacher
}

test "the colleague gets just that class, with its code, its roster and its removals" {
  play(() => {
    Contest { room, ann, di, .. } = Contest.three_writers()
    (tess, uma, ed) = (copy room.teacher, colleague("Uma"), joined("Ed"))
    _ = tess.send(Server.classes.start("Poetry"))
    room.remove("Di")
    (listing, emails) = (Server.roster.of_class(room.id), Server.roster.emails(room.id))
    seen = (tess.send(listing), tess.send(emails))

    tess.send(Server.classes.hand_over(room.id, " Uma@Example.com "))
    expect classes_of(tess) == ["Poetry"] and classes_of(uma) == ["Fiction"]
    expect ann.send(Server.classes.one(room.id)).teacher == "Uma"
    expect (uma.send(listing), uma.send(emails)) == seen

    expect ed.send(Server.classes.join(room.code)) == room.id
    expect di.send(Server.classes.join(room.code)) fails e and e.kind is :forbidden
    di_id = Room { ..room, teacher: copy uma }.id_of("Di")
    uma.send(Server.roster.set_removed(room.id, di_id, false))
    expect di.send(Server.classes.join(room.code)) == room.id
  })
}

test "a student keeps their open pair, and the new teacher finishes the task" {
  play(() => {
    Contest { room, id, di, .. } = Contest.three_writers()
    (uma, pair) = (colleague("Uma"), next_pair(di, id) else never)
    umas = room.hand_to("Uma")
    expect di.send(Server.judging.turn(id)).pair == pair
    di.send(Server.judging.judge(id, pair.id, :left, "Vivid."))
    expect uma.send(Server.results.verdicts(id)).size == 4
    umas.move_to(id, :checking)
  })
}

test "an address that can't take the class is refused in the same words, whatever the reason" {
  play(() => {
    room = Contest.three_writers().room
    (admin, (_, vic_id), _) = (signed_in("admin"), invited("Vic", :teacher), joined("Ed"))
    admin.send(Server.people.set_disabled(vic_id, true))
    admin.send(Server.people.invite("Wyn", "wyn@example.com", :teacher))
    for name in ["nobody", "ed", "ann", "vic", "wyn", "tess", "TESS"] {
      expect_refused(room, "{name}@example.com")
    }

    for text in ["", " ", "admin", "a".repeat(100_000)] { expect_refused(room, text) }

    admin.send(Server.people.set_disabled(vic_id, false))
    room.teacher.send(Server.classes.hand_over(room.id, "\u{a0}vic@example.com\t"))
    expect classes_of(signed_in("Vic")) == ["Fiction"]
  })
}

test "a colleague who has joined the class can't be handed it, even once they're removed" {
  (has_written, is_removed) = (each(false, true), each(false, true))
  play(() => {
    (room, uma) = (Room(), colleague("Uma"))
    task_id = room.set_task()
    _ = uma.send(Server.classes.join(room.code))
    if has_written { hand_in(uma, task_id, "Umbrellas.") }
    if is_removed { room.remove("Uma") }
    expect_refused(room, "uma@example.com")

    // That's no bar to another class.
    poetry_id = room.teacher.send(Server.classes.start("Poetry"))
    room.teacher.send(Server.classes.hand_over(poetry_id, "uma@example.com"))
    expect uma.send(Server.classes.one(poetry_id)).is_teacher
  })
}

test "only its teacher hands a class over, and an admin can be handed one" {
  play(() => {
    Contest { room, id, ann, .. } = Contest.three_writers()
    (uma, vic, admin) = (colleague("Uma"), colleague("Vic"), signed_in("admin"))

    // The answer doesn't depend on the address, so they can't look anyone up either.
    for email in ["vic@example.com", "nobody@example.com"] {
      handing = Server.classes.hand_over(room.id, email)
      expect ann.send(handing) fails e and e.kind is :forbidden
      expect uma.send(handing) fails e and e.kind is :not_found
      expect admin.send(handing) fails e and e.kind is :not_found
    }

    expect classes_of(vic).is_empty()
    expect order_of(room.hand_to("admin"), id) == ["1 Bo 2/2", "2 Cy 1/2", "3 Ann 0/2"]
  })
}

test "the new teacher can hand it on, and can't join it, and the old one can join as anyone can" {
  play(() => {
    (room, uma, vic) = (Room(), colleague("Uma"), colleague("Vic"))
    task_id = room.set_task()
    vics = room.hand_to("Uma").hand_to("Vic")
    expect classes_of(uma).is_empty() and classes_of(vic) == ["Fiction"]
    expect vic.send(Server.classes.join(room.code)) fails e and e.kind is :forbidden

    _ = room.teacher.send(Server.classes.join(room.code))
    expect room.teacher.send(Server.results.order(task_id)) fails e and e.kind is :forbidden
    expect_refused(vics, "tess@example.com")
  })
}

test "of two hand-overs at once, one is accepted, and it outlasts a restart" {
  play(() => {
    room = Contest.three_writers().room
    (names, colleagues) = (["uma", "vic"], [colleague("Uma"), colleague("Vic")])
    simulate(only: [], () => {
      statuses = tasks.map_index(2, i => {
        room.teacher.post_call(Server.classes.hand_over(room.id, "{names[i]}@example.com")).status()
      })

      expect statuses.sorted() == [200, 404]
      expected = statuses.map(it => Int(it == 200))
      expect colleagues.map(it => classes_of(it).size) == expected
      kill()
      start([])
      expect colleagues.map(it => classes_of(it).size) == expected
      expect classes_of(room.teacher).is_empty()
    })
  })
}

test "a colleague who joins as the class is handed to them is its student or its teacher" {
  play(() => {
    (room, uma) = (Room(), colleague("Uma"))
    simulate(only: [], () => {
      statuses = tasks.map_index(2, i => if i == 0 {
        room.teacher.post_call(Server.classes.hand_over(room.id, "uma@example.com")).status()
      } else {
        uma.post_call(Server.classes.join(room.code)).status()
      })

      is_teacher = uma.send(Server.classes.one(room.id)).is_teacher
      expect statuses == if is_teacher { [200, 403] } else { [400, 200] }
      teacher = if is_teacher { copy uma } else { copy room.teacher }
      expect teacher.send(Server.roster.of_class(room.id)).students.size == Int(not is_teacher)
    })
  })
}

// ## On the page

fn begin_handing_over(room: Room, email: Str) -> BrowserTab {
  tab = room.teacher.open_tab("/classes/{room.id}")
  tab.click("Hand over")
  tab.type("Your colleague's email", email)
  tab
}

test "the teacher is warned, and is then taken to their list, even if the reply is lost"
    with test_tabs {
  loses_reply = each(false, true)
  play(() => {
    Contest { room, ann, .. } = Contest.three_writers()
    (uma, _) = (colleague("Uma"), room.teacher.send(Server.classes.start("Poetry")))
    (anns_tab, umas_tab) = (ann.open_tab("/classes/{room.id}"), uma.open_tab("/"))
    expect not anns_tab.is_visible("Hand over")

    tab = begin_handing_over(room, " Uma@Example.com ")
    expect tab.has_text(css("dialog"), "You'll lose Fiction at once")
    if loses_reply { tab.set_network(:lost_reply(1)) }
    tab.click("Hand it over")
    expect becomes_true(45s, () => tab.is_visible("You've handed Fiction over."))
    expect tab.address() == "/" and tab.texts(css(".class-card h2")) == ["Poetry"]
    expect not tab.screen().contains("Example.com")

    expect becomes_true(5s, () => anns_tab.is_visible("Taught by Uma"))
    expect becomes_true(5s, () => umas_tab.texts(css(".class-card h2")) == ["Fiction"])
    umas_tab.click("Fiction")
    expect umas_tab.is_visible(room.code)
    expect umas_tab.texts(css(".roster .name")) == ["Ann", "Bo", "Cy", "Di"]
  })
}

test "a refusal is shown in the form, and canceling keeps the class" with test_tabs {
  play(() => {
    (room, _) = (Room(), colleague("Uma"))
    tab = begin_handing_over(room, "umma@example.com")
    tab.click("Hand it over")
    expect tab.has_text(css("dialog"), refusal)
    tab.type("Your colleague's email", "uma@example.com")
    tab.click("Cancel")
    expect tab.count(css("dialog")) == 0 and classes_of(room.teacher) == ["Fiction"]
  })
}

// Returns the status of each of the teacher's calls. The last hands the class to Vic.
fn try_teaching(client: TestClient, class_id: Str, task_id: Str) -> List<Int> {
  replies = [
    client.post_call(Server.results.order(task_id)),
    client.post_call(Server.roster.of_class(class_id)),
    client.post_call(Server.writing_tasks.move_to(task_id, Seen.of(:judging), :checking)),
    client.post_call(Server.writing_tasks.set(class_id, Brief { title: "Ends", prompt: "Stop." })),
    client.post_call(Server.classes.hand_over(class_id, "vic@example.com")),
  ]

  replies.map(it => Int(it.status()))
}

test "the old teacher loses the screens that they had open, until it's handed back" with test_tabs {
  play(() => {
    Contest { room, id, .. } = Contest.three_writers()
    (tess, uma, vic) = (copy room.teacher, colleague("Uma"), colleague("Vic"))
    paths = ["/tasks/{id}", "/tasks/{id}/edit", "/classes/{room.id}", "/classes/{room.id}/new-task"]
    tabs = paths.map(path => tess.open_tab(path))
    expect tabs[0].is_visible("Bells.") and tabs.all(it => it.count(css(".refusal")) == 0)

    begin_handing_over(room, "uma@example.com").click("Hand it over")
    expect becomes_true(5s, () => tabs.all(it => it.count(css(".refusal")) == 1))
    expect not tabs.any(it => it.screen().contains("Bells.") or it.screen().contains(room.code))
    expect try_teaching(tess, room.id, id) == [404, 404, 404, 404, 404]

    uma.send(Server.classes.hand_over(room.id, "tess@example.com"))
    expect try_teaching(uma, room.id, id) == [404, 404, 404, 404, 404]
    expect try_teaching(tess, room.id, id) == [200, 200, 200, 200, 200]
    expect classes_of(vic) == ["Fiction"]
  })
}

test "Back doesn't show the old teacher a task that they had been reading" with test_tabs {
  play(() => {
    Contest { room, id, .. } = Contest.three_writers()
    (tab, _) = (room.teacher.open_tab("/tasks/{id}"), colleague("Uma"))
    tab.click("Fiction")
    tab.click("Hand over")
    tab.type("Your colleague's email", "uma@example.com")
    tab.click("Hand it over")
    tab.back()
    expect tab.address() == "/tasks/{id}" and tab.count(css(".refusal")) == 1
    expect not tab.screen().contains("Bells.")
  })
}

// Returns the task's order, its download and its reasons, as they're shown to the teacher.
fn board_of(room: Room, task_id: Str) -> List<Text> {
  board = room.teacher.open_tab("/tasks/{task_id}")
  order = board.texts(css("main"))
  board.click("Download")
  download = board.downloads().last()?.text() else panic("it was just downloaded")
  board.click("Reasons")
  order + [download] + board.texts(css("main"))
}

test "the new teacher has a shared task and its round just as the old one left them"
    with test_tabs {
  play(() => {
    contest = Contest.three_writers()
    Contest { room, id, ann, bo, cy, .. } = contest
    room.strike(id, "Bo")
    room.hide(id, "B beats A")
    room.withhold(id, "Crows.")
    round_id = contest.start_round().id
    hand_in(ann, round_id, "Ripe apples.")
    expect order_of(room, id) == ["1 Bo 2/2", "2 Ann 0/1", "2 Cy 0/1"]
    (writers, _) = ([ann, bo, cy], colleague("Uma"))
    (board, feedback) = (board_of(room, id), writers.map(it => feedback_of(it, id)))

    umas = room.hand_to("Uma")
    expect board_of(umas, id) == board and writers.map(it => feedback_of(it, id)) == feedback
    round_board = umas.teacher.open_tab("/tasks/{round_id}")
    expect round_board.is_visible("Apples.") and round_board.is_visible("Ripe apples.")
    expect room.teacher.send(Server.results.order(round_id)) fails e and e.kind is :not_found

    umas.strike(id, "Bo", is_struck: false)
    expect order_of(umas, id) == ["1 Bo 2/2", "2 Cy 1/2", "3 Ann 0/2"]
  })
}
