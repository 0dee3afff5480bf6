import test_tabs { css }
import server/scenarios { becomes_true }
import ./account { joined }
import ./classes
import ./classroom { Contest, Room, judge_all }
import ./main { play }

with scenarios

test "the teacher sees students arrive, in the order of their names" with test_tabs {
  play(() => {
    room = Room()
    tab = room.teacher.open_tab("/classes/{room.id}")
    expect tab.is_visible(room.code) and tab.is_visible("0 students")
    for name in ["Cy", "ann", "Bo"] { _ = room.enroll(name) }
    expect becomes_true(5s, () => tab.texts(css(".roster .name")) == ["ann", "Bo", "Cy"])
    expect tab.is_visible("3 students")
  })
}

test "a removed student can't come back until the teacher lets them" with test_tabs {
  play(() => {
    room = Room()
    ann = room.enroll("Ann")
    tab = room.teacher.open_tab("/classes/{room.id}")
    tab.click("Remove Ann")
    expect tab.is_visible("0 students") and ann.send(Server.classes.mine()).is_empty()
    expect ann.send(Server.classes.join(room.code)) fails e
      and e.message.contains("You were removed")
    expect ann.send(Server.roster.set_removed(room.id, room.id_of("Ann"), false)) fails e
      and e.kind is :not_found
    tab.click("Let Ann back in")
    expect ann.send(Server.classes.one(room.id)).name == "Fiction"
  })
}

test "a new code ends the old one" with test_tabs {
  play(() => {
    (room, ann) = (Room(), joined("Ann"))
    tab = room.teacher.open_tab("/classes/{room.id}")
    tab.click("New code")
    tab.click("Change it")
    expect ann.send(Server.classes.join(room.code)) fails e and e.kind is :invalid
    expect ann.send(Server.classes.join(tab.texts(css(".class-code"))[0])) == room.id
  })
}

test "a student can't see or change the roster" {
  play(() => {
    room = Room()
    (ann, _) = (room.enroll("Ann"), room.enroll("Bo"))
    expect ann.send(Server.roster.of_class(room.id)) fails e and e.kind is :forbidden
    expect ann.send(Server.roster.emails(room.id)) fails e and e.kind is :forbidden
    expect ann.send(Server.roster.change_code(room.id)) fails e and e.kind is :forbidden
    expect ann.send(Server.roster.set_removed(room.id, room.id_of("Bo"), true)) fails e
      and e.kind is :forbidden
  })
}

test "a reason that's given under a classmate's name can be traced" with test_tabs {
  play(() => {
    Contest { room, id, .. } = Contest(pairs_each: 1)
    _ = judge_all(room.enroll("Mal", alias: "Bo"), id, "ABCD")
    tab = room.teacher.open_tab("/tasks/{id}")
    tab.click("Reasons")
    expect tab.has_text(css("tbody td:first-child"), "mal@example.com")
  })
}
