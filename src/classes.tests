import test_tabs { css }
import server/scenarios { anonymous }
import ./account { joined, signed_in }
import ./classroom { Room }
import ./main { play }
import ./people { invited }

with scenarios

test "a teacher starts classes, and sees their own, newest first" with test_tabs {
  play(() => {
    _ = invited("Ulla", :teacher).0.send(Server.classes.start("Drama"))
    tab = invited("Tess", :teacher).0.open_tab("/")
    for name in ["Fiction", "Poetry"] {
      tab.visit("/")
      tab.click("Start a class")
      tab.type("Class name", name)
      tab.click("Start the class")
    }

    tab.visit("/")
    expect tab.texts(css(".class-card h2")) == ["Poetry", "Fiction"]
  })
}

test "only a teacher can start a class" with test_tabs {
  play(() => {
    ann = joined("Ann")
    expect not ann.open_tab("/").is_visible("Start a class")
    expect ann.send(Server.classes.start("Mine")) fails e
      and e.message == "Only a teacher can start a class."
    expect anonymous().send(Server.classes.start("Mine")) fails e and e.kind is :signed_out
  })
}

test "a student joins with the code, however they type it, and is told of a wrong one"
    with test_tabs {
  play(() => {
    (room, ann) = (Room(), joined("Ann"))
    tab = ann.open_tab("/")
    tab.type("Class code", "AAAA-0000")
    tab.click("Join the class")
    expect tab.is_visible("No class has that code. Check it with your teacher.")
    tab.type("Class code", room.code.lower_ascii().replace("-", " "))
    tab.click("Join the class")
    expect tab.texts(css("h1")) == ["Fiction"] and tab.is_visible("Taught by Tess")
    expect not tab.screen().contains(room.code) and not tab.is_visible("Rename")

    _ = ann.send(Server.classes.join(room.code))
    expect ann.send(Server.classes.mine()).size == 1
    expect room.teacher.send(Server.classes.join(room.code)) fails e
      and e.message == "You can't be a student in your own class."
  })
}

test "only its teacher can rename a class" with test_tabs {
  play(() => {
    room = Room()
    renaming = Server.classes.rename(room.id, Edit.of("Fiction", "Recess"))
    expect room.enroll("Ann").send(renaming) fails e and e.kind is :forbidden
    expect invited("Ulla", :admin).0.send(renaming) fails e and e.kind is :not_found

    tab = room.teacher.open_tab("/classes/{room.id}")
    tab.click("Rename")
    tab.type("Class name", "Flash fiction")
    tab.click("Save")
    expect tab.texts(css("h1")) == ["Flash fiction"]
  })
}

test "a teacher who is made a student loses their class" {
  play(() => {
    (ulla, ulla_id) = invited("Ulla", :teacher)
    class_id = ulla.send(Server.classes.start("Drama"))
    signed_in("admin").send(Server.people.set_role(ulla_id, :student))
    expect ulla.send(Server.classes.mine()).is_empty()
    expect ulla.send(Server.classes.one(class_id)) fails e and e.kind is :not_found
  })
}
