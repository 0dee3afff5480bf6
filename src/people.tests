import test_tabs { css, open_tab }
import server/scenarios { TestClient, anonymous, checkpoint }
import ./account { mailed_code, signed_in }
import ./classroom { Room }
import ./main { play }
import ./people
import ./reset
import ./roles { Role }

// Returns someone whom the admin has invited, and their account's id.
pub fn invited(name: Str, role: Role = :student) -> (TestClient, Text) {
  (admin, since) = (signed_in("admin"), checkpoint())
  admin.send(Server.people.invite(name, "{name.lower_ascii()}@example.com", role))
  anonymous().send(Server.reset.set_password(mailed_code(name, since), "a-password"))
  (signed_in(name), id_of(admin, name))
}

pub fn id_of(staff: TestClient, name: Str) -> Text {
  everyone = staff.send(Server.people.list())
  copy (everyone.first_where(it => it.email == "{name.lower_ascii()}@example.com")
    else panic("not listed")).id
}

test "an admin invites someone as a teacher, demotes them, and disables them"
    with scenarios, test_tabs {
  play(() => {
    (office, since) = (signed_in("admin").open_tab("/account"), checkpoint())
    office.click("People")
    office.type("Their name", "ann")
    office.type("Their email", "ann@example.com")
    office.type("Their role", "teacher")
    office.click("Invite")
    anonymous().send(Server.reset.set_password(mailed_code("ann", since), "a-password"))

    ann = signed_in("ann")
    expect ann.send(Server.people.roles_to_offer()) == [Role.student]
    office.click("Make ann@example.com student")
    expect ann.send(Server.people.roles_to_offer()) fails e and e.kind is :forbidden
    office.click("Disable ann@example.com")
    expect ann.send(Server.people.list()) fails e and e.kind is :signed_out
  })
}

test "teachers can't give a role, or change their equals or an admin" with scenarios {
  play(() => {
    ((ann, _), _) = (invited("ann", :teacher), invited("bo", :teacher))
    inviting = Server.people.invite("cy", "cy@example.com", :teacher)
    expect ann.send(inviting) fails e and e.kind is :forbidden
    for person in signed_in("admin").send(Server.people.list()) {
      expect ann.send(Server.people.set_disabled(person.id, true)) fails e and e.kind is :forbidden
    }
  })
}

test "only an admin lists accounts, disables or enables one, or withdraws an invitation"
    with scenarios {
  play(() => {
    (admin, room, (eve, _)) = (signed_in("admin"), Room(), invited("Eve", :teacher))
    _ = (room.enroll("Ann"), room.enroll("Bo"))
    admin.send(Server.people.set_disabled(id_of(admin, "Bo"), true))
    eve.send(Server.people.invite("Cy", "cy@example.com", :student))
    changes = [
      Server.people.set_disabled(id_of(admin, "Ann"), true),
      Server.people.set_disabled(id_of(admin, "Bo"), false),
      Server.people.withdraw(id_of(admin, "Cy")),
    ]

    for teacher in [eve, copy room.teacher] {
      expect teacher.send(Server.people.list()) fails e and e.kind is :forbidden
      for change in changes { expect teacher.send(change) fails e and e.kind is :forbidden }
    }

    expect students_listed_for(admin) == ["Ann", "Bo, disabled", "Cy"]
    for change in changes { admin.send(change) }
    expect students_listed_for(admin) == ["Ann, disabled", "Bo"]
  })
}

fn students_listed_for(admin: TestClient) -> List<Text> {
  students = admin.send(Server.people.list()).filter(it => it.role is :student)
  students.map(it => if it.is_disabled { "{it.name}, disabled" } else { it.name }).sorted()
}

test "a teacher invites a student from the page, and sees only their own students' addresses"
    with scenarios, test_tabs {
  play(() => {
    room = Room()
    task_id = room.set_task()
    ann = room.writer("Ann", task_id, "Apples.")
    (tab, since) = (invited("Eve", :teacher).0.open_tab("/"), checkpoint())
    tab.click("People")
    expect tab.texts(css("option")) == ["student"]
    tab.type("Their name", "Cy")
    tab.type("Their email", "cy@example.com")
    tab.click("Invite")
    expect tab.is_visible("Their invitation is on its way.") and not tab.screen().contains("@")
    anonymous().send(Server.reset.set_password(mailed_code("Cy", since), "a-password"))
    expect not signed_in("Cy").send(Server.account.is_staff())
    expect not ann.open_tab("/people").is_visible("Invite")

    for address in ["/classes/{room.id}", "/tasks/{task_id}"] {
      expect room.teacher.open_tab(address).texts(css(".email")) == ["ann@example.com"]
    }
  })
}

test "any teacher may invite again a student who hasn't accepted, which ends their first link"
    with scenarios {
  play(() => {
    (admin, (eve, _), since) = (signed_in("admin"), invited("Eve", :teacher), checkpoint())
    admin.send(Server.people.invite("Bo", "bo@example.com", :student))
    (first_link, since_first) = (mailed_code("Bo", since), checkpoint())
    eve.send(Server.people.invite("Bob", "bo@example.com", :student))
    second_link = mailed_code("Bo", since_first)
    expect anonymous().send(Server.reset.set_password(first_link, "a-password")) fails _
    anonymous().send(Server.reset.set_password(second_link, "a-password"))
    expect signed_in("Bo").send(Server.account.my_name()) == "Bob"
  })
}

test "inviting a disabled student again doesn't let them back in" with scenarios {
  has_accepted = each(false, true)
  play(() => {
    (admin, (eve, _)) = (signed_in("admin"), invited("Eve", :teacher))
    inviting = Server.people.invite("Bo", "bo@example.com", :student)
    if has_accepted { _ = invited("Bo") } else { admin.send(inviting) }
    admin.send(Server.people.set_disabled(id_of(admin, "Bo"), true))
    expect eve.send(inviting) fails e and e.code == "taken"
    expect students_listed_for(admin) == ["Bo, disabled"]
  })
}

test "an admin can disable another, even the first, but not themselves" with scenarios {
  play(() => {
    ((ann, ann_id), first) = (invited("ann", :admin), signed_in("admin"))
    ann.send(Server.people.set_disabled(id_of(ann, "admin"), true))
    expect first.send(Server.people.list()) fails e and e.kind is :signed_out
    expect ann.send(Server.people.set_disabled(ann_id, true)) fails e and e.kind is :forbidden
  })
}
