import test_tabs { css }
import server/scenarios { TestClient }
import ./classroom { Contest, Room, give_verdict, hand_in }
import ./main { play }
import ./classes

with scenarios, test_tabs

fn statuses(person: TestClient) -> List<Text> {
  person.open_tab("/").texts(css(".class-card .status"))
}

test "each person's first screen says where each task stands for them" {
  play(() => {
    Contest { room, id, ann, cy, .. } = Contest.judged()
    give_verdict(cy, id)
    hand_in(ann, room.set_task(), "Again.")
    expect statuses(ann) == ["Handed in", "Nothing left to judge"]
    expect statuses(cy) == ["Write your piece", "2 pairs to judge"]
    expect statuses(room.teacher) == ["1 piece in", "7 verdicts"]

    room.move_to(id, :checking)
    expect statuses(cy) == ["Write your piece", "Your teacher is checking the reasons"]
    expect cy.open_tab("/").texts(css(".status.primary")) == ["Write your piece"]

    room.share(id)
    expect statuses(cy) == ["Write your piece", "Read your feedback"]
    expect statuses(room.enroll("Ed")) == ["Write your piece", "Finished"]
  })
}

test "the first screen has a class's three newest tasks, and the class's screen has them all" {
  play(() => {
    room = Room()
    ids = List.filled_by(4, _ => room.set_task())
    _ = room.teacher.send(Server.classes.start("Poetry"))
    tab = room.teacher.open_tab("/")
    expect tab.count(css(".class-card li")) == 3
    expect tab.attribute(css(".class-card li:last-child a"), "href") == "/tasks/{ids[1]}"
    tab.click("Fiction")
    expect tab.count(css(".task-card")) == 4
  })
}
