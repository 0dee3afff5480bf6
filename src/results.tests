import test_tabs { css }
import server/scenarios { becomes_true, wait }
import ./classroom { Contest, Room, judge_all, next_pair }
import ./main { play }
import ./people { invited }
import ./roster
import ./screens { column }

with scenarios

test "the order goes by verdicts, and leaves out a pair that was only dealt" {
  play(() => {
    Contest { room, id, cy, .. } = Contest.judged()
    expect next_pair(cy, id) is not none
    standings = room.teacher.send(Server.results.order(id))
    expect standings.map(it => "{it.writer} {it.text} {it.wins}/{it.comparisons}")
      == ["Di Dust. 3/4", "Bo Bells. 1/2", "Cy Crows. 2/4", "Ann Apples. 0/2"]
    expect standings.map(it => it.place) == [1, 2, 2, 4]
  })
}

test "nobody but the class's teacher sees the results" {
  play(() => {
    Contest { room, id, ann, .. } = Contest.judged()
    room.share(id)
    for (person, status) in [(copy ann, 403), (invited("Ulla", :admin).0, 404)] {
      expect person.post_call(Server.results.order(id)).status() == status
      expect person.post_call(Server.results.verdicts(id)).status() == status
      expect person.post_call(Server.results.students(id)).status() == status
    }
  })
}

// ## Through the page

fn with_emails(names: [Str]) -> List<Text> {
  names.map(name => "{name} {name.lower_ascii()}@example.com")
}

test "the teacher reads the order, the totals and each student's progress" with test_tabs {
  play(() => {
    Contest { room, id, .. } = Contest.judged()
    _ = room.enroll("Ed")
    tab = room.teacher.open_tab("/tasks/{id}")
    expect tab.texts(css(".stats dd")) == ["4 of 5", "2 of 5", "6", "2 to 4"]
    expect column(tab, 1) == ["1", "2 tied", "2 tied", "4"]
    expect column(tab, 2) == with_emails(["Di", "Bo", "Cy", "Ann"])
    expect column(tab, 4) == ["3 of 4", "1 of 2", "2 of 4", "0 of 2"]
    expect column(tab, 5) == ["75%", "50%", "50%", "0%"]
    expect tab.attribute(css("tbody tr:first-child progress"), "value") == "75"

    tab.click("Students")
    expect column(tab, 1) == with_emails(["Ann", "Bo", "Cy", "Di", "Ed"])
    expect column(tab, 2)[3..] == ["Handed in", "Not handed in"]
    expect column(tab, 3) == ["3 of 3", "3 of 3", "0 of 3", "0 of 3", "0 of 5"]
  })
}

test "unranked pieces don't tie, and a removed student's piece stays" with test_tabs {
  play(() => {
    Contest { room, id, .. } = Contest()
    room.teacher.send(Server.roster.set_removed(room.id, room.id_of("Di"), true))
    expect room.teacher.send(Server.results.order(id)).all(it => not it.is_tied)
    tab = room.teacher.open_tab("/tasks/{id}")
    expect column(tab, 1) == ["Unranked", "Unranked", "Unranked", "Unranked"]
    expect tab.texts(css(".stats dd")) == ["3 of 3", "0 of 3", "0", "0"]
  })
}

test "the teacher reads a piece with its verdicts" with test_tabs {
  play(() => {
    Contest { room, id, .. } = Contest.judged()
    tab = room.teacher.open_tab("/tasks/{id}")
    tab.click("Read Bo's piece")
    expect tab.texts(css("dialog .prose")) == ["Bells."]
    expect tab.texts(css("dialog q")) == ["B beats C", "D beats B"]
    expect tab.texts(css("dialog li small:not(.letter)")) == [
      "Won against Cy, as judged by Ann",
      "ann@example.com",
      "Lost to Di, as judged by Ann",
      "ann@example.com",
    ]
  })
}

test "a verdict goes from a student's screen to the teacher's, and the third piece stays unranked"
    with test_tabs {
  play(() => {
    room = Room()
    id = room.set_task()
    board = room.teacher.open_tab("/tasks/{id}")
    expect board.is_visible("No piece has been handed in.")
    ann = room.writer("Ann", id, "Apples.")
    _ = (room.writer("Bo", id, "Bells."), room.writer("Cy", id, "Crows."))
    room.move_to(id, :judging)

    bench = ann.open_tab("/tasks/{id}")
    bench.click("Show me a pair")
    letter = if bench.texts(css(".contender .prose"))[0] == "Crows." { "A" } else { "B" }
    bench.click("{letter} is stronger")
    bench.type("Why is it stronger?", "It's darker.")
    bench.click("Send my verdict")

    expect becomes_true(5s, () => column(board, 1) == ["1", "2", "Unranked"])
    expect column(board, 2) == with_emails(["Cy", "Bo", "Ann"])
      and column(board, 5) == ["100%", "0%", ""]
    wait(1s)
    board.click("Reasons")
    other = if letter == "A" { "B" } else { "A" }
    expect board.texts(css("tbody td"))[..4]
      == ["Ann ann@example.com", "Cy Piece {letter}", "Bo Piece {other}", "It's darker."]
  })
}

test "the teacher downloads the order" with test_tabs {
  play(() => {
    Contest { room, id, .. } = Contest.judged()
    tab = room.teacher.open_tab("/tasks/{id}")
    tab.click("Download")
    file = copy tab.downloads()[0]
    expect file.name == "Openings.csv"
    expect file.text().lines()[1..] == [
      `"1","Di","3","4","75%","Dust.","di@example.com"`,
      `"2","Bo","1","2","50%","Bells.","bo@example.com"`,
      `"2","Cy","2","4","50%","Crows.","cy@example.com"`,
      `"4","Ann","0","2","0%","Apples.","ann@example.com"`,
    ]
  })
}
