// Text with nothing to see is refused. The page wouldn't send it, so most of these post it by hand.
import json
import test_tabs
import server/scenarios { TestClient, anonymous }
import ./classroom { Contest, Room, hand_in, next_pair }
import ./judging
import ./main { play }
import ./writing
import ./classes

with scenarios

fn give_reason(judge: TestClient, task_id: Str, reason: Text) -> scenarios.Reply {
  pair = next_pair(judge, task_id) else never
  fields = "\"task_id\":\"{task_id}\",\"pair_id\":\"{pair.id}\",\"stronger\":\"left\""
  judge.post("/_calls/judging/judge", "\{{fields},\"reason\":{json.encode(reason)}}")
}

fn join_as(name: Text) -> scenarios.Reply {
  fields = `"email":"ed@example.com","password":"a-password"`
  anonymous().post("/_calls/account/join", "\{{fields},\"name\":{json.encode(name)}}")
}

test "a picture's stand-in is no reason by itself, and its judge keeps their pair" {
  play(() => {
    Contest { id, di, .. } = Contest.without_di()
    pair = next_pair(di, id)
    for reason in ["\u{fffc}", "\u{fff9} \u{fffa}\u{fffb}\u{200b}"] {
      expect give_reason(di, id, reason).contains("Give a reason, in up to 1,000 characters.")
      expect di.send(Server.judging.turn(id)).pair == pair
    }

    expect give_reason(di, id, "\u{fffc}Vivid.").status() == 200
    expect di.send(Server.judging.turn(id)).progress.judged == 1
  })
}

test "it's no piece either, though one character that can be seen is" {
  play(() => {
    room = Room()
    id = room.set_task()
    expect hand_in(room.enroll("Ann"), id, "\u{fffc}") fails e
      and e.message == "Write something, in up to 20,000 characters."
    for (name, text) in [("Bo", "雪"), ("Cy", "👍"), ("Di", "\u{fffc}Dust.")] {
      expect room.writer(name, id, text).send(Server.writing.own_piece(id)).text == text
    }
  })
}

test "nor is it a student's name" {
  play(() => {
    expect join_as("\u{fffc}").contains("Enter a name of up to 100 characters.")
  })
}

test "nor a class's, as its teacher is told on starting or renaming one" with test_tabs {
  play(() => {
    room = Room()
    tab = room.teacher.open_tab("/")
    for (address, opening, saving) in [
      ("/", "Start a class", "Start the class"),
      ("/classes/{room.id}", "Rename", "Save"),
    ] {
      tab.visit(address)
      tab.click(opening)
      tab.type("Class name", "\u{fffc}")
      tab.click(saving)
      expect tab.is_visible("Name the class, in up to 80 characters.")
    }

    expect room.teacher.send(Server.classes.mine()).map(it => Text(it.name)) == ["Fiction"]
  })
}
