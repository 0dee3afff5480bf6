// Striking out a student's verdicts, and restoring them.
import tasks
import test_tabs { css }
import server/scenarios { wait }
import ./classroom {
  Contest, Room, feedback_of, give_verdict, hand_in, judge_all, next_pair, order_of,
}
import ./main { play }
import ./judging
import ./moderation
import ./people { invited }
import ./results
import ./screens { column }
import ./state { Progress }

with scenarios

// Di prefers Ann's piece to both of the others, and Cy's to Bo's.
const dis_taste = "ACB"

fn counted_verdicts(room: Room, task_id: Str) -> Int {
  room.teacher.send(Server.results.order(task_id)).sum(it => it.wins)
}

test "a second account's verdicts can be struck out, even after it's removed" with test_tabs {
  play(() => {
    Contest { room, id, ann, di, .. } = Contest.three_writers()
    expect judge_all(di, id, dis_taste) == ["A beats B", "A beats C", "C beats B"]
    expect order_of(room, id) == ["1 Ann 2/4", "1 Bo 2/4", "1 Cy 2/4"]
    room.remove("Di")
    expect order_of(room, id) == ["1 Ann 2/4", "1 Bo 2/4", "1 Cy 2/4"]

    board = room.teacher.open_tab("/tasks/{id}")
    board.click("Judges")
    board.click("Strike out Di's verdicts")
    expect order_of(room, id) == ["1 Bo 2/2", "2 Cy 1/2", "3 Ann 0/2"]

    board.click("The order")
    board.click("Download")
    expect board.downloads()[0].text().lines()[1..] == [
      `"1","Bo","2","2","100%","Bells.","bo@example.com"`,
      `"2","Cy","1","2","50%","Crows.","cy@example.com"`,
      `"3","Ann","0","2","0%","Apples.","ann@example.com"`,
    ]

    board.click("Reasons")
    expect column(board, 4).sorted() == [
      "A beats B Struck out",
      "A beats C Struck out",
      "B beats A",
      "B beats C",
      "C beats A",
      "C beats B Struck out",
    ]

    room.share(id)
    expect feedback_of(ann, id) == ["Lost to Bells. B beats A", "Lost to Crows. C beats A"]
  })
}

test "striking out and restoring work after the sharing, and a hidden reason stays hidden"
    with test_tabs {
  play(() => {
    Contest { room, id, ann, di, .. } = Contest.three_writers()
    _ = judge_all(di, id, dis_taste)
    room.hide(id, "A beats B")
    room.share(id)
    for name in ["Di", "Bo", "Cy"] { room.strike(id, name) }
    expect order_of(room, id) == ["1 Bo 1/1", "2 Cy 0/1", "Unranked Ann 0/0"]
    expect feedback_of(ann, id).is_empty()
    expect ann.open_tab("/tasks/{id}").is_visible("There are no verdicts on it for you to read.")

    room.strike(id, "Di", is_struck: false)
    expect order_of(room, id) == ["1 Ann 2/2", "2 Bo 1/3", "2 Cy 1/3"]
    expect feedback_of(ann, id) == ["Won against Bells. No reason", "Won against Crows. A beats C"]
  })
}

test "a student judges on as before, and their later verdicts count" with test_tabs {
  play(() => {
    Contest { room, id, di, .. } = Contest.three_writers()
    first = next_pair(di, id) else never
    di.send(Server.judging.judge(id, first.id, :left, "Vivid."))
    turn = di.send(Server.judging.turn(id))
    expect turn.progress == Progress { judged: 1, goal: 3 } and turn.pair is not none
    room.strike(id, "Di")
    expect di.send(Server.judging.turn(id)) == turn

    later = judge_all(di, id, dis_taste)
    expect later.size == 2
    expect not later.any(it => it.contains(first.left[..1]) and it.contains(first.right[..1]))
    expect counted_verdicts(room, id) == 5

    board = room.teacher.open_tab("/tasks/{id}")
    board.click("Judges")
    expect board.texts(css("tbody tr:last-child td"))[..3] == ["Di di@example.com", "2", "1"]
    expect not board.is_disabled("Restore Di's verdicts")
    board.click("Strike out Di's verdicts")
    expect counted_verdicts(room, id) == 3
    expect board.texts(css(".stats dd")) == ["3 of 4", "4 of 4", "6", "3 of them struck out", "2"]
    wait(1s)
    board.click("Restore Di's verdicts")
    expect counted_verdicts(room, id) == 6
  })
}

test "only the class's teacher strikes out, in just that task, and the pairs stay judged" {
  play(() => {
    Contest { room, id, ann, bo, cy, .. } = Contest.three_writers()
    other_id = room.set_task()
    hand_in(ann, other_id, "Acorns.")
    hand_in(cy, other_id, "Clouds.")
    room.move_to(other_id, :judging)
    _ = judge_all(bo, other_id, "AC")

    striking = Server.moderation.strike_verdicts(id, room.id_of("Bo"), true)
    expect ann.send(striking) fails e and e.kind is :forbidden
    expect invited("Eve", :teacher).0.send(striking) fails e and e.kind is :not_found
    expect invited("Ulla", :admin).0.send(striking) fails e and e.kind is :not_found
    expect counted_verdicts(room, id) == 3

    for name in ["Ann", "Bo", "Cy"] { room.strike(id, name) }
    expect order_of(room, id) == ["Unranked Ann 0/0", "Unranked Bo 0/0", "Unranked Cy 0/0"]
    expect room.move_to(id, :writing) fails e and e.message.starts_with("Students have begun")
    expect counted_verdicts(room, other_id) == 1
  })
}

test "a verdict that races the striking out is saved, and the next one counts" {
  play(() => {
    Contest { room, id, di, .. } = Contest.three_writers()
    give_verdict(di, id, reason: "Early.")
    verdict = Server.judging.judge(id, (next_pair(di, id) else never).id, :left, "Racing.")
    striking = Server.moderation.strike_verdicts(id, room.id_of("Di"), true)
    simulate(only: [], () => {
      _ = tasks.map_index(2, i => if i == 0 {
        di.send(verdict)
      } else {
        room.teacher.send(striking)
      })

      expect judge_all(di, id, dis_taste).size == 1
      listed = room.teacher.send(Server.results.verdicts(id))
      struck = listed.filter(it => it.is_struck).map(it => it.reason)
      expect struck == ["Early."] or struck == ["Racing.", "Early."]
      expect counted_verdicts(room, id) == 6 - struck.size
    })
  })
}

test "a piece's sheet shows no struck verdict as a win or a loss" with test_tabs {
  play(() => {
    Contest { room, id, di, .. } = Contest.three_writers()
    _ = judge_all(di, id, dis_taste)
    room.strike(id, "Di")
    board = room.teacher.open_tab("/tasks/{id}")
    board.click("Read Cy's piece")
    expect board.texts(css("dialog q")) == ["C beats A", "B beats C"]
  })
}
