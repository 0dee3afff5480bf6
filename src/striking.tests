// Striking out a student's verdicts, and restoring them.
import test_tabs { css }
import server/scenarios
import ./classroom { Contest, feedback_of, judge_all }
import ./main { play }
import ./results

with scenarios

// Di prefers Ann's piece to both of the others, and Cy's to Bo's.
const dis_taste = "ACB"

// Returns a line for each piece, such as "1 Bo 2/2".
fn order_of(contest: Contest) -> List<Text> {
  contest.room.teacher.send(Server.results.order(contest.id)).map(it => {
    place = it.place.map(number => "{number}") else "Unranked"
    "{place} {it.writer} {it.wins}/{it.comparisons}"
  })
}

test "a second account's verdicts can be struck out, even after it's removed" with test_tabs {
  play(() => {
    contest = Contest.without_di()
    Contest { room, id, ann, di, .. } = contest
    expect judge_all(di, id, dis_taste) == ["A beats B", "A beats C", "C beats B"]
    expect order_of(contest) == ["1 Ann 2/4", "1 Bo 2/4", "1 Cy 2/4"]
    room.remove("Di")
    expect order_of(contest) == ["1 Ann 2/4", "1 Bo 2/4", "1 Cy 2/4"]

    board = room.teacher.open_tab("/tasks/{id}")
    board.click("Judges")
    board.click("Strike out Di's verdicts")
    expect order_of(contest) == ["1 Bo 2/2", "2 Cy 1/2", "3 Ann 0/2"]

    board.click("The order")
    board.click("Download")
    expect board.downloads()[0].text().lines()[1..] == [
      `"1","Bo","2","2","100%","Bells.","bo@example.com"`,
      `"2","Cy","1","2","50%","Crows.","cy@example.com"`,
      `"3","Ann","0","2","0%","Apples.","ann@example.com"`,
    ]

    board.click("Reasons")
    expect board.texts(css("tbody td:nth-child(4)")).sorted() == [
      "A beats B Struck out",
      "A beats C Struck out",
      "B beats A",
      "B beats C",
      "C beats A",
      "C beats B Struck out",
    ]

    room.share(id)
    expect feedback_of(ann, id) == ["Lost to Bells. B beats A", "Lost to Crows. C beats A"]
  })
}
