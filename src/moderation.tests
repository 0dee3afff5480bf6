import test_tabs { css }
import server/scenarios { becomes_true, wait }
import ./classroom { Contest, judge_all, next_pair }
import ./judging
import ./main { play }
import ./results
import ./writing

with scenarios

fn piece_of(contest: Contest, writer: Str) -> results.Standing {
  standings = contest.room.teacher.send(Server.results.order(contest.id))
  standings.first_where(it => it.writer == writer) else never
}

test "a hidden reason reaches neither writer, but its verdict counts" with test_tabs {
  play(() => {
    Contest { room, id, bo, cy, .. } = Contest.judged()
    room.share(id)
    board = room.teacher.open_tab("/tasks/{id}")
    board.click("Reasons")
    board.click("Hide “B beats C”")
    for writer in [copy bo, copy cy] {
      expect not writer.post_call(Server.writing.feedback(id)).contains("B beats C")
    }

    tab = bo.open_tab("/tasks/{id}")
    expect tab.is_visible("Readers preferred yours in 1 of 2 comparisons")
    expect tab.is_visible("Your teacher has hidden this reason.")
    wait(1s)
    board.click("Show “B beats C”")
    expect becomes_true(5s, () => tab.is_visible("B beats C"))
  })
}

test "a withheld piece is taken back from its judges, until it's put back" with test_tabs {
  play(() => {
    Contest { room, id, di, .. } = Contest(pairs_each: 6)

    // Between them, the first two pairs have all four pieces.
    judges = [room.enroll("Ed"), room.enroll("Flo")]
    pairs = judges.map(judge => next_pair(judge, id) else never)
    i = pairs.find_where(pair => pair.left == "Dust." or pair.right == "Dust.") else never

    board = room.teacher.open_tab("/tasks/{id}")
    board.click("Read Di's piece")
    board.click("Withhold this piece")
    expect di.open_tab("/tasks/{id}")
      .has_text(css(".alert"), "Your teacher has withheld your piece")
    expect next_pair(judges[1 - i], id) == pairs[1 - i]
    expect judges[i].send(Server.judging.judge(id, pairs[i].id, :left, "Vivid.")) fails e
      and e.message.starts_with("Your teacher has taken that pair back")
    expect judge_all(judges[i], id, "ABCD") == ["A beats B", "A beats C", "B beats C"]
    expect judges[i].send(Server.judging.turn(id)).progress.goal == 3

    wait(1s)
    board.click("Put this piece back")
    expect judge_all(judges[i], id, "ABCD") == ["A beats D", "B beats D", "C beats D"]
  })
}

test "a withheld piece keeps its place, but its rivals aren't shown its text" with test_tabs {
  play(() => {
    contest = Contest.judged()
    Contest { room, id, bo, .. } = contest
    room.teacher.send(Server.moderation.withhold_piece(id, piece_of(contest, "Di").id, true))
    room.share(id)
    tab = bo.open_tab("/tasks/{id}")
    expect tab.texts(css(".rival .prose")) == ["Crows."]
    expect tab.is_visible("Withheld by your teacher") and piece_of(contest, "Di").place == 1
  })
}

test "a student can neither withhold a piece nor hide a reason" {
  play(() => {
    contest = Contest.judged()
    Contest { room, id, ann, .. } = contest
    verdict_id = room.teacher.send(Server.results.verdicts(id))[0].id
    expect ann.send(Server.moderation.hide_reason(id, verdict_id, true)) fails e
      and e.kind is :forbidden
    expect ann.send(Server.moderation.withhold_piece(id, piece_of(contest, "Di").id, true)) fails e
      and e.kind is :forbidden
  })
}
