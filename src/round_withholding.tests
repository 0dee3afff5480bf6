// Withholding a first draft in its task, or a second in the round.
import tasks
import test_tabs { css }
import server/scenarios { TestClient }
import ./classroom { Contest, feedback_of, hand_in, judge_drafts, next_pair, whose_drafts }
import ./judging
import ./main { play }
import ./results
import ./state { Progress }

with scenarios

fn progress_of(student: TestClient, task_id: Str) -> Progress {
  student.send(Server.judging.turn(task_id)).progress
}

fn alerts(student: TestClient, task_id: Str) -> List<Text> {
  student.open_tab("/tasks/{task_id}").texts(css(".alert"))
}

fn notice(draft: Str) -> Text {
  "Your teacher has withheld your {draft} draft, so your classmates aren't being shown your drafts in this round."
}

test "withholding either draft takes its pair back, and tells its writer, until it's put back"
    with test_tabs {
  play(() => {
    first = Contest.three_writers()
    Contest { room, id, ann, bo, di, .. } = first.redrafted("AB")
    for (task_id, text, draft) in [
      (copy first.id, "Apples.", "first"),
      (copy id, "Ripe apples.", "second"),
    ] {
      pair = next_pair(bo, id) else never
      expect whose_drafts(pair) == "A" and alerts(ann, id).is_empty()
      room.withhold(task_id, text)
      expect bo.send(Server.judging.judge(id, pair.id, :left, "Vivid.")) fails e
        and e.message.starts_with("Your teacher has taken that pair back")
      expect next_pair(bo, id) is none and progress_of(bo, id) == Progress { judged: 0, goal: 0 }
      expect progress_of(di, id).goal == 1
      expect alerts(ann, id) == [notice(draft)] and alerts(bo, id).is_empty()
      if draft == "first" { room.withhold(task_id, text, is_withheld: false) }
    }

    expect feedback_of(bo, first.id)
      == ["Won against Apples. B beats A", "Won against Crows. B beats C"]
    expect alerts(ann, first.id).is_empty()
    expect room.teacher.send(Server.results.order(id)).map(it => (it.writer, it.place))
      == [("Ann", none), ("Bo", none)]
  })
}

test "a withheld draft's verdicts still count, and other open pairs stay" {
  is_first = each(true, false)
  play(() => {
    first = Contest.three_writers()
    Contest { room, id, ann, di, .. } = first.redrafted("AB")
    _ = judge_drafts(di, id, "A")
    pair = next_pair(ann, id)
    if is_first { room.withhold(first.id, "Apples.") } else { room.withhold(id, "Ripe apples.") }
    expect ann.send(Server.judging.turn(id)).pair == pair
    expect room.teacher.send(Server.results.order(id))
        .map(it => "{it.writer} {it.wins}/{it.comparisons}")
      == ["Ann 1/1", "Bo 0/1"]
  })
}

test "a writer whose first draft is withheld can still redraft, and is told" with test_tabs {
  play(() => {
    first = Contest.three_writers()
    first.room.withhold(first.id, "Apples.")
    Contest { room, id, ann, di, .. } = first.start_round()
    expect alerts(ann, id) == [notice("first")]
    expect ann.open_tab("/tasks/{id}").value("Your piece") == "Apples."
    hand_in(ann, id, "Ripe apples.")
    room.move_to(id, :judging)
    expect next_pair(di, id) is none
  })
}

test "a student who asks as a first draft is withheld isn't left with it" {
  play(() => {
    first = Contest.three_writers()
    Contest { room, id, di, .. } = first.redrafted("A")
    simulate(only: [], () => {
      _ = tasks.map_index(2, i => if i == 0 {
        di.send(Server.judging.ask_for_pair(id))
      } else {
        room.withhold(first.id, "Apples.")
      })

      expect di.send(Server.judging.turn(id)).pair is none
    })
  })
}
