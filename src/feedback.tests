import test_tabs { css }
import server/scenarios { TestClient }
import ./classroom { Contest, feedback_of, next_pair }
import ./main { play }
import ./writing
import ./judging
import ./writing_tasks { Stage }

with scenarios

test "a writer reads the comparisons that their piece was in, and no others" with test_tabs {
  play(() => {
    Contest { room, id, cy, .. } = Contest.judged()
    room.share(id)
    tab = cy.open_tab("/tasks/{id}")
    expect tab.is_visible("Readers preferred yours in 2 of 4 comparisons")
    expect tab.texts(css(".own-piece .prose")) == ["Crows."]
    expect tab.texts(css(".rival .prose")) == ["Apples.", "Bells.", "Dust."]
    expect tab.texts(css(".remark q")) == ["C beats A", "B beats C", "C beats D", "D beats C"]
    (won, lost) = ("A reader preferred yours", "A reader preferred this rival")
    expect tab.texts(css(".remark strong")) == [won, lost, won, lost]
    expect tab.texts(css(".rival:last-child q")) == ["C beats D", "D beats C"]
  })
}

test "feedback shows only once the teacher has shared it" with test_tabs {
  play(() => {
    Contest { room, id, di, .. } = Contest.judged()
    expect di.send(Server.writing.feedback(id)).is_empty()
    room.move_to(id, :checking)
    expect di.send(Server.writing.feedback(id)).is_empty()
    room.share(id)
    expect di.open_tab("/tasks/{id}").is_visible("Readers preferred yours in 3 of 4 comparisons")
  })
}

test "a student who was away can't be given away by judging after the feedback is shared" {
  play(() => {
    Contest { room, id, di, .. } = Contest.judged()
    room.share(id)
    expect room.move_to(id, :judging) fails e and e.kind is :invalid
    expect next_pair(di, id) fails e and e.kind is :invalid
  })
}

test "ending the judging sends no reason to a writer" with test_tabs {
  play(() => {
    Contest { room, id, ann, .. } = Contest.judged()
    board = room.teacher.open_tab("/tasks/{id}")
    board.click("End the judging")
    board.click("Start the checking")
    expect next_pair(ann, id) fails e and e.kind is :invalid
    expect ann.send(Server.writing.feedback(id)).is_empty()
  })
}

test "a reason that's hidden in the checking isn't shared, and the sharing is final" {
  play(() => {
    Contest { room, id, ann, di, .. } = Contest.three_writers()
    room.move_to(id, :checking)
    room.hide(id, "C beats A")
    room.move_to(id, :feedback)
    expect feedback_of(ann, id) == ["Lost to Bells. B beats A", "Lost to Crows. No reason"]

    for stage in [Stage.checking, Stage.judging, Stage.writing] {
      expect room.move_to(id, stage) fails e
        and e.message == "The feedback has been shared, and that can't be undone."
    }

    expect next_pair(di, id) fails e and e.message == "Your teacher has ended the judging."
    room.hide(id, "C beats A", is_hidden: false)
    expect feedback_of(ann, id) == ["Lost to Bells. B beats A", "Lost to Crows. C beats A"]
  })
}

test "a student is told if their piece wasn't compared, or they had none" with test_tabs {
  play(() => {
    Contest { room, id, ann, .. } = Contest()
    (ed, flo) = (room.enroll("Ed"), room.enroll("Flo"))
    expect next_pair(ed, id) is not none and next_pair(flo, id) is not none
    room.share(id)
    expect ann.open_tab("/tasks/{id}").is_visible("Your piece wasn't compared")
    expect ed.open_tab("/tasks/{id}").has_text(css("main"), "You didn't hand in a piece")
  })
}

test "a writer is told which letter their piece had, since a reason may use it" with test_tabs {
  play(() => {
    Contest { room, id, ann, bo, cy, di } = Contest()
    pair = next_pair(ann, id) else never
    ann.send(Server.judging.judge(id, pair.id, :right, "B has the better ending."))
    room.share(id)
    for (writer, text) in [(copy bo, "Bells."), (copy cy, "Crows."), (copy di, "Dust.")] {
      shown = writer.open_tab("/tasks/{id}").texts(css(".remark .row > *"))
      if text == pair.left {
        expect shown == ["A reader preferred this rival", "Yours was piece A"]
      }

      if text == pair.right {
        expect shown == ["A reader preferred yours", "Yours was piece B"]
      }
    }
  })
}

// Returns each rival's heading, its text and the reasons under it.
fn rivals_shown(writer: TestClient, task_id: Str) -> List<Text> {
  tab = writer.open_tab("/tasks/{task_id}")
  expect tab.is_visible("Readers preferred yours in 0 of 2 comparisons")
  tab.texts(css(".rival :is(h3, .prose, q)"))
}

test "withheld rivals come last, under one heading, with their reasons and the same tally"
    with test_tabs {
  play(() => {
    Contest { room, id, ann, .. } = Contest.three_writers()
    room.share(id)
    expect rivals_shown(ann, id)
      == ["Rival 1", "Bells.", "B beats A", "Rival 2", "Crows.", "C beats A"]
    room.withhold(id, "Bells.")
    expect rivals_shown(ann, id)
      == ["Rival 1", "Crows.", "C beats A", "Withheld by your teacher", "B beats A"]
    room.withhold(id, "Crows.")
    expect rivals_shown(ann, id) == ["Withheld by your teacher", "B beats A", "C beats A"]
  })
}
