// What a writer is told of a round.
import test_tabs { css }
import server/scenarios { becomes_true }
import ./classroom { Contest, judge_drafts, next_pair }
import ./judging
import ./main { play }
import ./writing
import ./writing_tasks { Stage }

with scenarios, test_tabs

const second_won = "A reader preferred your second draft"
const first_won = "A reader preferred your first draft"

test "once a round is shared, a writer has both drafts, their tally and their own reasons" {
  play(() => {
    Contest { room, id, ann, di, .. } = Contest.three_writers().judged_round()
    room.move_to(id, :checking)
    expect ann.send(Server.writing.feedback(id)).is_empty()

    room.share(id)
    tab = ann.open_tab("/tasks/{id}")
    expect tab.is_visible("Readers preferred your second draft in 3 of 3 comparisons")
    expect tab.texts(css(".own-draft > *"))
      == ["Your first draft", "Apples.", "Your second draft", "Ripe apples."]
    expect tab.texts(css(".remark strong")) == [second_won, second_won, second_won]
    expect tab.texts(css(".remark q")) == ["Bo on A: second", "Cy on A: second", "Di on A: second"]
    expect di.open_tab("/tasks/{id}").has_text(css("main"), "You didn't hand in a second draft")
  })
}

test "a struck verdict is left out of a round's feedback, and a hidden reason's verdict isn't" {
  play(() => {
    Contest { room, id, bo, .. } = Contest.three_writers().judged_round()
    room.share(id)
    room.strike(id, "Di")
    room.hide(id, "Cy on B: first")
    tab = bo.open_tab("/tasks/{id}")
    expect tab.is_visible("Readers preferred your second draft in 1 of 2 comparisons")
    expect tab.texts(css(".remark strong")) == [second_won, first_won]
    expect tab.texts(css(".remark > :last-child"))
      == ["Ann on B: second", "Your teacher has hidden this reason."]
  })
}

test "a writer is told which draft was A, since a reason may use the letter" {
  play(() => {
    Contest { room, id, ann, bo, cy, di } = Contest.three_writers().redrafted("A")
    var expected = List<(Text, Text, Text)>()
    for i, judge in [bo, cy, di, room.enroll("Ed"), room.enroll("Flo"), room.enroll("Gus")] {
      pair = next_pair(judge, id) else never
      judge.send(Server.judging.judge(id, pair.id, :left, "A is better, says {i}."))
      (remark, draft) = if pair.left == "Apples." {
        (first_won, "first")
      } else {
        (second_won, "second")
      }

      expected.push(("A is better, says {i}.", remark, "Piece A was your {draft} draft"))
    }

    room.share(id)
    shown = ann.open_tab("/tasks/{id}").texts(css(".remark :is(strong, small, q)"))
    expect shown.chunks(3).map(it => (copy it[2], copy it[0], copy it[1])).sorted() == expected
  })
}

test "a writer sees both drafts at every stage, even while both are withheld" {
  play(() => {
    first = Contest.three_writers()
    Contest { room, id, ann, .. } = first.redrafted("A")
    room.withhold(first.id, "Apples.")
    room.withhold(id, "Ripe apples.")
    for stage in [Stage.checking, Stage.feedback] {
      tab = ann.open_tab("/tasks/{id}")
      tab.click("Your two drafts")
      expect tab.texts(css(".own-draft .prose")) == ["Apples.", "Ripe apples."]
      room.move_to(id, stage)
    }

    tab = ann.open_tab("/tasks/{id}")
    expect tab.texts(css(".own-draft .prose")) == ["Apples.", "Ripe apples."]
    expect tab.is_visible("Your drafts weren't compared")
  })
}

test "a sheet says where a first draft is withheld, and each student is told how their round went" {
  play(() => {
    first = Contest.three_writers()
    Contest { room, id, ann, bo, cy, di } = first.redrafted("AB")
    expect judge_drafts(ann, id, "B") == ["Ann on B: second"]
    board = room.teacher.open_tab("/tasks/{id}")
    board.click("Read Ann's second draft")
    how_to_withhold = "To withhold this draft, go to the first task."
    expect board.is_visible("From 1 to 2 words") and board.is_visible(how_to_withhold)

    room.withhold(first.id, "Apples.")
    withheld = "It's withheld in the first task, so this pair is dealt to nobody."
    expect becomes_true(5s, () => board.is_visible(withheld))
    expect not board.is_visible(how_to_withhold)

    room.share(id)
    sat_out = "You didn't hand in a second draft, so there's no feedback for you this time."
    for (student, words) in [
      (bo, "Readers preferred your second draft in 1 of 1 comparison"),
      (ann, "Your drafts weren't compared"),
      (cy, sat_out),
      (di, sat_out),
    ] {
      expect student.open_tab("/tasks/{id}").is_visible(words)
    }
  })
}
