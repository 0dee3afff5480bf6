// Writing a second draft.
import calls { Edit }
import test_tabs { css }
import server/scenarios { becomes_true, wait }
import ./briefs { Brief }
import ./classroom { Contest, feedback_of, hand_in }
import ./main { play }
import ./results
import ./screens { column }
import ./writing
import ./writing_tasks

with scenarios

const unchanged = "That's the same as your first draft. Change something, and hand it in."

test "the box starts with the first draft and its feedback, and nothing is handed in yet"
    with test_tabs {
  play(() => {
    Contest { room, id, ann, .. } = Contest.three_writers().start_round()
    tab = ann.open_tab("/tasks/{id}")
    expect tab.value("Your piece") == "Apples." and tab.is_visible("Not handed in yet")
    expect tab.is_visible("Readers preferred yours in 0 of 2 comparisons")
    expect tab.texts(css(".remark q")) == ["B beats A", "C beats A"]
    tab.click("Hand it in")
    expect tab.is_visible(unchanged)

    board = room.teacher.open_tab("/tasks/{id}")
    expect board.texts(css(".stats dd")) == ["0 of 3"]
      and board.is_visible("No second draft has been handed in.")
    board.click("Students")
    expect column(board, 2) == ["Not handed in", "Not handed in", "Not handed in", "No first draft"]
  })
}

test "a writer hands in a second draft and revises it, and their first stays as it was"
    with test_tabs {
  play(() => {
    first = Contest.three_writers()
    Contest { room, id, ann, bo, .. } = first.start_round()
    tab = ann.open_tab("/tasks/{id}")
    tab.type("Your piece", "Apples!")
    wait(5s)
    tab.reload()
    expect tab.value("Your piece") == "Apples!"
    tab.click("Hand it in")
    expect tab.is_visible("Handed in") and tab.value("Your piece") == "Apples!"
    tab.type("Your piece", "Ripe apples.")
    tab.click("Hand in this version")
    tab.reload()
    expect tab.value("Your piece") == "Ripe apples." and tab.is_visible("Handed in")
    expect tab.texts(css(".own-piece > *")) == ["Your first draft", "Apples."]

    expect ann.send(Server.writing.own_piece(first.id)).text == "Apples."
    expect room.teacher.send(Server.results.order(first.id)).map(it => it.text)
      == ["Bells.", "Crows.", "Apples."]
    expect feedback_of(bo, first.id)
      == ["Won against Apples. B beats A", "Won against Crows. B beats C"]
  })
}

test "a box that's untouched follows a draft from another device, and one that's in use keeps its text"
    with test_tabs {
  play(() => {
    first = Contest.three_writers()
    Contest { room, id, ann, bo, .. } = first.start_round()
    (anns, bos) = (ann.open_tab("/tasks/{id}"), bo.open_tab("/tasks/{id}"))
    bos.type("Your piece", "Loud bel")
    hand_in(ann, id, "Ripe apples.")
    room.withhold(first.id, "Bells.")
    expect becomes_true(
      5s,
      () => anns.value("Your piece") == "Ripe apples." and anns.is_visible("Handed in"),
    )
    expect becomes_true(5s, () => bos.count(css(".alert")) == 1)
      and bos.value("Your piece") == "Loud bel"
  })
}

test "a first draft that was left in the box is no second draft when the writing closes"
    with test_tabs {
  play(() => {
    Contest { room, id, ann, .. } = Contest.three_writers().start_round()
    tab = ann.open_tab("/tasks/{id}")
    wait(5s)
    room.move_to(id, :judging)
    expect becomes_true(5s, () => tab.is_visible("There's no pair for you to judge"))
    expect not tab.screen().contains("Apples.")
      and room.teacher.send(Server.results.order(id)).is_empty()
  })
}

test "a draft that's the same as the first is refused, even as a revision, and so is a long one" {
  play(() => {
    Contest { id, ann, .. } = Contest.three_writers().start_round()
    for text in ["Apples.", " Apples.\n", "\u{a0}Apples.\u{3000}"] {
      expect hand_in(ann, id, text) fails e and e.message == unchanged
    }

    expect hand_in(ann, id, "word ".repeat(11)) fails e
      and e.message == "That's 11 words, and the limit is 10."
    hand_in(ann, id, "Apples!")
    expect ann.send(Server.writing.hand_in(id, Edit.of("Apples!", "Apples."))) fails e
      and e.message == unchanged
  })
}

test "a first draft's own ends don't matter, and the round's word limit doesn't bind it" {
  play(() => {
    first = Contest.three_writers()
    Contest { room, di, .. } = first
    long = Contest { ..first, id: room.set_task() }
    hand_in(di, long.id, " Dust in the hall.\n")
    id = long.start_round().id
    expect hand_in(di, id, "Dust in the hall.") fails e and e.message == unchanged

    brief = room.teacher.send(Server.writing_tasks.brief_to_edit(id))
    _ = room.teacher.send(Server.writing_tasks.update(id, Edit.of(brief, Brief {
      ..brief,
      word_limit: 1,
    })))

    expect hand_in(di, id, "More dust.") fails e
      and e.message == "That's 2 words, and the limit is 1."
    hand_in(di, id, "Dust.")
  })
}

test "a student with no first draft is refused, is told why, and isn't asked to write"
    with test_tabs {
  play(() => {
    Contest { id, ann, di, .. } = Contest.three_writers().start_round()
    expect hand_in(di, id, "Dust.") fails e
      and e.message == "This round is for those who wrote a first draft."
    tab = di.open_tab("/tasks/{id}")
    expect tab.texts(css("main h2")) == ["This round is for those who wrote a first draft"]
    expect tab.count(css("textarea")) == 0

    tab.visit("/")
    expect tab.texts(css(".status")) == ["For those who wrote a first draft", "Finished"]
    expect tab.count(css(".status.primary")) == 0
    expect ann.open_tab("/").texts(css(".status.primary"))
      == ["Write your piece", "Read your feedback"]
  })
}
