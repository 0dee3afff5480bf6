// What the teacher sees of a round.
import test_tabs { css }
import server/scenarios { becomes_true }
import ./classroom { Contest, feedback_of }
import ./main { play }
import ./results
import ./screens { column, names_in }

with scenarios, test_tabs

test "the order and the download have both drafts, the second's tally and the first's place" {
  play(() => {
    Contest { room, id, ann, .. } = Contest.three_writers().judged_round()
    board = room.teacher.open_tab("/tasks/{id}")
    expect column(board, 1) == ["1", "2 tied", "2 tied"]
      and names_in(board, 2) == ["Ann", "Bo", "Cy"]
    expect column(board, 3) == ["Apples.", "Bells.", "Crows."]
    expect column(board, 4) == ["Ripe apples.", "Loud bells.", "Black crows."]
    expect column(board, 5) == ["3 of 3", "1 of 3", "1 of 3"]
      and column(board, 6) == ["3", "1", "2"]
    expect board.is_visible("Second drafts preferred in 5 of 9")
    expect board.has_text(css("main"), "This orders improvement, and not quality.")

    board.click("Download")
    file = copy board.downloads()[0]
    expect file.name == "Openings (second drafts).csv"
    expect file.text().lines()[1..] == [
      `"1","Ann","3","3","100%","3","Apples.","Ripe apples.","ann@example.com"`,
      `"2","Bo","1","3","33%","1","Bells.","Loud bells.","bo@example.com"`,
      `"2","Cy","1","3","33%","2","Crows.","Black crows.","cy@example.com"`,
    ]

    room.share(id)
    expect ann.send(Server.results.order(id)) fails e and e.kind is :forbidden
    expect ann.send(Server.results.first_order(id)) fails e and e.kind is :forbidden
  })
}

test "striking out changes only its own task's order, and the places beside a round's follow" {
  play(() => {
    first = Contest.three_writers()
    Contest { room, id, ann, bo, cy, .. } = first.judged_round()
    first_order = room.teacher.send(Server.results.order(first.id))
    first_feedback = [copy ann, copy bo, copy cy].map(it => feedback_of(it, first.id))
    room.share(id)
    room.strike(id, "Di")
    room.hide(id, "Cy on B: first")
    board = room.teacher.open_tab("/tasks/{id}")
    expect column(board, 1) == ["1", "2", "3"] and names_in(board, 2) == ["Ann", "Bo", "Cy"]
    expect column(board, 5) == ["2 of 2", "1 of 2", "0 of 2"]
      and column(board, 6) == ["3", "1", "2"]
    expect board.is_visible("Second drafts preferred in 3 of 6")
    expect room.teacher.send(Server.results.order(first.id)) == first_order
    expect [ann, bo, cy].map(it => feedback_of(it, first.id)) == first_feedback

    room.strike(first.id, "Bo")
    expect becomes_true(5s, () => column(board, 6) == ["2 tied", "1", "2 tied"])
    expect column(board, 5) == ["2 of 2", "1 of 2", "0 of 2"]
  })
}

test "the teacher's reasons say whose drafts each is about, and which won" {
  play(() => {
    Contest { room, id, .. } = Contest.three_writers().judged_round()
    board = room.teacher.open_tab("/tasks/{id}")
    board.click("Reasons")
    (whose, reasons) = (column(board, 2), column(board, 4))
    which = column(board, 3).map(it => Text(it.cut_text(" Piece ").0))
    expect List.filled_by(reasons.size, i => "{reasons[i]} / {whose[i]} / {which[i]}").sorted() == [
      "Ann on B: second / Bo / Second draft",
      "Ann on C: first / Cy / First draft",
      "Bo on A: second / Ann / Second draft",
      "Bo on C: first / Cy / First draft",
      "Cy on A: second / Ann / Second draft",
      "Cy on B: first / Bo / First draft",
      "Di on A: second / Ann / Second draft",
      "Di on B: first / Bo / First draft",
      "Di on C: second / Cy / Second draft",
    ]
  })
}

test "the teacher reads both drafts with their verdicts, and withholds the second" {
  play(() => {
    first = Contest.three_writers()
    Contest { room, id, .. } = first.judged_round()
    board = room.teacher.open_tab("/tasks/{id}")
    board.click("Read Bo's first draft")
    expect board.texts(css("dialog .prose")) == ["Bells.", "Loud bells."]
    expect board.texts(css("dialog li small:not(.email, .letter)")) == [
      "Second draft preferred, as judged by Ann",
      "First draft preferred, as judged by Di",
      "First draft preferred, as judged by Cy",
    ]

    board.click("Withhold this piece")
    board.click("Close")
    room.withhold(first.id, "Crows.")
    expect becomes_true(5s, () => column(board, 3) == ["Apples.", "Bells.", "Crows. Withheld"])
    expect column(board, 4) == ["Ripe apples.", "Loud bells. Withheld", "Black crows."]
  })
}

test "a redrafter with no verdicts is unranked, and a writer who didn't redraft has no row" {
  play(() => {
    Contest { room, id, .. } = Contest.three_writers().redrafted("AB")
    board = room.teacher.open_tab("/tasks/{id}")
    expect column(board, 1) == ["Unranked", "Unranked"] and names_in(board, 2) == ["Ann", "Bo"]
    expect board.is_visible("Second drafts preferred in 0 of 0")
  })
}
