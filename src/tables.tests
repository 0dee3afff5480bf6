// The columns of the teacher's tables, and sorting by them.
import test_tabs { BrowserTab, css }
import server/scenarios { wait }
import ./classroom { Contest, hand_in, judge_drafts }
import ./main { play }
import ./screens { column, headings, names_in }

with scenarios, test_tabs

fn sort_by(board: BrowserTab, heading: Str) {
  board.click(css("thead button", text: heading))
  wait(1s)
}

// Returns the first tab's name, its headings, and those under Students.
fn layout_of(contest: Contest) -> List<Text> {
  board = contest.room.teacher.open_tab("/tasks/{contest.id}")
  first_tab = [copy board.texts(css("[role=tab]"))[0], headings(board).join(", ")]
  board.click("Students")
  first_tab + [headings(board).join(", ")]
}

test "the tables of a task and of a round gain their scores when the writing closes" {
  play(() => {
    first = Contest.three_writers()
    task = Contest { ..first, id: first.room.set_task() }
    round = first.start_round()
    hand_in(first.ann, task.id, "Acorns.")
    hand_in(first.ann, round.id, "Ripe apples.")
    expect layout_of(task) == ["Pieces", "Writer, Piece", "Student, Piece"]
    expect layout_of(round)
      == ["Pieces", "Writer, First draft, Second draft, Place in first task", "Student, Piece"]

    for id in [copy task.id, copy round.id] { first.room.move_to(id, :judging) }
    expect layout_of(task)
      == ["The order", "Place, Writer, Piece, Wins, Share of wins", "Student, Piece, Pairs judged"]
    expect layout_of(round) == [
      "The order",
      "Place, Writer, First draft, Second draft, Second preferred, Place in first task",
      "Student, Piece, Pairs judged",
    ]
  })
}

test "the order sorts by share and by writer, and the reasons by who won and who lost" {
  play(() => {
    Contest { room, id, .. } = Contest.three_writers()
    board = room.teacher.open_tab("/tasks/{id}")
    sort_by(board, "Share of wins")
    expect names_in(board, 2) == ["Ann", "Cy", "Bo"]
    sort_by(board, "Share of wins")
    expect names_in(board, 2) == ["Bo", "Cy", "Ann"]
    sort_by(board, "Writer")
    expect names_in(board, 2) == ["Ann", "Bo", "Cy"]

    board.click("Reasons")
    sort_by(board, "Preferred")
    expect names_in(board, 2) == ["Bo", "Bo", "Cy"]
    sort_by(board, "Over")
    expect names_in(board, 3) == ["Ann", "Ann", "Cy"]
  })
}

test "a round's reasons sort by the draft that was preferred, and by its writer" {
  play(() => {
    Contest { room, id, di, .. } = Contest.three_writers().redrafted("AB")
    expect judge_drafts(di, id, "A") == ["Di on A: second", "Di on B: first"]
    board = room.teacher.open_tab("/tasks/{id}")
    board.click("Reasons")
    expect headings(board)[..4] == ["Judge", "Drafts by", "Preferred", "Reason"]
    sort_by(board, "Preferred")
    expect column(board, 2) == ["Bo", "Ann"]
    expect column(board, 3).map(it => Text(it.cut_text(" Piece ").0))
      == ["First draft", "Second draft"]
    sort_by(board, "Drafts by")
    expect column(board, 2) == ["Ann", "Bo"]
  })
}
