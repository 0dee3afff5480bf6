// Search finds a row of the teacher's tables by what the row shows.
import test_tabs { BrowserTab, css, role }
import text_search
import server/scenarios { wait }
import ./classroom { Contest, judge_all, judge_drafts, next_pair }
import ./judging
import ./main { play }
import ./screens { column }

with scenarios, test_tabs

fn search(board: BrowserTab, words: Str) {
  board.type("Search", words)
  wait(1s)
}

// Returns the name beside the address in each row that's found.
fn found(board: BrowserTab, table: Str, words: Str) -> List<Text> {
  board.click(table)
  search(board, words)
  board.texts(css("tbody td:has(.email)")).map(it => Text(it.cut(' ').0)).sorted()
}

test "each table finds a student by their address" {
  play(() => {
    Contest { room, id, .. } = Contest.three_writers()
    board = room.teacher.open_tab("/tasks/{id}")
    for table in ["The order", "Reasons", "Judges", "Students"] {
      expect found(board, table, "ann@example.com") == ["Ann"]
      expect found(board, table, "nobody@example.com").is_empty()
    }

    expect found(board, "Students", "Not handed in") == ["Di"]
    expect found(board, "The order", "Apples") == ["Ann"]
    expect found(board, "Reasons", "Ann") == ["Ann", "Bo", "Cy"]
  })
}

test "a label finds just the rows that have it, for as long as they do" {
  play(() => {
    Contest { room, id, .. } = Contest.three_writers()
    for name in ["Bo", "Cy"] { room.strike(id, name) }
    room.hide(id, "B beats C")
    room.withhold(id, "Crows.")
    board = room.teacher.open_tab("/tasks/{id}")
    expect found(board, "The order", "Unranked") == ["Ann"]
    expect found(board, "The order", "Withheld") == ["Cy"]
    expect found(board, "Reasons", "Struck out") == ["Bo", "Cy"]
    expect found(board, "Reasons", "Hidden") == ["Ann"]
    board.click("Show “B beats C”")
    wait(1s)
    expect board.count(css("tbody .email")) == 0 and board.has_text(css("main"), "No results")
  })
}

test "a round's tables find the draft that was preferred, and a writer's address" {
  play(() => {
    Contest { room, id, di, .. } = Contest.three_writers().redrafted("AB")
    while next_pair(di, id) is some(pair) {
      side: judging.Side = if pair.left is "Ripe apples." | "Bells." { :left } else { :right }
      di.send(Server.judging.judge(id, pair.id, side, "Clearer."))
    }

    board = room.teacher.open_tab("/tasks/{id}")
    expect found(board, "The order", "bo@example.com") == ["Bo"]
    for (words, writer) in [("Second draft", "Ann"), ("First draft", "Bo")] {
      expect found(board, "Reasons", words) == ["Di"]
      expect column(board, 2) == [writer]
    }
  })
}

// ## Whatever a table shows

// Returns the text of each row's cells, apart from those that are just for buttons.
fn cells_of(board: BrowserTab) -> List<List<Text>> {
  List.filled_by(board.count(css("tbody tr:has(.email)")), i => {
    board.texts(css("tbody tr:nth-child({i + 1}) td:not(:has(button.small))"))
  })
}

// Searches each of a task's tables for the text of each cell, and expects the rows that show its
// words. A number may also find one that a row holds and doesn't show, such as a round's
// percentage.
fn search_every_cell(contest: Contest) {
  board = contest.room.teacher.open_tab("/tasks/{contest.id}")
  for table in board.texts(role(:tab)) {
    board.click(table)
    rows = cells_of(board)
    for words in Set.of(rows.flat_map(cells => cells)) {
      wanted = rows.filter(
        cells => words.words().list().all(it => text_search.contains(cells.join(" "), it))
      )
      search(board, words)
      expect cells_of(board).filter(it => wanted.has(it) or not words.bytes.any(c => c.is_digit()))
        == wanted
    }
  }
}

test "in a task, Search finds a row by anything that its cells show" {
  play(() => {
    contest = Contest()
    Contest { room, id, ann, .. } = copy contest
    _ = room.enroll("Ed")
    room.withhold(id, "Dust.")
    room.move_to(id, :writing)
    search_every_cell(contest)

    room.move_to(id, :judging)
    for (judge, taste) in [
      (ann, "BC"),
      (copy contest.bo, "CA"),
      (copy contest.cy, "AB"),
      (copy contest.di, "ABC"),
    ] {
      _ = judge_all(judge, id, taste)
    }

    room.strike(id, "Di")
    for reason in ["A beats C", "C beats A"] { room.hide(id, reason) }
    search_every_cell(contest)
  })
}

test "in a round, Search finds a row by anything that its cells show" {
  play(() => {
    first = Contest.three_writers()
    round = first.redrafted("ABC")
    Contest { room, id, di, .. } = copy round
    for name in ["Bo", "Cy"] { room.strike(first.id, name) }
    room.withhold(first.id, "Crows.")
    room.move_to(id, :writing)
    search_every_cell(round)

    room.move_to(id, :judging)
    _ = (
      judge_drafts(di, id, "A"),
      judge_drafts(round.cy, id, "B"),
      judge_drafts(round.ann, id, "B"),
    )
    room.strike(id, "Ann")
    room.hide(id, "Di on A: second")
    room.withhold(id, "Loud bells.")
    search_every_cell(round)
  })
}
