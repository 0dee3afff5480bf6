// Search finds a row of the teacher's tables by what the row shows.
import test_tabs { BrowserTab, css }
import server/scenarios { wait }
import ./classroom { Contest, next_pair }
import ./judging
import ./main { play }

with scenarios, test_tabs

fn search(board: BrowserTab, words: Str) {
  board.type("Search", words)
  wait(1s)
}

// Returns the name beside the address in each row that's found.
fn found(board: BrowserTab, table: Str, words: Str) -> List<Text> {
  board.click(table)
  search(board, words)
  board.texts(css("tbody td:has(.email)")).map(it => Text(it.cut(' ').0)).sorted()
}

test "each table finds a student by their address" {
  play(() => {
    Contest { room, id, .. } = Contest.without_di()
    board = room.teacher.open_tab("/tasks/{id}")
    for table in ["The order", "Reasons", "Judges", "Students"] {
      expect found(board, table, "ann@example.com") == ["Ann"]
      expect found(board, table, "nobody@example.com").is_empty()
    }

    expect found(board, "Students", "Not handed in") == ["Di"]
    expect found(board, "The order", "Apples") == ["Ann"]
    expect found(board, "Reasons", "Ann") == ["Ann", "Bo", "Cy"]
  })
}

test "a label finds just the rows that have it, for as long as they do" {
  play(() => {
    Contest { room, id, .. } = Contest.without_di()
    for name in ["Bo", "Cy"] { room.strike(id, name) }
    room.hide(id, "B beats C")
    room.withhold(id, "Crows.")
    board = room.teacher.open_tab("/tasks/{id}")
    expect found(board, "The order", "Unranked") == ["Ann"]
    expect found(board, "The order", "Withheld") == ["Cy"]
    expect found(board, "Reasons", "Struck out") == ["Bo", "Cy"]
    expect found(board, "Reasons", "Hidden") == ["Ann"]
    board.click("Show “B beats C”")
    wait(1s)
    expect board.count(css("tbody .email")) == 0 and board.has_text(css("tbody"), "No results")
  })
}

test "a round's tables find the draft that was preferred, and a writer's address" {
  play(() => {
    Contest { room, id, di, .. } = Contest.without_di().redrafted("AB")
    while next_pair(di, id) is some(pair) {
      side: judging.Side = if pair.left is "Ripe apples." | "Bells." { :left } else { :right }
      di.send(Server.judging.judge(id, pair.id, side, "Clearer."))
    }

    board = room.teacher.open_tab("/tasks/{id}")
    expect found(board, "The order", "bo@example.com") == ["Bo"]
    for (words, writer) in [("Second draft", "Ann"), ("First draft", "Bo")] {
      expect found(board, "Reasons", words) == ["Di"]
      expect board.texts(css("tbody td:nth-child(2)")) == [writer]
    }
  })
}
