// The teacher's spreadsheets, byte for byte.
import test_tabs
import server/scenarios
import ./classroom { Contest, Room, hand_in, judge_all, judge_drafts }
import ./main { play }

with scenarios, test_tabs

fn download_of(room: Room, task_id: Str) -> List<u8> {
  board = room.teacher.open_tab("/tasks/{task_id}")
  board.click("Download")
  board.downloads().last()?.body else panic("it was just downloaded")
}

fn sheet_of(rows: [Str]) -> List<u8> { "\u{feff}{rows.join("\r\n")}\r\n".into_bytes() }

test "a task's download keeps a piece's quotes and lines, and guards against formulas" {
  play(() => {
    Contest { room, ann, bo, cy, .. } = Contest.three_writers()
    id = room.set_task()
    hand_in(ann, id, "- Go, \"Zoë\".\n- No.")
    hand_in(bo, id, "Bells.")
    hand_in(cy, id, "Crows.")
    room.move_to(id, :judging)
    expect judge_all(ann, id, "BC") == ["B beats C"]
    expect download_of(room, id) == sheet_of([
      "Place,Writer,Wins,Comparisons,Share of wins,Piece,Email",
      `"1","Bo","1","1","100%","Bells.","bo@example.com"`,
      `"2","Cy","0","1","0%","Crows.","cy@example.com"`,
      `"Unranked","Ann","0","0","","'- Go, ""Zoë"".` + "\n" + `'- No.","ann@example.com"`,
    ])
  })
}

test "a round's download has each writer's present place in the first task, or says Unranked" {
  play(() => {
    first = Contest.three_writers()
    Contest { room, id, ann, .. } = first.redrafted("AB")
    expect judge_drafts(ann, id, "B") == ["Ann on B: second"]
    for name in ["Bo", "Cy"] { room.strike(first.id, name) }
    expect download_of(room, id) == sheet_of([
      "Place by improvement,Writer,Second preferred,Verdicts,Share,Place in first task,First draft,Second draft,Email",
      `"1","Bo","1","1","100%","1","Bells.","Loud bells.","bo@example.com"`,
      `"Unranked","Ann","0","0","","Unranked","Apples.","Ripe apples.","ann@example.com"`,
    ])
  })
}
