// The teacher reads each reason as its writers will. These measure the layout, so they run in
// Chromium.
import test_tabs { BrowserTab, css }
import server/scenarios { TestClient }
import ./classroom { Room, hand_in, next_pair }
import ./judging
import ./main { play }
import ./writing_tasks

with scenarios, test_tabs

const acrostic = "Lovely\nOpening\nSo\nEasy to\nRead"

fn give_verdict(judge: TestClient, task_id: Str, reason: Str) {
  pair = next_pair(judge, task_id) else never
  judge.send(Server.judging.judge(task_id, pair.id, :left, judging.Reason(reason)))
}

fn height_of(tab: BrowserTab, place: Str, words: Str) -> F64 {
  boxes = tab.bounding_boxes(css("{place} :is(td, q)", showing: words))
  (boxes.last() else panic("that reason isn't shown")).height
}

// Returns how many lines the reason that has these words takes, on a phone and on a wide screen.
// It's measured against one in the same place that says just "Clearer.".
fn lines_of(tab: BrowserTab, place: Str, words: Str) -> List<F64> {
  [390, 1280].map(width => {
    tab.resize(width, 800)
    (height_of(tab, place, words) / height_of(tab, place, "Clearer.")).round()
  })
}

fn expect_five_lines(room: Room, id: Str, sheets: [Str], writers: [TestClient]) {
  board = room.teacher.open_tab("/tasks/{id}")
  for sheet in sheets {
    board.click(sheet)
    expect lines_of(board, "dialog", "Lovely") == [5.0, 5.0]
    board.click("Close")
  }

  board.click("Reasons")
  expect lines_of(board, "tbody", "Lovely") == [5.0, 5.0]
  room.hide(id, acrostic)
  expect test_tabs.becomes_true(5s, () => board.is_visible("Hidden from the writers"))
  expect lines_of(board, "tbody", "Lovely") == [5.0, 5.0]

  room.hide(id, acrostic, is_hidden: false)
  room.share(id)
  for writer in writers {
    expect lines_of(writer.open_tab("/tasks/{id}"), "main", "Lovely") == [5.0, 5.0]
  }
}

test "a reason of five lines is five lines for the teacher too, in a task and in its round" {
  set_time_limit(5m)
  play(() => {
    room = Room()
    id = room.set_task()
    (ann, bo) = (room.writer("Ann", id, "Apples."), room.writer("Bo", id, "Bells."))
    (cy, di) = (room.enroll("Cy"), room.enroll("Di"))
    room.move_to(id, :judging)
    give_verdict(cy, id, "Clearer.")
    give_verdict(di, id, acrostic)
    expect_five_lines(room, id, ["Read Ann's piece", "Read Bo's piece"], [ann, bo])

    round_id = room.teacher.send(Server.writing_tasks.start_round(id))
    hand_in(ann, round_id, "Ripe apples.")
    room.move_to(round_id, :judging)
    give_verdict(cy, round_id, "Clearer.")
    give_verdict(di, round_id, acrostic)
    expect_five_lines(room, round_id, ["Read Ann's second draft"], [ann])
  })
}
