// The teacher reads each reason as its writers will. These measure the layout, so they run in
// Chromium.
import random
import test_tabs { BrowserTab, css }
import server/scenarios { TestClient }
import ./classroom { Duel, Room, give_verdict, hand_in }
import ./main { play }
import ./writing_tasks

with scenarios, test_tabs

const acrostic = "Lovely\nOpening\nSo\nEasy to\nRead"

fn height_of(tab: BrowserTab, place: Str, words: Str) -> F64 {
  boxes = tab.bounding_boxes(css("{place} :is(td, q)", showing: words))
  (boxes.last() else panic("that reason isn't shown")).height
}

// Returns how many lines the reason that has these words takes, on a phone and on a wide screen.
// It's measured against one in the same place that says just "Clearer.".
fn lines_of(tab: BrowserTab, place: Str, words: Str) -> List<F64> {
  [390, 1280].map(width => {
    tab.resize(width, 800)
    (height_of(tab, place, words) / height_of(tab, place, "Clearer.")).round()
  })
}

fn expect_five_lines(room: Room, id: Str, sheets: [Str], writers: [TestClient]) {
  board = room.teacher.open_tab("/tasks/{id}")
  for sheet in sheets {
    board.click(sheet)
    expect lines_of(board, "dialog", "Lovely") == [5.0, 5.0]
    board.click("Close")
  }

  board.click("Reasons")
  expect lines_of(board, "tbody", "Lovely") == [5.0, 5.0]
  room.hide(id, acrostic)
  expect test_tabs.becomes_true(5s, () => board.is_visible("Hidden from the writers"))
  expect lines_of(board, "tbody", "Lovely") == [5.0, 5.0]

  room.hide(id, acrostic, is_hidden: false)
  room.share(id)
  for writer in writers {
    expect lines_of(writer.open_tab("/tasks/{id}"), "main", "Lovely") == [5.0, 5.0]
  }
}

test "a reason of five lines is five lines for the teacher too, in a task and in its round" {
  set_time_limit(5m)
  play(() => {
    Duel { room, id, ann, bo, ed } = Duel()
    flo = room.enroll("Flo")
    give_verdict(ed, id, reason: "Clearer.")
    give_verdict(flo, id, reason: acrostic)
    expect_five_lines(room, id, ["Read Ann's piece", "Read Bo's piece"], [ann, bo])

    round_id = room.teacher.send(Server.writing_tasks.start_round(id))
    hand_in(ann, round_id, "Ripe apples.")
    room.move_to(round_id, :judging)
    give_verdict(ed, round_id, reason: "Clearer.")
    give_verdict(flo, round_id, reason: acrostic)
    expect_five_lines(room, round_id, ["Read Ann's second draft"], [ann])
  })
}

// Returns a reason that has `tag` in it, with blank lines, indents and breaks at either end. No
// line is long enough to wrap.
fn draw_reason(edit rng: random.Rng, tag: Str) -> Text {
  parts: [Str] = ["\n", "\n\n", "\r\n", "\n  So", "\nRead ", "\n雪", "\n<br>"]
  var drawn = List.filled_by(rng.below(8), _ => Text(parts[rng.below(parts.size)]))
  drawn.insert(rng.between(0, drawn.size), Text(tag))
  drawn.join("")
}

test "whatever its shape, the teacher and the writers get all of a reason, on the same lines" {
  set_time_limit(5m)
  play(() => {
    Duel { room, id, ann, .. } = Duel()
    var rng = random.new(1)
    shaped = List.filled_by(8, i => draw_reason(edit rng, "#{i}")) + ["#8" + "\nI".repeat(499)]
    for i, reason in shaped + ["Clearer.", "W".repeat(1_000)] {
      give_verdict(room.enroll("Judge{i}"), id, reason: reason)
    }

    room.share(id)
    (board, sheet) = (room.teacher.open_tab("/tasks/{id}"), room.teacher.open_tab("/tasks/{id}"))
    board.click("Reasons")
    sheet.click("Read Ann's piece")
    for (tab, place) in [
      (ann.open_tab("/tasks/{id}"), ".remark"),
      (board, "tbody tr"),
      (sheet, "dialog li"),
    ] {
      for i, reason in shaped {
        typed = F64(reason.split('\n').list().size)
        expect lines_of(tab, place, "#{i}") == [typed, typed]
      }

      for width in [390, 1280] {
        tab.resize(width, 800)
        expect not tab.overflows_horizontally(css(place))
        (boxes, frames) = (tab.bounding_boxes(css("{place} q")), tab.bounding_boxes(css(place)))
        for i, box in boxes { expect box.y + box.height <= frames[i].y + frames[i].height }
      }
    }
  })
}
