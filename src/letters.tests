// The teacher is given the letters that each judge saw.
import test_tabs { BrowserTab, css }
import server/scenarios
import ./classroom { Contest, next_pair }
import ./main { play }

with scenarios, test_tabs

// Judges the pair on the screen, and returns the texts that were A and B.
fn pick(bench: BrowserTab, letter: Str, reason: Str) -> (Text, Text) {
  expect bench.texts(css(".contender h3")) == ["Piece A", "Piece B"]
  texts = bench.texts(css(".contender .prose"))
  bench.click("{letter} is stronger")
  bench.type("Why is it stronger?", reason)
  bench.click("Send my verdict")
  (texts[0], texts[1])
}

table writer_of(text: Str) -> Str {
  "Apples." or "Ripe apples." => "Ann"
  "Bells." or "Loud bells."   => "Bo"
  else                        => "Cy"
}

// Returns the text of the one element that has this reason in it.
fn beside(tab: BrowserTab, selector: Str, reason: Str) -> Text {
  [text] = tab.texts(css(selector, showing: reason)) else panic("it should be there once")
  text
}

fn on_sheet(board: BrowserTab, button: Str, reason: Str) -> Text {
  board.click("The order")
  board.click(button)
  line = beside(board, "dialog li", reason)
  board.click("Close")
  line
}

fn under_reasons(board: BrowserTab, reason: Str) -> Text {
  board.click("Reasons")
  beside(board, "tbody tr", reason)
}

test "Reasons and both sheets give the judge's letters, and the writers are told the same" {
  play(() => {
    Contest { room, id, ann, bo, cy, di } = Contest.three_writers()
    bench = di.open_tab("/tasks/{id}")
    bench.click("Show me a pair")
    board = room.teacher.open_tab("/tasks/{id}")
    for i, letter in ["A", "B", "B"] {
      reason = "A is dull {i}"
      shown = pick(bench, letter, reason)
      (a, b) = (writer_of(shown.0), writer_of(shown.1))
      board.reload()
      preferred_first = if letter == "A" {
        "{a} Piece A {b} Piece B"
      } else {
        "{b} Piece B {a} Piece A"
      }

      expect under_reasons(board, reason).contains(preferred_first)
      expect on_sheet(board, "Read {a}'s piece", reason)
        .contains("This was piece A, and {b}'s was piece B")
      expect on_sheet(board, "Read {b}'s piece", reason)
        .contains("This was piece B, and {a}'s was piece A")
    }

    room.share(id)
    for (name, writer) in [("Ann", ann), ("Bo", bo), ("Cy", cy)] {
      feedback = writer.open_tab("/tasks/{id}")
      reasons = feedback.texts(css(".remark q"))
      expect reasons.size == 4
      for reason in reasons {
        letter = if beside(feedback, ".remark", reason).contains("Yours was piece A") {
          "A"
        } else {
          "B"
        }

        expect under_reasons(board, reason).contains("{name} Piece {letter}")
        expect on_sheet(board, "Read {name}'s piece", reason).contains("This was piece {letter}")
      }
    }
  })
}

test "in a round, Reasons and the sheet give the preferred draft's letter" {
  play(() => {
    Contest { room, id, di, .. } = Contest.three_writers().redrafted("AB")
    bench = di.open_tab("/tasks/{id}")
    bench.click("Show me a pair")
    board = room.teacher.open_tab("/tasks/{id}")
    for _ in 0..2 {
      pair = next_pair(di, id) else never
      name = writer_of(pair.left)
      (letter, reason) =
        (if pair.left is "Ripe apples." | "Bells." { "A" } else { "B" }, "On {name}.")
      _ = pick(bench, letter, reason)
      board.reload()
      (label, word) = if name == "Ann" { ("Second", "second") } else { ("First", "first") }
      expect under_reasons(board, reason).contains("{name} {label} draft Piece {letter}")
      expect on_sheet(board, "Read {name}'s first draft", reason)
        .contains("The {word} draft was piece {letter}")
    }
  })
}
