// Dealing and judging pairs of drafts.
import tasks
import test_tabs { css }
import server/scenarios { TestClient }
import ./classroom { Contest, judge_all, judge_drafts, next_pair, second_draft_of, whose_drafts }
import ./judging
import ./main { play }
import ./results

with scenarios

fn goals(round: Contest) -> List<Int> {
  [copy round.ann, copy round.bo, copy round.cy, copy round.di].map(
    it => it.send(Server.judging.turn(round.id)).progress.goal
  )
}

fn dealt(student: TestClient, round_id: Str) -> Text {
  whose_drafts(next_pair(student, round_id) else panic("they're due a pair"))
}

test "a student judges each classmate's two drafts once, and never their own" {
  play(() => {
    round = Contest.three_writers().redrafted("ABC")
    expect goals(round) == [2, 2, 2, 3]
    expect judge_drafts(round.ann, round.id, "B") == ["Ann on B: second", "Ann on C: first"]
    expect judge_drafts(round.di, round.id, "AC")
      == ["Di on A: second", "Di on B: first", "Di on C: second"]
  })
}

test "a writer who didn't redraft has no pair" {
  play(() => {
    round = Contest.three_writers().redrafted("AB")
    expect goals(round) == [1, 1, 2, 2]
    expect judge_drafts(round.cy, round.id, "AB") == ["Cy on A: second", "Cy on B: second"]
  })
}

test "pairs each is still the limit" {
  play(() => {
    round = Contest(pairs_each: 2).redrafted("ABCD")
    expect goals(round) == [2, 2, 2, 2] and judge_drafts(round.ann, round.id, "").size == 2
  })
}

// In the first task only Ann is dealt a pair. She holds it, and judges it if `is_judged`. Returns
// the round, and the letters of the two writers in that pair and then of the one who wasn't.
fn after_one_pair(is_judged: Bool = true, is_struck: Bool = false) -> (Contest, Text, Text, Text) {
  first = Contest(pairs_each: 1)
  pair = next_pair(first.ann, first.id) else never
  if is_judged { _ = judge_all(first.ann, first.id, "BCD") }
  if is_struck { first.room.strike(first.id, "Ann") }
  (one, other) = (Text(pair.left[..1]), Text(pair.right[..1]))
  (first.redrafted("ABCD"), one, other, "BCD".replace(one, "").replace(other, ""))
}

table student_by(round: Contest, letter: Str) -> TestClient {
  _ | "B" => round.bo
  _ | "C" => round.cy
  _ | _   => round.di
}

// Spends a few ids, so that each run draws different lots.
fn shift_lots(round: Contest, times: Int) {
  for _ in 0..times { _ = round.room.set_task() }
}

test "a judge is dealt a first draft that wasn't in a pair of theirs, open or judged" {
  (is_judged, shift) = (each(true, false), each(0..4))
  play(() => {
    (round, _, _, unmet) = after_one_pair(is_judged: is_judged)
    shift_lots(round, shift)
    expect dealt(round.ann, round.id) == unmet
  })
}

test "a writer isn't dealt a first draft that faced theirs, even in a struck verdict" {
  (is_struck, shift) = (each(false, true), each(0..4))
  play(() => {
    (round, one, _, unmet) = after_one_pair(is_struck: is_struck)
    shift_lots(round, shift)
    expect ["A", unmet].has(dealt(student_by(round, one), round.id))
  })
}

test "a pair that has been dealt less goes first, even if its first draft has been met" {
  play(() => {
    (round, one, other, unmet) = after_one_pair()

    // With the others withheld, Ed can only be dealt the pair that Ann hasn't met.
    for letter in ["A", one, other] { round.room.withhold(round.id, second_draft_of(letter)) }
    expect dealt(round.room.enroll("Ed"), round.id) == unmet
    for letter in ["A", one, other] {
      round.room.withhold(round.id, second_draft_of(letter), is_withheld: false)
    }

    expect [one, other].has(dealt(round.ann, round.id))
  })
}

test "lots decide among equal pairs, and which side the second draft is on" {
  play(() => {
    Contest { room, id, .. } = Contest.three_writers().redrafted("AB")
    var seen = Set<Text>()
    ed = room.enroll("Ed")
    for _ in 0..40 {
      pair = next_pair(ed, id) else never
      seen.add(pair.left)

      // Taking the pair back starts the draw again.
      second = second_draft_of(whose_drafts(pair))
      room.withhold(id, second)
      room.withhold(id, second, is_withheld: false)
    }

    expect seen.size == 4
  })
}

test "students who ask at once are dealt different writers' drafts" {
  play(() => {
    Contest { room, id, di, .. } = Contest.three_writers().redrafted("ABC")
    judges = [di, room.enroll("Ed"), room.enroll("Flo")]
    simulate(only: [], () => {
      expect tasks.map_index(3, i => dealt(judges[i], id)).sorted() == ["A", "B", "C"]
    })
  })
}

test "a judge's screen has two drafts, and doesn't say which is newer" with test_tabs {
  play(() => {
    Contest { room, id, ann, di, .. } = Contest.three_writers().redrafted("A")
    expect ann.open_tab("/tasks/{id}").is_visible("It takes a classmate's two drafts.")
    tab = di.open_tab("/tasks/{id}")
    tab.click("Show me a pair")
    texts = tab.texts(css(".contender .prose"))
    expect texts.sorted() == ["Apples.", "Ripe apples."]
    expect tab.texts(css(".contender h3")) == ["Piece A", "Piece B"]
    tab.click(if texts[0] == "Ripe apples." { "A is stronger" } else { "B is stronger" })
    tab.type("Why is it stronger?", "I can taste them.")
    tab.click("Send my verdict")
    expect tab.is_visible("You've judged 1 pair")
    expect room.teacher.send(Server.results.order(id)).map(it => (it.wins, it.comparisons))
      == [(1, 1)]
  })
}
