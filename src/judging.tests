import calls { Seen }
import tasks
import test_tabs { css }
import server/scenarios { becomes_true, kill, start, wait }
import ./account { joined }
import ./classroom { Contest, Room, judge_all, next_pair }
import ./main { play }
import ./roster
import ./results
import ./moderation
import ./writing_tasks { Stage }
import ./writing

with scenarios

const being_checked = "Your teacher has ended the judging, and is checking the reasons."

test "a student judges every pair of the others' pieces, once" {
  play(() => {
    Contest { id, ann, cy, .. } = Contest()
    expect judge_all(ann, id, "ABCD") == ["B beats C", "B beats D", "C beats D"]
    expect judge_all(cy, id, "ABCD") == ["A beats B", "A beats D", "B beats D"]
    expect ann.send(Server.judging.turn(id)).progress == Progress { judged: 3, goal: 3 }
  })
}

test "a student who handed nothing in judges too, up to the teacher's limit" {
  play(() => {
    Contest { room, id, .. } = Contest(pairs_each: 4)
    reasons = judge_all(room.enroll("Ed"), id, "ABCD")
    expect reasons.size == 4
    for piece in ["A", "B", "C", "D"] { expect reasons.count(it => it.contains(piece)) == 2 }
  })
}

test "a piece's side doesn't show which was handed in first" {
  play(() => {
    Contest { id, ann, bo, cy, di, .. } = Contest()
    var was_earlier_on_left = Set<Bool>()
    for student in [copy ann, copy bo, copy cy, copy di] {
      while next_pair(student, id) is some(pair) {
        was_earlier_on_left.add(pair.left < pair.right)
        student.send(Server.judging.judge(id, pair.id, :left, "Vivid."))
      }
    }

    expect was_earlier_on_left.size == 2
  })
}

test "neither asking again nor a restart changes a student's pair" {
  play(() => {
    Contest { id, ann, .. } = Contest()
    pair = next_pair(ann, id)
    kill()
    start([])
    for _ in 0..3 { expect pair is not none and next_pair(ann, id) == pair }
  })
}

test "students who start at the same moment see the pieces equally" {
  play(() => {
    Contest { room, id, .. } = Contest()
    judges = ["Ed", "Flo", "Gus", "Hal"].map(name => room.enroll(name))
    simulate(only: [], () => {
      pairs = tasks.map_index(judges.size, i => next_pair(judges[i], id))
      for piece in ["Apples.", "Bells.", "Crows.", "Dust."] {
        expect pairs.count(it => it?.left == piece or it?.right == piece) == 2
      }
    })
  })
}

test "of two verdicts that are sent on one pair at once, only one counts" {
  play(() => {
    Contest { id, ann, .. } = Contest()
    pair = next_pair(ann, id) else never
    simulate(only: [], () => {
      replies = tasks.map_index(
        2,
        i => ann.post_call(Server.judging.judge(id, pair.id, Side.all[i], "Vivid.")),
      )
      expect replies.count(it => it.contains("You've already judged that pair.")) == 1
      expect ann.send(Server.judging.turn(id)).progress.judged == 1
    })
  })
}

test "a student who asks twice at once is dealt one pair" {
  play(() => {
    Contest { id, ann, .. } = Contest()
    simulate(only: [], () => {
      pairs = tasks.map_index(2, _ => next_pair(ann, id))
      expect pairs[0] is not none and pairs[0] == pairs[1]
    })
  })
}

test "a verdict that races the withholding of its piece is either counted or refused" {
  play(() => {
    Contest { room, id, ann, .. } = Contest()
    pair = next_pair(ann, id) else never
    standings = room.teacher.send(Server.results.order(id))
    piece_id = (standings.first_where(it => it.text == pair.left) else never).id
    simulate(only: [], () => {
      replies = tasks.map_index(2, i => match i {
        0 => ann.post_call(Server.judging.judge(id, pair.id, :left, "Vivid."))
        else => room.teacher.post_call(Server.moderation.withhold_piece(id, piece_id, true))
      })

      winners = room.teacher.send(Server.results.verdicts(id)).map(it => it.winner_id)
      if replies[0].contains("Your teacher has taken that pair back") {
        expect winners.is_empty()
      } else {
        expect replies[0].status() < 300 and winners == [piece_id]
      }

      expect next_pair(ann, id) is some(next) and next.left != pair.left and next.right != pair.left
    })
  })
}

test "a verdict that races the end of the judging is there to be checked, or is refused" {
  play(() => {
    Contest { room, id, ann, .. } = Contest()
    verdict = Server.judging.judge(id, (next_pair(ann, id) else never).id, :left, "Awful.")
    ending = Server.writing_tasks.move_to(id, Seen.of(Stage.judging), :checking)
    simulate(only: [], () => {
      // Each says whether the verdict was in, as far as they can tell.
      was_in = tasks.map_index(2, i => {
        if i == 0 { return not ann.post_call(verdict).contains(being_checked) }
        room.teacher.send(ending)
        room.teacher.send(Server.results.verdicts(id)).size == 1
      })

      expect was_in[0] == was_in[1]
      expect ann.send(Server.judging.turn(id)).progress.judged == Int(was_in[1])
    })
  })
}

test "a verdict is saved once, even if the server crashes or its disk fails" {
  play(() => {
    Contest { id, ann, .. } = Contest()
    verdict = Server.judging.judge(id, (next_pair(ann, id) else never).id, :left, "Vivid.")
    same_call = ann.with_header("idempotency-key", "first-verdict")
    _ = simulate(() => same_call.post_call(verdict))
    same_call.send(verdict)
    expect ann.send(Server.judging.turn(id)).progress.judged == 1
  })
}

test "a reason that can't be seen is refused" {
  play(() => {
    Contest { id, ann, .. } = Contest()
    pair = next_pair(ann, id) else never
    fields = "\"task_id\":\"{id}\",\"pair_id\":\"{pair.id}\",\"stronger\":\"left\""
    reply = ann.post("/_calls/judging/judge", "\{{fields},\"reason\":\"\u{200b}\"}")
    expect reply.contains("Give a reason")
    expect ann.send(Server.judging.turn(id)).progress.judged == 0
  })
}

test "a pair can only be judged by its student, while they're in the class" {
  play(() => {
    Contest { room, id, ann, bo, .. } = Contest()
    verdict = Server.judging.judge(id, (next_pair(ann, id) else never).id, :left, "Vivid.")
    expect bo.send(verdict) fails e and e.kind is :not_found
    expect room.teacher.send(verdict) fails e and e.kind is :forbidden
    expect next_pair(joined("Mal"), id) fails e and e.kind is :not_found
    room.teacher.send(Server.roster.set_removed(room.id, room.id_of("Ann"), true))
    expect ann.send(verdict) fails e and e.kind is :not_found
    expect ann.send(Server.judging.turn(id)) fails e and e.kind is :not_found
  })
}

test "pairs are dealt only during the judging, and then the writing can't be reopened" {
  play(() => {
    Contest { room, id, ann, bo, .. } = Contest()
    room.move_to(id, :writing)
    expect next_pair(ann, id) fails e and e.message.starts_with("The judging starts when")
    room.move_to(id, :judging)
    expect next_pair(ann, id) is not none
    expect room.move_to(id, :writing) fails e and e.message.starts_with("Students have begun")
    room.share(id)
    expect next_pair(bo, id) fails e and e.message == "Your teacher has ended the judging."
    expect ann.send(Server.judging.turn(id)).pair is none
  })
}

// ## Through the page

test "a student is taken through their pairs, and has to give a reason for each" with test_tabs {
  play(() => {
    Contest { id, ann, .. } = Contest(pairs_each: 2)
    tab = ann.open_tab("/tasks/{id}")
    expect tab.is_visible("You have 2 pairs to judge")
    tab.click("Show me a pair")
    for number in 1..=2 {
      pair = next_pair(ann, id) else never
      expect tab.is_visible("Pair {number} of 2")
      expect tab.texts(css(".contender .prose")) == [pair.left, pair.right]
      expect not tab.is_checked("B is stronger") and tab.value("Why is it stronger?") == ""
      tab.click("B is stronger")
      tab.type("Why is it stronger?", " ")
      tab.click("Send my verdict")
      expect tab.is_visible("Give a reason, in up to 1,000 characters.")
      tab.type("Why is it stronger?", "I could hear it.")
      tab.set_network(:lost_reply(1))
      tab.click("Send my verdict")
      wait(45s)
    }

    expect tab.is_visible("You've judged 2 pairs")
  })
}

test "a student's screen follows the close, and says if there are too few pieces" with test_tabs {
  play(() => {
    room = Room()
    id = room.set_task()
    _ = room.writer("Bo", id, "Bells.")
    tab = room.writer("Ann", id, "Apples.").open_tab("/tasks/{id}")
    room.move_to(id, :judging)
    expect becomes_true(5s, () => tab.is_visible("There's no pair for you to judge"))
  })
}

test "a verdict that arrives after the end is refused, and its judge is told" with test_tabs {
  play(() => {
    Contest { room, id, ann, .. } = Contest()
    tab = ann.open_tab("/tasks/{id}")
    tab.click("Show me a pair")
    tab.click("A is stronger")
    tab.type("Why is it stronger?", "I could hear it.")
    tab.set_network(:late_request(2s))
    tab.click("Send my verdict")
    room.move_to(id, :checking)
    wait(10s)
    expect tab.has_text(css("body"), being_checked)
    expect ann.send(Server.judging.turn(id)).progress.judged == 0
  })
}

test "the checking holds up a student's pair, and reopening the judging gives it back"
    with test_tabs {
  play(() => {
    Contest { room, id, ann, di, .. } = Contest.three_writers()
    pair = next_pair(di, id) else never
    verdict = Server.judging.judge(id, pair.id, :left, "Vivid.")
    expect room.move_to(id, :feedback) fails e and e.message == "A task moves one stage at a time."

    room.move_to(id, :checking)
    expect di.send(verdict) fails e and e.message == being_checked
    expect next_pair(room.enroll("Ed"), id) fails e and e.message == being_checked
    expect di.send(Server.judging.turn(id)).pair is none
    expect ann.send(Server.writing.feedback(id)).is_empty()
    for student in [copy ann, copy di] {
      tab = student.open_tab("/tasks/{id}")
      expect tab.texts(css("main h2")) == ["Your teacher is checking the reasons"]
      expect tab.count(css("main button")) == 0
    }

    room.move_to(id, :judging)
    expect di.send(Server.judging.turn(id)).pair == pair
    di.send(verdict)
    expect di.send(Server.judging.turn(id)).progress.judged == 1
  })
}
