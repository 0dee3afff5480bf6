// When a piece was handed in makes no difference to the lot.
import server/scenarios
import ./classroom { Room, give_every_verdict, hand_in, next_pair }
import ./main { play }
import ./results

with scenarios

test "of three pieces, each pair is dealt first about as often" {
  set_time_limit(5m)
  play(() => {
    room = Room()
    (writers, di) = (["Ann", "Bo", "Cy"].map(name => room.enroll(name)), room.enroll("Di"))
    var dealt = List<Text>()
    for _ in 0..600 {
      id = room.set_task(pairs_each: 3)
      for i, text in ["A", "B", "C"] { hand_in(writers[i], id, text) }
      room.move_to(id, :judging)
      pair = next_pair(di, id) else never
      dealt.push([pair.left, pair.right].sorted().join(""))
    }

    for pair in ["AB", "AC", "BC"] { expect 150 <= dealt.count(it => it == pair) <= 250 }
  })
}

test "with too few verdicts to go round, each writer goes without about as often" {
  set_time_limit(5m)
  play(() => {
    room = Room()
    (writers, di) = (List.filled_by(20, i => room.enroll("Writer{i}")), room.enroll("Di"))
    var unranked = List<Text>()
    for _ in 0..300 {
      id = room.set_task(pairs_each: 5)
      for writer in writers { hand_in(writer, id, "Once.") }
      room.move_to(id, :judging)
      give_every_verdict(di, id)
      left_out = room.teacher.send(Server.results.order(id)).filter(it => it.place is none)
      expect left_out.size == 10
      unranked.extend(left_out.map(it => it.writer))
    }

    for i in 0..20 { expect 110 <= unranked.count(it => it == "Writer{i}") <= 190 }
  })
}
