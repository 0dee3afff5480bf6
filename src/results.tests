import server/scenarios
import ./classroom { Contest, next_pair }
import ./main { play }
import ./people { invited }

with scenarios

test "the order goes by verdicts, and leaves out a pair that was only dealt" {
  play(() => {
    Contest { room, id, cy, .. } = Contest.judged()
    expect next_pair(cy, id) is not none
    standings = room.teacher.send(Server.results.order(id))
    expect standings.map(it => "{it.writer} {it.text} {it.wins}/{it.comparisons}")
      == ["Di Dust. 3/4", "Bo Bells. 1/2", "Cy Crows. 2/4", "Ann Apples. 0/2"]
    expect standings.map(it => it.place) == [1, 2, 2, 4]
  })
}

test "nobody but the class's teacher sees the results" {
  play(() => {
    Contest { room, id, ann, .. } = Contest.judged()
    room.move_to(id, :feedback)
    for (person, status) in [(copy ann, 403), (invited("Ulla", :admin).0, 404)] {
      expect person.post_call(Server.results.order(id)).status() == status
      expect person.post_call(Server.results.verdicts(id)).status() == status
      expect person.post_call(Server.results.students(id)).status() == status
    }
  })
}
