// A student judges pairs of their classmates' pieces, one pair at a time.
import calls
import server/backend { Tx, User }
import ./state { Progress, Reason, State, Student }

pub type ShownPair = state.ShownPair
pub type Side = state.Side

pub data Turn { pair: ShownPair?, progress: Progress }

export query turn(user: User, db: State, task_id: Text) -> Turn {
  claim succeeds == db.attends_task(user, task_id)

  student = db.student(user, task_id)
  Turn {
    pair: if student.task.stage is :judging { db.open_pair(student) } else { none },
    progress: db.own_progress(student),
  }
}

export mutation ask_for_pair(user: User, edit db: State, edit tx: Tx, task_id: Text) {
  student = db.student(user, task_id)
  check_is_open(student)
  db.deal(edit tx, student)
}

// Saves a verdict, and deals the next pair.
export mutation judge(
  user: User,
  edit db: State,
  edit tx: Tx,
  task_id: Text,
  pair_id: Text,
  stronger: Side,
  reason: Reason,
) {
  student = db.student(user, task_id)
  check_is_open(student)
  db.give_verdict(student, pair_id, stronger, reason)
  db.deal(edit tx, student)
}

fn check_is_open(student: Student) {
  match student.task.stage {
    :writing => fail calls.invalid("The judging starts when your teacher closes the writing.")
    :judging => {}
    :feedback => fail calls.invalid("Your teacher has ended the judging.")
  }
}
