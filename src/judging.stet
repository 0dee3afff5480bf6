// A student judges pairs of their classmates' pieces, one pair at a time.
import calls
import server/backend { Tx, User }
import ./blank_text { NewReason }
import ./state { Progress, State, Student, piece_facing, piece_on }

pub type ShownPair = state.ShownPair
pub type Side = state.Side

pub data Turn { pair: ShownPair?, progress: Progress }

spec fn may_judge(db: State, user: User, task_id: Str) -> Bool {
  db.attends_task(user, task_id) and db.stage_of(task_id) == :judging
}

export query turn(user: User, db: State, task_id: Text) -> Turn {
  claim succeeds == db.attends_task(user, task_id)
  claim if succeeds {
    db.shows(
      result.pair,
      if may_judge(db, user, task_id) { db.awaiting(task_id, user.id) } else { none },
    )
  }

  // The page offers a pair just when this says that the student is short of their goal.
  claim if succeeds {
    (result.progress.judged < result.progress.goal) == db.has_more_to_judge(task_id, user.id)
  }

  student = db.student(user, task_id)
  Turn {
    pair: if student.task.stage is :judging { db.open_pair(student) } else { none },
    progress: db.own_progress(student),
  }
}

export mutation ask_for_pair(user: User, edit db: State, edit tx: Tx, task_id: Text) {
  claim succeeds == may_judge(old db, user, task_id)
  claim if succeeds {
    db.has_open_pair(task_id, user.id) == (old db).has_more_to_judge(task_id, user.id)
  }

  claim db.adds_only_fair_pairs(old db, task_id, user.id)
  claim db.spares_first_tasks(old db, task_id)

  student = db.student(user, task_id)
  check_is_open(student)
  db.deal(edit tx, student)
}

// Saves a verdict, and deals the next pair.
export mutation judge(
  user: User,
  edit db: State,
  edit tx: Tx,
  task_id: Text,
  pair_id: Text,
  stronger: Side,
  reason: NewReason,
) {
  // A verdict on the pair that `turn` shows is accepted, and the win goes to the piece that was
  // shown on the side that the student picked.
  claim if may_judge(old db, user, task_id)
      and (old db).awaiting(task_id, user.id) is some(dealt)
      and dealt.1.id == pair_id {
    succeeds
      and db.has_verdict(dealt, stronger, reason)
      and db.adds_one_win(old db, task_id, piece_on(stronger, dealt), piece_facing(stronger, dealt))
  }

  // A verdict on a pair that was taken back, or judged already, never lands on another.
  claim if succeeds {
    (old db).dealt_to_judge(task_id, user.id).any(it => it.1.id == pair_id and it.1.verdict is none)
  }

  claim db.adds_only_fair_pairs(old db, task_id, user.id)
  claim if succeeds {
    db.has_open_pair(task_id, user.id) == db.has_more_to_judge(task_id, user.id)
  }

  claim db.spares_first_tasks(old db, task_id)

  student = db.student(user, task_id)
  check_is_open(student)
  db.give_verdict(student, pair_id, stronger, reason)
  db.deal(edit tx, student)
}

fn check_is_open(student: Student) {
  match student.task.stage {
    :writing => fail calls.invalid("The judging starts when your teacher closes the writing.")
    :judging => {}
    :checking =>
      fail calls.invalid("Your teacher has ended the judging, and is checking the reasons.")
    :feedback => fail calls.invalid("Your teacher has ended the judging.")
  }
}
