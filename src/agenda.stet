// Lists of tasks, each with where it stands for the person who is looking.
import server/backend { User }
import ./state { State, Student, Teacher }
import ./writing_tasks { TaskDetails }

pub type Status =
  | pieces_in(Int)
  | verdicts_in(Int)
  | to_write
  | no_first_draft
  | handed_in
  | to_judge(Int)
  | done_judging
  | being_checked
  | feedback_ready
  | sat_out

pub data ListedTask { details: TaskDetails, status: Status }

const latest_per_class = 3

export query of_class(user: User, db: State, class_id: Text) -> List<ListedTask> {
  db.tasks_of(db.member(user, class_id)).map(id => listed(db, user, id))
}

// The newest few tasks of each class that the user is in.
export query latest(user: User, db: State) -> List<ListedTask> {
  db.classes_of(user).flat_map(class_id => {
    var ids = db.tasks_of(db.member(user, class_id))
    ids.truncate(latest_per_class)
    ids.map(id => listed(db, user, id))
  })
}

fn listed(db: State, user: User, task_id: Str) -> ListedTask {
  details = writing_tasks.details(db, user, task_id)
  status = if details.is_teacher {
    teacher_status(db, db.teacher(user, task_id))
  } else {
    student_status(db, db.student(user, task_id))
  }

  ListedTask { details, status }
}

fn teacher_status(db: State, teacher: Teacher) -> Status {
  if teacher.task.stage is :writing { return :pieces_in(db.piece_count(teacher)) }
  :verdicts_in(db.signed_verdicts(teacher).size)
}

fn student_status(db: State, student: Student) -> Status {
  has_piece = db.own_piece(student) is not none
  match student.task.stage {
    :writing if student.task.first_task_id is not none and db.own_first_draft(student) is none =>
      :no_first_draft
    :writing => if has_piece { :handed_in } else { :to_write }
    :judging => {
      progress = db.own_progress(student)
      if progress.judged < progress.goal {
        :to_judge(progress.goal - progress.judged)
      } else {
        :done_judging
      }
    }
    :checking => :being_checked
    :feedback => if has_piece { :feedback_ready } else { :sat_out }
  }
}
