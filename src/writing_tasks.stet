// The tasks that a teacher sets a class.
import calls { Edit, Seen }
import server/backend { Tx, User }
import ./blank_text
import ./briefs { Brief }
import ./state { State, Task }

pub type Stage = state.Stage

// A task as everyone in its class may see it. A round of second drafts has a `first_task_id`, and
// that task has its id as `round_id`.
pub data TaskDetails {
  key id: Text,
  class_id: Text,
  class_name: Text,
  brief: Brief,
  stage: Stage,
  set_at: Moment,
  is_teacher: Bool,
  first_task_id: Text?,
  round_id: Text?,
}

pub fn details(db: State, user: User, id: Str) -> TaskDetails {
  (task, member) = db.task_for(user, id)
  Task { class_id, brief, set_at, stage, first_task_id } = task
  TaskDetails {
    id,
    class_id,
    class_name: member.class.name,
    brief,
    stage,
    set_at,
    is_teacher: member.is_teacher,
    first_task_id,
    round_id: db.round_of(id),
  }
}

export query one(user: User, db: State, task_id: Text) -> TaskDetails {
  claim succeeds == (db.teaches_task(user, task_id) or db.attends_task(user, task_id))

  details(db, user, task_id)
}

// Returns the new task's id.
export mutation set(user: User, edit db: State, edit tx: Tx, class_id: Text, brief: Brief) -> Text {
  _ = db.taught_class(user, class_id)
  blank_text.check_brief(brief)
  id = tx.new_id()
  db.tasks.insert(id, Task { class_id, brief, set_at: tx.now })
  id
}

// Starts the task's round of second drafts, and returns its id.
export mutation start_round(user: User, edit db: State, edit tx: Tx, task_id: Text) -> Text {
  claim if succeeds {
    (old db).teaches_task(user, task_id)
      and (old db).tasks.row(task_id) is some(first)
      and db.tasks.row(result) is some(round)
      and round.first_task_id == task_id
      and round.brief == first.brief
      and round.stage == :writing
  }

  claim db.has_task_as_it_was(old db, task_id)

  // No task gets a second round.
  claim if succeeds {
    every id: Text { not (old db).is_round_of(id, task_id) }
  }

  teacher = db.teacher(user, task_id)
  Task { class_id, brief, stage, first_task_id, .. } = teacher.task
  if first_task_id is not none {
    fail calls.invalid("Second drafts can't be redrafted again.")
  }

  if stage is not :feedback {
    fail calls.invalid("Share the feedback before second drafts begin.")
  }

  if db.piece_count(teacher) == 0 {
    fail calls.invalid("Nobody handed in a piece, so there's nothing to redraft.")
  }

  if db.round_of(task_id) is not none {
    fail calls.invalid("This task already has its round of second drafts.")
  }

  id = tx.new_id()
  db.tasks.insert(id, Task { class_id, brief, set_at: tx.now, first_task_id: task_id })
  id
}

export query brief_to_edit(user: User, db: State, task_id: Text) -> Brief {
  db.teacher(user, task_id).task.brief
}

export mutation update(user: User, edit db: State, task_id: Text, change: Edit<Brief>) -> Brief {
  claim db.spares_first_tasks(old db, task_id)

  task = db.teacher(user, task_id).task
  brief = change.over(task.brief)
  blank_text.check_brief(brief, saved: task.brief)
  db.tasks.put(task_id, Task { ..task, brief })
  brief
}

// Moves a task on to its next stage, or back to the one before. Sharing is final.
export mutation move_to(
  user: User,
  edit db: State,
  task_id: Text,
  seen: Seen<Stage>,
  stage: Stage,
) {
  claim if succeeds {
    db.stage_of(task_id) == stage
      and (old db).stage_of(task_id) is some(was)
      and is_one_move(was, stage)
  }

  // So reopening the judging gives each student their open pair back, on the same sides.
  claim identical(db.dealt_in(task_id), (old db).dealt_in(task_id))
  claim db.spares_first_tasks(old db, task_id)

  teacher = db.teacher(user, task_id)
  seen.check_unchanged(teacher.task.stage)
  if teacher.task.stage is :feedback {
    fail calls.invalid("The feedback has been shared, and that can't be undone.")
  }

  if (Int(stage) - Int(teacher.task.stage)).abs() != 1 {
    fail calls.invalid("A task moves one stage at a time.")
  }

  if stage is :writing and db.has_dealt_pairs(teacher) {
    fail calls.invalid("Students have begun judging, so the pieces have to stay as they are.")
  }

  db.tasks.put(task_id, Task { ..teacher.task, stage })
}

spec fn is_one_move(from: Stage, to: Stage) -> Bool {
  match from {
    :writing => to is :judging
    :judging => to is :writing | :checking
    :checking => to is :judging | :feedback
    :feedback => false
  }
}

export mutation delete(user: User, edit db: State, seen: Seen<TaskDetails>) {
  claim db.spares_first_tasks(old db, seen.value.id)

  teacher = db.teacher(user, seen.value.id)
  seen.check_unchanged(details(db, user, teacher.task_id))
  if db.piece_count(teacher) > 0 {
    fail calls.invalid("A piece has been handed in, so this task can't be deleted.")
  }

  db.tasks.remove(teacher.task_id)
}
