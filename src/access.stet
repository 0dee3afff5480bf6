// Who is who. Queries and mutations get their rows from these functions, and don't test the user
// themselves.
part of state

// Claims say who is who by these, which share nothing with the code below.
pub spec fn State.teaches_class(self, user: User, class_id: Str) -> Bool {
  @classes.row(class_id)?.teacher_id == user.id and user.role >= Role.teacher.rank()
}

pub spec fn State.attends_class(self, user: User, class_id: Str) -> Bool {
  @classes.row(class_id) is not none
    and @enrollments.row((class_id, user.id))?.is_removed == false
    and not @teaches_class(user, class_id)
}

pub spec fn State.teaches_task(self, user: User, task_id: Str) -> Bool {
  @tasks.row(task_id) is some(task) and @teaches_class(user, task.class_id)
}

pub spec fn State.attends_task(self, user: User, task_id: Str) -> Bool {
  @tasks.row(task_id) is some(task) and @attends_class(user, task.class_id)
}

// This includes a student who has since been removed from the task's class.
pub spec fn State.has_ever_joined(self, student_id: Str, task_id: Str) -> Bool {
  @tasks.row(task_id) is some(task) and @enrollments.row((task.class_id, student_id)) is not none
}

// Someone who has been removed from the class is still on its roster.
pub spec fn State.may_take_over(self, account: members.Member, class_id: Str) -> Bool {
  account.role >= Role.teacher.rank()
    and not account.disabled
    and not account.invited
    and @classes.row(class_id)?.teacher_id != account.id
    and @enrollments.row((class_id, account.id)) is none
}

pub fn may_teach(user: User) -> Bool { user.role >= Role.teacher.rank() }

pub fn check_may_teach(user: User) {
  if not may_teach(user) { fail calls.forbidden("Only a teacher can start a class.") }
}

// Someone who is in a class. Only this module can make one, so an export can't skip the test.
pub check Member {
  pub readonly class_id: Text,
  pub readonly class: Class,
  pub readonly is_teacher: Bool,
}

fn State.is_enrolled(self, class_id: Str, user_id: Str) -> Bool {
  @enrollments.get((class_id, user_id)) is some(enrollment) and not enrollment.is_removed
}

fn State.find_member(self, user: User, class_id: Str) -> Member? {
  class = try @classes.get(class_id)
  is_teacher = class.teacher_id == user.id and may_teach(user)
  if not is_teacher and not @is_enrolled(class_id, user.id) { return none }
  Member { class_id, class, is_teacher }
}

// The ids of the classes that the user is in, newest first.
pub fn State.classes_of(self, user: User) -> List<Text> {
  taught = @classes.all_with_key(it => it.teacher, user.id).keys()
  joined = @enrollments.all_with_key(it => it.student, user.id).keys().map(key => key.0)
  (taught + joined).filter(id => @find_member(user, id) is not none).sorted().reversed()
}

// A stranger gets the same answer whether or not the class exists.
pub fn State.member(self, user: User, class_id: Str) -> Member {
  claim succeeds == (@teaches_class(user, class_id) or @attends_class(user, class_id))
  claim if succeeds {
    result.class_id == class_id and @classes.row(class_id) == result.class
  }

  @find_member(user, class_id) else fail calls.not_found("You aren't in that class.")
}

// Returns the class if the user teaches it.
pub fn State.taught_class(self, user: User, class_id: Str) -> Class {
  claim succeeds == @teaches_class(user, class_id)

  member = @member(user, class_id)
  if not member.is_teacher { fail calls.forbidden("That's only for the class's teacher.") }
  member.class
}

// Returns the id of the class that has this code, if the user may join it.
pub fn State.class_to_join(self, user: User, code: Str) -> Text {
  (id, class) = @classes.find(it => it.code, code)
    else fail calls.invalid("No class has that code. Check it with your teacher.", field: "code")
  if class.teacher_id == user.id {
    fail calls.forbidden("You can't be a student in your own class.")
  }

  if @enrollments.get((id, user.id))?.is_removed == true {
    fail calls.forbidden("You were removed from that class. Ask its teacher to let you back in.")
  }

  id
}

// Returns the account's id, if the user may hand their class to it. Every refusal is the same, so
// that this can't be used to look people up.
pub fn State.successor(self, user: User, class_id: Str, account: members.Member?) -> Text {
  if account is some(colleague)
      and colleague.role >= Role.teacher.rank()
      and not (colleague.disabled or colleague.invited)
      and colleague.id != user.id
      and not @enrollments.has((class_id, colleague.id)) {
    return colleague.id
  }

  fail calls.invalid(
    "Enter the address of another teacher or an admin, who has an active account and has never joined this class as a student.",
    field: "email",
  )
}

// The ids of a class's tasks, newest first.
pub fn State.tasks_of(self, member: Member) -> List<Text> {
  @tasks.all_with_key(it => it.class, member.class_id).reversed().keys()
}

// Returns a task, and the user's place in its class.
pub fn State.task_for(self, user: User, task_id: Str) -> (Task, Member) {
  claim succeeds == (@teaches_task(user, task_id) or @attends_task(user, task_id))

  if @tasks.get(task_id) is some(task) and @find_member(user, task.class_id) is some(member) {
    return (task, member)
  }

  fail calls.not_found("That task has been deleted, or you aren't in its class.")
}

// The teacher of a task.
pub check Teacher { pub readonly task_id: Text, pub readonly task: Task }

pub fn State.teacher(self, user: User, task_id: Str) -> Teacher {
  claim succeeds == @teaches_task(user, task_id)
  claim if succeeds {
    result.task_id == task_id and @tasks.row(task_id) == result.task
  }

  (task, member) = @task_for(user, task_id)
  if not member.is_teacher { fail calls.forbidden("That's only for the class's teacher.") }
  Teacher { task_id, task }
}

// A student in a task's class.
pub check Student { pub readonly id: Text, pub readonly task_id: Text, pub readonly task: Task }

pub fn State.student(self, user: User, task_id: Str) -> Student {
  claim succeeds == @attends_task(user, task_id)
  claim if succeeds {
    result.id == user.id and result.task_id == task_id and @tasks.row(task_id) == result.task
  }

  (task, member) = @task_for(user, task_id)
  if member.is_teacher {
    fail calls.forbidden("Only the class's students write and judge.")
  }

  Student { id: user.id, task_id, task }
}
