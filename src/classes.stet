// Starting a class, joining one, and finding the ones that you're in.
import calls { Edit }
import server/backend { Tx, User }
import ./account
import ./class_codes
import ./state { Class, Enrollment, Member, State }

pub type ClassName = state.ClassName

pub data ClassSummary { key id: Text, name: ClassName, teacher: Text, is_teacher: Bool }

fn summary(db: State, member: Member) -> ClassSummary {
  ClassSummary {
    id: member.class_id,
    name: member.class.name,
    teacher: account.name_of(db, member.class.teacher_id),
    is_teacher: member.is_teacher,
  }
}

export query mine(user: User, db: State) -> List<ClassSummary> {
  db.classes_of(user).map(id => summary(db, db.member(user, id)))
}

export query one(user: User, db: State, class_id: Text) -> ClassSummary {
  claim succeeds == (db.teaches_class(user, class_id) or db.attends_class(user, class_id))

  summary(db, db.member(user, class_id))
}

export query taught_name(user: User, db: State, class_id: Text) -> Text {
  db.taught_class(user, class_id).name
}

// Returns the new class's id.
export mutation start(user: User, edit db: State, edit tx: Tx, name: ClassName) -> Text {
  state.check_may_teach(user)
  id = tx.new_id()
  db.classes.insert(id, Class { name, teacher_id: user.id, code: class_codes.draw(edit tx) })
  id
}

export mutation rename(
  user: User,
  edit db: State,
  class_id: Text,
  name: Edit<ClassName>,
) -> ClassName {
  class = db.taught_class(user, class_id)
  new_name = name.over(class.name)
  db.classes.put(class_id, Class { ..class, name: new_name })
  new_name
}

// Returns the class's id. Joining again changes nothing.
export mutation join(user: User, edit db: State, code: Text) -> Text {
  id = db.class_to_join(user, class_codes.tidy(code))
  if not db.enrollments.has((id, user.id)) { db.enrollments.insert((id, user.id), Enrollment {}) }
  id
}
