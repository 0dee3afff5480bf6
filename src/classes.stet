// Starting a class, handing it over, joining one, and finding the ones that you're in.
import calls { Edit }
import unicode
import server/backend { Tx, User }
import ./account
import ./blank_text
import ./class_codes
import ./state { Class, ClassName, Enrollment, Member, State }

pub data ClassSummary { key id: Text, name: ClassName, teacher: Text, is_teacher: Bool }

fn summary(db: State, member: Member) -> ClassSummary {
  ClassSummary {
    id: member.class_id,
    name: member.class.name,
    teacher: account.name_of(db, member.class.teacher_id),
    is_teacher: member.is_teacher,
  }
}

export query mine(user: User, db: State) -> List<ClassSummary> {
  db.classes_of(user).map(id => summary(db, db.member(user, id)))
}

export query one(user: User, db: State, class_id: Text) -> ClassSummary {
  claim succeeds == (db.teaches_class(user, class_id) or db.attends_class(user, class_id))

  summary(db, db.member(user, class_id))
}

export query taught_name(user: User, db: State, class_id: Text) -> Text {
  db.taught_class(user, class_id).name
}

// Returns the new class's id.
export mutation start(user: User, edit db: State, edit tx: Tx, name: ClassName) -> Text {
  state.check_may_teach(user)
  blank_text.check_class_name(name)
  id = tx.new_id()
  db.classes.insert(id, Class { name, teacher_id: user.id, code: class_codes.draw(edit tx) })
  id
}

export mutation rename(
  user: User,
  edit db: State,
  class_id: Text,
  name: Edit<ClassName>,
) -> ClassName {
  class = db.taught_class(user, class_id)
  new_name = name.over(class.name)
  blank_text.check_class_name(new_name, saved: class.name)
  db.classes.put(class_id, Class { ..class, name: new_name })
  new_name
}

// Makes the colleague with this address the class's teacher, in place of the user.
export mutation hand_over(user: User, edit db: State, edit tx: Tx, class_id: Text, email: Text) {
  spec named = (old tx).members.by_name(unicode.trim(email))
  claim succeeds
    == ((old db).teaches_class(user, class_id)
      and named is some(colleague)
      and (old db).may_take_over(colleague, class_id))
  claim if succeeds {
    named is some(colleague) and db.changes_only_teacher(old db, class_id, colleague.id)
  }

  claim if fails { identical(db, old db) }

  // The old teacher stops teaching it, and no student loses their place or becomes its teacher.
  claim if succeeds { not db.teaches_class(user, class_id) }
  claim every other: User {
    if (old db).attends_class(other, class_id) and other.id != user.id {
      db.attends_class(other, class_id)
    }
  }

  class = db.taught_class(user, class_id)
  teacher_id = db.successor(user, class_id, tx.members.by_name(unicode.trim(email)))
  db.classes.put(class_id, Class { ..class, teacher_id })
}

// Returns the class's id. Joining again changes nothing.
export mutation join(user: User, edit db: State, code: Text) -> Text {
  id = db.class_to_join(user, class_codes.tidy(code))
  if not db.enrollments.has((id, user.id)) { db.enrollments.insert((id, user.id), Enrollment {}) }
  id
}
