// Starting a class, and finding the ones that you're in.
import server/backend { Tx, User }
import ./account
import ./class_codes
import ./state { Class, Member, State }

pub type ClassName = state.ClassName

pub data ClassSummary { key id: Text, name: ClassName, teacher: Text, is_teacher: Bool }

fn summary(db: State, member: Member) -> ClassSummary {
  ClassSummary {
    id: member.class_id,
    name: member.class.name,
    teacher: account.name_of(db, member.class.teacher_id),
    is_teacher: member.is_teacher,
  }
}

export query mine(user: User, db: State) -> List<ClassSummary> {
  db.classes_of(user).map(id => summary(db, db.member(user, id)))
}

// Returns the new class's id.
export mutation start(user: User, edit db: State, edit tx: Tx, name: ClassName) -> Text {
  state.check_may_teach(user)
  id = tx.new_id()
  db.classes.insert(id, Class { name, teacher_id: user.id, code: class_codes.draw(edit tx) })
  id
}
