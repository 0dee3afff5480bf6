// Who is in a class, and the code that lets them in. All of this is for its teacher alone.
import calls
import unicode
import server/backend { Request, Tx, User }
import ./account
import ./class_codes
import ./state { Class, Enrollment, State, database }

pub data RosterEntry { key id: Text, name: Text, is_removed: Bool }
pub data Roster { code: Text, students: List<RosterEntry> }

// The students are in the order of their names.
export query of_class(user: User, db: State, class_id: Text) -> Roster {
  claim succeeds == db.teaches_class(user, class_id)

  class = db.taught_class(user, class_id)
  students = db.enrollments.all().under(class_id).map(row => RosterEntry {
    id: row.key().1,
    name: account.name_of(db, row.key().1),
    is_removed: row.value().is_removed,
  })

  Roster { code: class.code, students: students.sorted_by(it => unicode.name_key(it.name)) }
}

// The confirmed addresses of those on the roster, by id. They're kept with the accounts, which a
// query that takes `db` can't read. So this has no claim, and relies on `of_class` to refuse.
export query emails(user: User, request: Request, class_id: Text) -> Map<Text, Text> {
  students = database.read(request, db => of_class(user, db, class_id).students)
  accounts = database.members()
  Map.of(students, it => (it.id, accounts.get(it.id)?.name else panic("a used account stays")))
}

export mutation change_code(user: User, edit db: State, edit tx: Tx, class_id: Text) {
  class = db.taught_class(user, class_id)
  db.classes.put(class_id, Class { ..class, code: class_codes.draw(edit tx) })
}

export mutation set_removed(
  user: User,
  edit db: State,
  class_id: Text,
  student_id: Text,
  is_removed: Bool,
) {
  _ = db.taught_class(user, class_id)
  if not db.enrollments.has((class_id, student_id)) {
    fail calls.not_found("That student hasn't joined this class.")
  }

  db.enrollments.put((class_id, student_id), Enrollment { is_removed })
}
