// The teacher's panel with the class's code and its students.
import avatar { Avatar }
import widgets/dialog
import ../../src/roster { RosterEntry }
import ./email_line { EmailLine }

pub view RosterPanel(class_id: Text) {
  live loaded = Server.roster.of_class(class_id)
  live emails = Server.roster.emails(class_id)

  <aside class="stack">
    if @loaded is some(loaded) and @emails is some(emails) {
      <CodeCard class_id={class_id} code={loaded.code}/>
      <h2>{loaded.students.count(it => not it.is_removed).with_noun("student", "students")}</h2>
      <ul class="list roster">
        for student in loaded.students {
          <StudentRow class_id={class_id} student={student} emails={emails}/>
        }
      </ul>
    }
  </aside>
}

view CodeCard(class_id: Text, code: Str) {
  <div class="card code-card">
    <p class="muted">"Students create an account, and join with this code."</p>
    <p class="class-code">{code}</p>
    <button
      class="small"
      on.click={
        detail = "The old code will stop working. Students who have joined stay in the class."
        if await dialog.confirm("Change the code?", detail, accept: "Change it") {
          await Server.roster.change_code(class_id)
        }
      }
    >
      "New code"
    </button>
  </div>
}

view StudentRow(class_id: Text, student: RosterEntry, emails: Map<Text, Text>) {
  <li>
    <Avatar name={student.name}/>
    <div>
      <span class="name">{student.name}</span>
      <EmailLine email={emails.get(student.id)}/>
      if student.is_removed { <small>"Removed"</small> }
    </div>
    if student.is_removed {
      <button
        class="small"
        aria-label="Let {student.name} back in"
        on.click={await Server.roster.set_removed(class_id, student.id, false)}
      >
        "Let back in"
      </button>
    } else {
      <button
        class="ghost small"
        aria-label="Remove {student.name}"
        on.click={await Server.roster.set_removed(class_id, student.id, true)}
      >
        "Remove"
      </button>
    }
  </li>
}
