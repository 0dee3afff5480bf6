// A class for scenes to start from.
import calls { Edit, Seen }
import server/scenarios { TestClient }
import ./account { joined }
import ./briefs { Brief, PairLimit }
import ./classes
import ./people { invited }
import ./roster
import ./writing_tasks
import ./writing

pub data Room { id: Text, code: Text, teacher: TestClient }

// Tess starts a class.
pub fn Room.new() -> Room {
  (teacher, _) = invited("Tess", :teacher)
  id = teacher.send(Server.classes.start("Fiction"))
  Room { id, code: teacher.send(Server.roster.of_class(id)).code, teacher }
}

// Has someone create an account, and join the class.
pub fn Room.enroll(self, name: Str) -> TestClient {
  student = joined(name)
  _ = student.send(Server.classes.join(@code))
  student
}

pub fn Room.id_of(self, name: Str) -> Text {
  students = @teacher.send(Server.roster.of_class(@id)).students
  (students.first_where(it => it.name == name) else panic("they haven't joined")).id
}

// Sets a task of up to 10 words, and returns its id.
pub fn Room.set_task(self, pairs_each: PairLimit = 5) -> Text {
  brief = Brief { title: "Openings", prompt: "Begin a story.", word_limit: 10, pairs_each }
  @teacher.send(Server.writing_tasks.set(@id, brief))
}

pub fn hand_in(student: TestClient, task_id: Str, text: Text) {
  _ = student.send(Server.writing.hand_in(task_id, Edit.of("", text)))
}

pub fn Room.move_to(self, task_id: Str, stage: writing_tasks.Stage) {
  seen = Seen.of(@teacher.send(Server.writing_tasks.one(task_id)).stage)
  @teacher.send(Server.writing_tasks.move_to(task_id, seen, stage))
}
