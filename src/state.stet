// What the server saves. Rows are held in memory, and each change is synced to a log on disk before
// the reply is sent. rules.stet says how rows may change, and access.stet who may see them.
part access
part anonymity
part dealing
part lemmas
part meanings
part round_dealing
part rules
part student_access
part teacher_access
part walks

import calls
import random
import server/backend { User }
import server/members
import server/saved_state
import server/store
import ../share/words { is_visible, word_count }
import ./briefs { Brief }
import ./judging
import ./luck
import ./pairing { Pair }
import ./roles { Role }
import ./writing

// A form shows the message that follows each `where`. blank_text.stet asks more of new text.
pub type UserName = Text
  where not it.is_blank() and it.char_count() <= 100, "Enter a name of up to 100 characters."

pub type ClassName = Text
  where not it.is_blank() and it.char_count() <= 80, "Name the class, in up to 80 characters."

// Students join with the `code`.
pub data Class { name: ClassName, teacher_id: Text, code: Text }

pub data ClassIndexes { teacher: store.Index<Text>, code: store.Index<Text> }

pub ClassIndexes is store.Indexes<Text, Class> {
  fn add_keys(edit self, _id: Text, class: Class) {
    @teacher.add(class.teacher_id)
    @code.add_unique(class.code)
  }
}

// A removed student keeps their row, so that the class's code doesn't let them back in.
pub data Enrollment { is_removed: Bool = false }

pub data EnrollmentIndexes { student: store.Index<Text> }

pub EnrollmentIndexes is store.Indexes<(Text, Text), Enrollment> {
  fn add_keys(edit self, key: (Text, Text), _enrollment: Enrollment) { @student.add(key.1) }
}

pub type Stage = writing | judging | checking | feedback

// A task that has a `first_task_id` is a round, in which that task's writers hand in second drafts.
pub data Task {
  class_id: Text,
  brief: Brief,
  set_at: Moment,
  stage: Stage = :writing,
  first_task_id: Text? = none,
}

// A round is found by its class and its first task.
pub data TaskIndexes { class: store.Index<Text>, round: store.Index<(Text, Text)> }

pub TaskIndexes is store.Indexes<Text, Task> {
  fn add_keys(edit self, _id: Text, task: Task) {
    @class.add(task.class_id)
    if task.first_task_id is some(first_task_id) {
      @round.add_unique((task.class_id, first_task_id))
    }
  }
}

pub type PieceText = Text
  where word_count(it) > 0 and it.char_count() <= 20_000,
    "Write something, in up to 20,000 characters."

// A piece doesn't say who wrote it, so code that shows one has no name to give away. A
// round's piece is a second draft, and names the piece in the first task that it redrafts.
pub data Piece { text: PieceText, is_withheld: Bool = false, first_draft_id: Text? = none }

type Pieces = store.Table<(Text, Text), Piece>  // by task and id

pub type Reason = Text
  where word_count(it) > 0 and it.char_count() <= 1_000, "Give a reason, in up to 1,000 characters."

pub data Verdict { first_won: Bool, reason: Reason }

// The task, the judge, and the pair's first and second piece. So a judge has room for only one
// verdict on each pair. In a round, the pieces are a first draft and its second draft.
pub type ComparisonKey = (Text, Text, Text, Text)

// A pair that has been dealt to a student. They know it only by its `id`, and never learn a
// piece's. An open pair can't be struck out, so a verdict always counts when it's given.
pub data Comparison {
  id: Text,
  is_first_on_left: Bool,
  verdict: Verdict? = none,
  is_reason_hidden: Bool = false,
  is_struck: Bool = false,
} where verdict is not none or not is_struck

// A pair that has been dealt, and may have been judged.
pub type Dealt = (ComparisonKey, Comparison)

pub type State {
  // By user id. Show these to others, and not email addresses.
  pub names: store.Table<Text, UserName> = store.Table(),
  pub classes: store.Table<Text, Class, store.InMemory, ClassIndexes> = store.Table(),

  // By class and student.
  pub enrollments: store.Table<(Text, Text), Enrollment, store.InMemory, EnrollmentIndexes> =
    store.Table(),
  pub tasks: store.Table<Text, Task, store.InMemory, TaskIndexes> = store.Table(),

  // The rest are private. An export reaches them only as a Student or a Teacher (access.stet).
  pieces: Pieces = store.Table(),
  authorship: store.Table<(Text, Text), Text> = store.Table(),  // a piece's id, by task and writer
  comparisons: store.Table<ComparisonKey, Comparison> = store.Table(),
}

pub State is store.Tables

// This is none unless the task is a round.
fn State.first_task_id(self, task_id: Str) -> Text? {
  try @tasks.read(task_id, task => task.first_task_id)
}

// The id of the task's round of second drafts, if it has one.
pub fn State.round_of(self, task_id: Str) -> Text? {
  class_id = try @tasks.read(task_id, task => task.class_id)
  @tasks.find(it => it.round, (class_id, task_id))?.0
}

pub const database = saved_state.Database<State>.new()

// Users sign in with an email address that they've shown is theirs. Their session is in a cookie.
pub const store_options: saved_state.Options = saved_state.Options {
  members: members.Options {
    token_transport: :cookie,
    names: :confirmed_emails,
    // So that an admin who leaves can be removed by another. Any admin can then demote or disable
    // the rest.
    top_role: Role.admin.rank(),
  },

  // An account's saves in a day. With routes.stet's limit on each reply, this keeps one account's
  // replies to about 160 MB of the disk.
  max_idempotency_keys_per_caller: 5_000,
}
