// The rules that every change has to follow. Each is tested as a change is saved, and a
// `proved require` has `stet prove` show that no mutation can break it.
//
// Each section lists its rules, and then has a function for each. In those, `old_…` and `new_…` are
// a row before and after the change, or none if it isn't there. `earlier` and `later` are the same
// rows once they're known to be there.
part of state

pub State is saved_state.Stored {
  keeps_members = true
  keeps_jobs = true
  staff_role = Role.teacher.rank()  // The lowest rank for an export that takes `Staff`.

  // This runs after every change, whichever mutation, job or sign-up made it. If a rule is broken,
  // nothing is saved. Test each rule in state.tests.
  fn rules(before: State, after: State, edit tx: saved_state.Tx) {
    // A new table won't compile until it's listed here.
    State {
      names: _,
      classes: _,
      enrollments: _,
      tasks: _,
      pieces: _,
      authorship: _,
      comparisons: _,
    } = after

    keep_class_rules(before, after, edit tx)
    keep_task_rules(before, after, edit tx)
    keep_writing_rules(before, after, edit tx)
    keep_judging_rules(before, after, edit tx)
    keep_moderation_rules(before, after, edit tx)
    keep_blank_text_rules(before, after, edit tx)

    // A function only passes its helpers' `proved require` lines on to its callers if it has one of
    // its own. So this is what has each mutation prove the rules above (stet doc SPEC.18.2).
    proved require true
  }
}

// ## People and classes

fn keep_class_rules(before: State, after: State, edit tx: saved_state.Tx) {
  tx.guard_rule("only staff can set someone else's name", names_are_set_by_right(before, after, tx))

  kept_classes = tx.keeps_rule(
    "only its teacher starts or changes a class",
    classes_are_changed_by_teacher(before, after, tx),
  )
  proved require kept_classes

  kept_apart = tx.keeps_rule(
    "a class isn't handed to anyone on its roster",
    new_teachers_are_not_students(before, after),
  )
  proved require kept_apart

  kept_enrollments = tx.keeps_rule(
    "students join by themselves, and only their teacher removes or readmits them",
    enrollments_are_changed_by_right(before, after, tx),
  )
  proved require kept_enrollments
}

fn names_are_set_by_right(before: State, after: State, tx: saved_state.Tx) -> Bool {
  only_own_name = after.names.all_changes(before.names, (user_id, _, _) => user_id == tx.user_id)
  only_own_name or tx.role >= Role.teacher.rank()
}

// A change that hands a class over leaves the rest of its row alone.
fn classes_are_changed_by_teacher(before: State, after: State, tx: saved_state.Tx) -> Bool {
  after.classes.all_changes(before.classes, (id, old_class, new_class) => {
    earlier = old_class else return after.is_taught_by(id, tx)
    later = new_class else return false
    before.is_taught_by(id, tx)
      and (after.is_taught_by(id, tx) or later == Class { ..earlier, teacher_id: later.teacher_id })
  })
}

// A removed student counts, since their work stays and they could let themselves back in. The next
// rule keeps the teacher from joining afterwards.
fn new_teachers_are_not_students(before: State, after: State) -> Bool {
  after.classes.all_changes(before.classes, (id, old_class, new_class) => {
    (some(earlier), some(later)) = (old_class, new_class) else return true
    later.teacher_id == earlier.teacher_id or not after.enrollments.has((id, later.teacher_id))
  })
}

fn enrollments_are_changed_by_right(before: State, after: State, tx: saved_state.Tx) -> Bool {
  after.enrollments.all_changes(before.enrollments, (key, old_enrollment, _) => {
    (class_id, student_id) = key
    if old_enrollment is not none { return before.is_taught_by(class_id, tx) }
    student_id == tx.user_id
      and after.classes.get(class_id) is some(class)
      and class.teacher_id != student_id
  })
}

// ## Tasks and their stages

fn keep_task_rules(before: State, after: State, edit tx: saved_state.Tx) {
  kept_tasks = tx.keeps_rule(
    "only a class's teacher sets or changes its tasks",
    tasks_are_changed_by_teacher(before, after, tx),
  )
  proved require kept_tasks

  kept_closed = tx.keeps_rule(
    "the writing stays closed while any pair is open or judged",
    writing_stays_closed(before, after),
  )
  proved require kept_closed

  kept_shared = tx.keeps_rule("shared feedback stays shared", sharing_is_final(before, after))
  proved require kept_shared

  kept_pause = tx.keeps_rule(
    "feedback is shared only after the students' work has been stopped",
    sharing_follows_a_pause(before, after),
  )
  proved require kept_pause

  kept_rounds = tx.keeps_rule(
    "a round redrafts one shared task of its class, which has pieces and isn't a round",
    rounds_follow_a_shared_task(before, after),
  )
  proved require kept_rounds
}

// A task also stays in its class, or its pieces would go to other readers.
fn tasks_are_changed_by_teacher(before: State, after: State, tx: saved_state.Tx) -> Bool {
  after.tasks.all_changes(before.tasks, (_, old_task, new_task) => {
    class_id = old_task?.class_id else new_task?.class_id else return true
    before.is_taught_by(class_id, tx) and (new_task is none or new_task?.class_id == class_id)
  })
}

fn writing_stays_closed(before: State, after: State) -> Bool {
  after.tasks.all_changes(before.tasks, (id, old_task, new_task) => {
    is_reopened =
      old_task is some(earlier) and earlier.stage != :writing and new_task?.stage == :writing
    not is_reopened or after.comparisons.count_under(id) == 0
  })
}

// Pairs are only dealt and judged during the judging, so no new reason can then point to its judge.
// A task that has no pieces has no feedback, and can still be deleted.
fn sharing_is_final(before: State, after: State) -> Bool {
  after.tasks.all_changes(before.tasks, (_, old_task, new_task) => {
    old_task?.stage != :feedback or new_task is none or new_task?.stage == :feedback
  })
}

// Otherwise a reason could arrive too late for the teacher to read it first.
fn sharing_follows_a_pause(before: State, after: State) -> Bool {
  after.tasks.all_changes(before.tasks, (_, old_task, new_task) => {
    new_task?.stage != :feedback or old_task?.stage is not some(:writing | :judging)
  })
}

// The index on `tasks` keeps a task from having two rounds.
fn rounds_follow_a_shared_task(before: State, after: State) -> Bool {
  after.tasks.all_changes(before.tasks, (_, old_task, new_task) => {
    later = new_task else return true
    if old_task is some(earlier) { return later.first_task_id == earlier.first_task_id }
    first_task_id = later.first_task_id else return true
    before.tasks.get(first_task_id) is some(first)
      and first.class_id == later.class_id
      and first.stage == :feedback
      and first.first_task_id is none
      and before.pieces.count_under(first_task_id) > 0
  })
}

// ## Writing

fn keep_writing_rules(before: State, after: State, edit tx: saved_state.Tx) {
  kept_work =
    tx.keeps_rule("a piece is never removed, and nor is its task", pieces_are_kept(before, after))
  proved require kept_work

  kept_authorship = tx.keeps_rule(
    "a student signs only the new piece that they hand in",
    authorship_is_true(before, after, tx),
  )
  proved require kept_authorship

  kept_wording = tx.keeps_rule(
    "only its writer words a piece, and only while the writing is open",
    pieces_are_worded_by_writer(before, after, tx),
  )
  proved require kept_wording

  kept_redrafts = tx.keeps_rule(
    "a second draft stays tied to its writer's own first draft",
    second_drafts_follow_own_first(before, after, tx),
  )
  proved require kept_redrafts
}

fn pieces_are_kept(before: State, after: State) -> Bool {
  after.pieces.all_changes(before.pieces, (_, _, new_piece) => new_piece is not none)
    and after.tasks.all_changes(before.tasks, (id, _, new_task) => {
      new_task is not none or before.pieces.count_under(id) == 0
    })
}

fn authorship_is_true(before: State, after: State, tx: saved_state.Tx) -> Bool {
  after.authorship.all_changes(before.authorship, (key, old_id, new_id) => {
    (task_id, writer_id) = key
    old_id is none
      and new_id is some(id)
      and writer_id == tx.user_id
      and not before.pieces.has((task_id, id))
      and after.pieces.has((task_id, id))
  })
}

fn pieces_are_worded_by_writer(before: State, after: State, tx: saved_state.Tx) -> Bool {
  after.pieces.all_changes(before.pieces, (key, old_piece, new_piece) => {
    (task_id, id) = key
    old_piece?.text == new_piece?.text
      or (after.authorship.get((task_id, tx.user_id)) == id
        and before.is_open_to(task_id, tx.user_id, :writing))
  })
}

// Only its writer can add a piece, so that's who is making the change.
fn second_drafts_follow_own_first(before: State, after: State, tx: saved_state.Tx) -> Bool {
  after.pieces.all_changes(before.pieces, (key, old_piece, new_piece) => {
    later = new_piece else return true
    if old_piece is some(earlier) { return later.first_draft_id == earlier.first_draft_id }
    first_task_id = before.first_task_id(key.0) else return later.first_draft_id is none
    later.first_draft_id is not none
      and later.first_draft_id == before.authorship.get((first_task_id, tx.user_id))
  })
}

// ## Dealing and judging

fn keep_judging_rules(before: State, after: State, edit tx: saved_state.Tx) {
  kept_not_own =
    tx.keeps_rule("nobody is dealt their own piece", pairs_leave_out_judge(before, after))
  proved require kept_not_own

  kept_once = tx.keeps_rule("nobody judges a pair twice", pairs_are_judged_once(before, after))
  proved require kept_once

  kept_judge = tx.keeps_rule(
    "students judge only for themselves, while the judging is open",
    pairs_are_judged_in_person(before, after, tx),
  )
  proved require kept_judge

  kept_dealt =
    tx.keeps_rule("a pair is dealt before it's judged", pairs_start_unjudged(before, after))
  proved require kept_dealt

  kept_sides =
    tx.keeps_rule("a dealt pair keeps its id and its sides", pairs_stay_as_dealt(before, after))
  proved require kept_sides

  kept_one_open =
    tx.keeps_rule("a student has one open pair at most", pairs_come_one_at_a_time(before, after))
  proved require kept_one_open

  kept_limit = tx.keeps_rule(
    "nobody is dealt more pairs than the task's limit",
    pairs_are_within_limit(before, after),
  )
  proved require kept_limit
}

// Both pieces have to exist. Since a student can only sign a new piece, neither can then become the
// judge's later.
fn pairs_leave_out_judge(before: State, after: State) -> Bool {
  after.comparisons.all_changes(before.comparisons, (key, old_comparison, _) => {
    if old_comparison is not none { return true }
    (task_id, judge_id, first, second) = key
    home = after.task_of_first_piece(key)
    after.authorship.get((home, judge_id)) != first
      and after.authorship.get((task_id, judge_id)) != second
      and after.pieces.has((home, first))
      and after.pieces.has((task_id, second))
  })
}

// A pair has only one key, and the verdict under that key is final. Its ids are in order, or in a
// round they're a second draft's own first draft and then that second draft.
fn pairs_are_judged_once(before: State, after: State) -> Bool {
  after.comparisons.all_changes(before.comparisons, (key, old_comparison, new_comparison) => {
    if old_comparison is some(earlier) {
      return earlier.verdict is none or earlier.verdict == new_comparison?.verdict
    }

    (task_id, _, first, second) = key
    if after.first_task_id(task_id) is none { return first < second }
    after.pieces.get((task_id, second))?.first_draft_id == first
  })
}

fn pairs_are_judged_in_person(before: State, after: State, tx: saved_state.Tx) -> Bool {
  after.comparisons.all_changes(before.comparisons, (key, old_comparison, new_comparison) => {
    if old_comparison is some(earlier) and earlier.verdict == new_comparison?.verdict {
      return true
    }

    (task_id, judge_id, _, _) = key
    judge_id == tx.user_id and before.is_open_to(task_id, judge_id, :judging)
  })
}

// Otherwise a student could choose their own pair, by sending it with its verdict.
fn pairs_start_unjudged(before: State, after: State) -> Bool {
  after.comparisons.all_changes(before.comparisons, (_, old_comparison, new_comparison) => {
    old_comparison is not none or new_comparison?.verdict is none
  })
}

// A verdict names a pair by its id, and a piece by its side.
fn pairs_stay_as_dealt(before: State, after: State) -> Bool {
  after.comparisons.all_changes(before.comparisons, (_, old_comparison, new_comparison) => {
    (some(earlier), some(later)) = (old_comparison, new_comparison) else return true
    later.id == earlier.id and later.is_first_on_left == earlier.is_first_on_left
  })
}

// A verdict is final, so only a new pair can add to those that are open.
fn pairs_come_one_at_a_time(before: State, after: State) -> Bool {
  after.comparisons.all_changes(before.comparisons, (key, old_comparison, _) => {
    old_comparison is not none or not after.has_another_open_pair(key)
  })
}

fn State.has_another_open_pair(self, key: ComparisonKey) -> Bool {
  claim result == any other: ComparisonKey {
    other != key
      and other.0 == key.0
      and other.1 == key.1
      and @comparisons.row(other) is some(row)
      and row.verdict is none
  }

  rows = @comparisons.all().under((key.0, key.1)).to_list()
  rows.any(((other, comparison)) => other != key and comparison.verdict is none)
}

// The teacher may lower the limit below what a student has had, so only a new pair is tested.
fn pairs_are_within_limit(before: State, after: State) -> Bool {
  after.comparisons.all_changes(before.comparisons, (key, old_comparison, _) => {
    if old_comparison is not none { return true }
    (task_id, judge_id, _, _) = key
    after.tasks.get(task_id) is some(task)
      and after.comparisons.count_under((task_id, judge_id)) <= task.brief.pairs_each
  })
}

// ## Withholding, hiding and striking out

fn keep_moderation_rules(before: State, after: State, edit tx: saved_state.Tx) {
  kept_moderation = tx.keeps_rule(
    "only the teacher withholds a piece, takes back a pair or hides a reason",
    is_moderated_by_teacher(before, after, tx),
  )
  proved require kept_moderation

  kept_withheld = tx.keeps_rule(
    "nobody is dealt a withheld piece, or left with one to judge",
    withheld_pieces_are_out_of_play(before, after),
  )
  proved require kept_withheld

  kept_striking = tx.keeps_rule(
    "only the teacher strikes out or restores a verdict",
    is_struck_by_teacher(before, after, tx),
  )
  proved require kept_striking
}

fn is_moderated_by_teacher(before: State, after: State, tx: saved_state.Tx) -> Bool {
  pieces_pass = after.pieces.all_changes(before.pieces, (key, old_piece, new_piece) => {
    new_piece?.is_withheld == (old_piece?.is_withheld else false) or before.is_set_by(key.0, tx)
  })

  pieces_pass
    and after.comparisons.all_changes(before.comparisons, (key, old_comparison, new_comparison) => {
      new_comparison?.is_reason_hidden == (old_comparison?.is_reason_hidden else false)
        or before.is_set_by(key.0, tx)
    })
}

fn withheld_pieces_are_out_of_play(before: State, after: State) -> Bool {
  none_is_dealt = after.comparisons.all_changes(before.comparisons, (key, old_comparison, _) => {
    (task_id, _, first, second) = key
    home = after.task_of_first_piece(key)
    old_comparison is not none
      or not (after.is_withheld(home, first) or after.is_withheld(task_id, second))
  })

  none_is_dealt and after.pieces.all_changes(before.pieces, (key, old_piece, new_piece) => {
    if old_piece?.is_withheld == true or new_piece?.is_withheld != true { return true }
    (task_id, id) = key
    if after.round_of(task_id) is some(round_id) and not after.has_no_open_pair_with(round_id, id) {
      return false
    }

    after.has_no_open_pair_with(task_id, id)
  })
}

fn State.is_withheld(self, task_id: Str, piece_id: Str) -> Bool {
  @pieces.read((task_id, piece_id), piece => piece.is_withheld) == true
}

fn State.has_no_open_pair_with(self, task_id: Str, piece_id: Str) -> Bool {
  claim result == @is_off_screens(task_id, piece_id)

  @comparisons.all().under(task_id).to_list().all(((dealt, comparison)) => {
    comparison.verdict is not none or (dealt.2 != piece_id and dealt.3 != piece_id)
  })
}

fn is_struck_by_teacher(before: State, after: State, tx: saved_state.Tx) -> Bool {
  after.comparisons.all_changes(before.comparisons, (key, old_comparison, new_comparison) => {
    (new_comparison?.is_struck else false) == (old_comparison?.is_struck else false)
      or before.is_set_by(key.0, tx)
  })
}

// ## Blank text

fn keep_blank_text_rules(before: State, after: State, edit tx: saved_state.Tx) {
  kept_visible =
    tx.keeps_rule("a piece or a reason has something to read", texts_are_visible(before, after))
  proved require kept_visible

  kept_named = tx.keeps_rule(
    "a person's or a class's name has something to read",
    names_are_visible(before, after),
  )
  proved require kept_named

  kept_briefs = tx.keeps_rule(
    "a task's title, prompt and question have something to read",
    briefs_are_visible(before, after),
  )
  proved require kept_briefs
}

fn texts_are_visible(before: State, after: State) -> Bool {
  pieces_pass = after.pieces.all_changes(before.pieces, (_, old_piece, new_piece) => {
    later = new_piece else return true
    old_piece?.text == later.text or is_visible(later.text)
  })

  pieces_pass
    and after.comparisons.all_changes(before.comparisons, (_, old_comparison, new_comparison) => {
      verdict = new_comparison?.verdict else return true
      old_comparison?.verdict == verdict or is_visible(verdict.reason)
    })
}

// A name that's saved already may be blank, and mustn't stop its class from being changed.
fn names_are_visible(before: State, after: State) -> Bool {
  after.names.all_new_values(before.names, name => name, name => is_visible(name))
    and after.classes.all_new_values(before.classes, class => class.name, name => is_visible(name))
}

// So may a task's words, which it keeps through an edit and passes on to its round.
fn briefs_are_visible(before: State, after: State) -> Bool {
  after.tasks.all_changes(before.tasks, (id, old_task, new_task) => {
    later = new_task else return true
    source_id = if old_task is none { later.first_task_id else id } else { id }
    (brief, saved) = (later.brief, before.tasks.get(source_id)?.brief)
    (saved?.title == brief.title or is_visible(brief.title))
      and (saved?.prompt == brief.prompt or is_visible(brief.prompt))
      and (saved?.question == brief.question or is_visible(brief.question))
  })
}

// ## What several sections ask

fn State.is_taught_by(self, class_id: Str, tx: saved_state.Tx) -> Bool {
  @classes.get(class_id) is some(class)
    and class.teacher_id == tx.user_id
    and tx.role >= Role.teacher.rank()
}

fn State.is_set_by(self, task_id: Str, tx: saved_state.Tx) -> Bool {
  @tasks.get(task_id) is some(task) and @is_taught_by(task.class_id, tx)
}

// Whether this user is a student in the task's class, and the task is at that stage.
fn State.is_open_to(self, task_id: Str, user_id: Str, stage: Stage) -> Bool {
  @tasks.get(task_id) is some(task)
    and task.stage == stage
    and @enrollments.get((task.class_id, user_id))?.is_removed == false
}

// In a round, that's the first task. The dealing has its own `home_of_first`, which this checks.
fn State.task_of_first_piece(self, key: ComparisonKey) -> Text { @first_task_id(key.0) else key.0 }
