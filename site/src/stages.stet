// How a task's stage and status are shown.
import ../../src/agenda { Status }
import ../../src/writing_tasks { Stage, TaskDetails }

table label_of(stage: Stage) -> Str {
  :writing  => "Writing"
  :judging  => "Judging"
  :checking => "Checking"
  :feedback => "Feedback"
}

pub view StageBadge(stage: Stage) {
  <span
    class="badge end"
    class.primary={stage is :writing}
    class.warning={stage is :judging}
    class.success={stage is :feedback}
  >
    {label_of(stage)}
  </span>
}

// A round begins with its first task's title, so this goes wherever a title does.
pub view RoundBadge(details: TaskDetails) {
  if details.first_task_id is not none { <span class="badge">"Second drafts"</span> }
}

// For where there's no room for the badge.
pub fn full_title(details: TaskDetails) -> Text {
  title = details.brief.title
  if details.first_task_id is none { title } else { "{title} (second drafts)" }
}

pub view StageTrack(current: Stage) {
  <ol class="stages" aria-label="Stages">
    for stage in Stage.all {
      <li aria-current={if stage == current { "step" }}>
        {label_of(stage)}
      </li>
    }
  </ol>
}

// What's waiting for the student stands out.
pub view StatusLine(status: Status) {
  <span
    class="status"
    class.primary={status is :to_write | :to_judge(_) | :feedback_ready}
    class.success={status is :handed_in | :done_judging}
  >
    match status {
      :pieces_in(count) => "{count.with_noun("piece", "pieces")} in"
      :verdicts_in(count) => "{count.with_noun("verdict", "verdicts")}"
      :to_write => "Write your piece"
      :no_first_draft => "For those who wrote a first draft"
      :handed_in => "Handed in"
      :to_judge(count) => "{count.with_noun("pair", "pairs")} to judge"
      :done_judging => "Nothing left to judge"
      :being_checked => "Your teacher is checking the reasons"
      :feedback_ready => "Read your feedback"
      :sat_out => "Finished"
    }
  </span>
}
