// How a task's stage is shown.
import ../../src/writing_tasks { Stage }

table label_of(stage: Stage) -> Str {
  :writing  => "Writing"
  :judging  => "Judging"
  :feedback => "Feedback"
}

pub view StageBadge(stage: Stage) {
  <span
    class="badge end"
    class.primary={stage is :writing}
    class.warning={stage is :judging}
    class.success={stage is :feedback}
  >
    {label_of(stage)}
  </span>
}

pub view StageTrack(current: Stage) {
  <ol class="stages" aria-label="Stages">
    for stage in Stage.all {
      <li aria-current={if stage == current { "step" }}>
        {label_of(stage)}
      </li>
    }
  </ol>
}
