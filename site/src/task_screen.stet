// A task has one address for the whole class. What it shows depends on its stage, and on who looks.
import icons { Icon }
import ../../src/briefs { Brief }
import ../../src/writing
import ../../src/writing_tasks { TaskDetails }
import ./feedback { Feedback }
import ./judging_bench { JudgingBench }
import ./layout { Shell }
import ./results_board { ResultsBoard }
import ./round_feedback { FoldedDrafts, RoundFeedback }
import ./stages { RoundBadge, StageTrack, full_title }
import ./task_controls { TaskControls }
import ./writing_desk { RedraftingDesk, WritingDesk }

view TaskScreen(id: Text) at "/tasks/{id}" in Shell {
  live details = await Server.writing_tasks.one(id)

  <title>{full_title(@details)}</title>
  <header>
    <hgroup>
      <a class="back" href="/classes/{@details.class_id}">
        <Icon name={icons.arrow_left}/>{@details.class_name}
      </a>
      <h1>{@details.brief.title}</h1>
      <RoundLink details={@details}/>
    </hgroup>
    <StageTrack current={@details.stage}/>
    if @details.is_teacher { <TaskControls details={@details}/> }
  </header>
  <BriefText brief={@details.brief}/>
  if @details.is_teacher {
    <ResultsBoard details={@details}/>
  } else if @details.first_task_id is some(first_task_id) {
    <StudentsRound details={@details} first_task_id={first_task_id}/>
  } else {
    <WithheldNotice task_id={id} name="piece"/>
    match @details.stage {
      :writing => <WritingDesk details={@details}/>
      :judging => <JudgingBench details={@details}/>
      :checking => <CheckingNotice/>
      :feedback => <Feedback task_id={id}/>
    }
  }
}

view StudentsRound(details: TaskDetails, first_task_id: Text) {
  <WithheldNotice task_id={first_task_id} name="first draft" is_draft/>
  <WithheldNotice task_id={details.id} name="second draft" is_draft/>
  match details.stage {
    :writing => <RedraftingDesk details={details} first_task_id={first_task_id}/>
    :judging => <JudgingBench details={details}/>
    :checking => <CheckingNotice/>
    :feedback => <RoundFeedback round_id={details.id} first_task_id={first_task_id}/>
  }
  if details.stage is :judging | :checking {
    <FoldedDrafts round_id={details.id} first_task_id={first_task_id}/>
  }
}

view RoundLink(details: TaskDetails) {
  if details.first_task_id is some(id) {
    <p class="row">
      <RoundBadge details={details}/><a href="/tasks/{id}">"Go to the first task"</a>
    </p>
  } else if details.round_id is some(id) {
    <p><a href="/tasks/{id}">"Go to the second drafts"</a></p>
  }
}

view BriefText(brief: Brief) {
  <div class="brief">
    <p>{brief.prompt}</p>
    <small class="muted">
      <span>"Up to {brief.word_limit.with_noun("word", "words")}"</span>
      " · Judges are asked “{brief.question}”"
    </small>
  </div>
}

view CheckingNotice() {
  <div class="card callout">
    <Icon name={icons.hourglass}/>
    <h2>"Your teacher is checking the reasons"</h2>
    <p>"There's nothing for you to do. Writers get their feedback when your teacher shares it."</p>
  </div>
}

view WithheldNotice(task_id: Text, name: Str, is_draft: Bool = false) {
  live piece = Server.writing.own_piece(task_id)

  if @piece?.is_withheld == true {
    <p class="alert warning">
      "Your teacher has withheld your {name}, so your classmates aren't being shown "
      if is_draft { "your drafts in this round." } else { "it." }
    </p>
  }
}
