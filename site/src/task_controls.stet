// The teacher's buttons at the top of a task.
import calls
import icons { Icon }
import router
import widgets/dialog
import widgets/menus
import ../../src/writing_tasks { Stage, TaskDetails }

pub view TaskControls(details: TaskDetails) {
  live decision = calls.deciding_on(details)
  live stage_decision = calls.deciding_on(details.stage)

  fn move_to(stage: Stage) {
    await Server.writing_tasks.move_to(details.id, @stage_decision.seen, stage)
  }

  action close_writing() {
    skip if running

    needed = if details.first_task_id is none { "three pieces" } else { "two second drafts" }
    detail = "Nobody can hand in or revise after this. It takes {needed} for every writer to have a pair to judge."
    if await dialog.confirm("Close the writing?", detail, accept: "Start the judging") {
      await move_to(:judging)
    }
  }

  action end_judging() {
    skip if running

    detail = "No more verdicts will come in, and writers see nothing yet. You can read the reasons, and then share the feedback or reopen the judging."
    if await dialog.confirm("End the judging?", detail, accept: "Start the checking") {
      await move_to(:checking)
    }
  }

  action share_feedback() {
    skip if running

    detail = "Sharing is final: you can't take the feedback back, or reopen the judging. Each writer will see the comparisons that their piece was in. Only you will see the order."
    if await dialog.confirm("Share the feedback?", detail, accept: "Share it") {
      await move_to(:feedback)
    }
  }

  action start_round() {
    skip if running

    detail = "Writers can redraft their pieces straight away. Readers will then compare each writer's two drafts, without being told which is newer."
    if await dialog.confirm("Start second drafts?", detail, accept: "Start the round") {
      id = await Server.writing_tasks.start_round(details.id)
      router.push("/tasks/{id}")
    }
  }

  action delete() {
    skip if running

    class_id = details.class_id
    if await dialog.confirm("Delete this task?", accept: "Delete", is_destructive: true) {
      await Server.writing_tasks.delete(@decision.seen)
      router.push("/classes/{class_id}")
    }
  }

  <div class="row">
    if details.stage is :writing {
      <button class="primary" on.click={close_writing()}>"Close the writing"</button>
    } else if details.stage is :judging {
      <button class="primary" on.click={end_judging()}>"End the judging"</button>
    } else if details.stage is :checking {
      <button class="primary" on.click={share_feedback()}>"Share the feedback"</button>
    } else if details.first_task_id is none and details.round_id is none {
      <button class="primary" on.click={start_round()}>"Start second drafts"</button>
    }
    <menus.Menu class="icon" aria-label="Task options">
      view label() { <Icon name={icons.ellipsis}/> }
      <menus.MenuLink href="/tasks/{details.id}/edit">"Edit the task"</menus.MenuLink>
      match details.stage {
        // A shared task can't go back to the writing, so one with no pieces is deleted where it is.
        :writing | :feedback => <menus.MenuItem on.click={delete()}>
          "Delete the task"
        </menus.MenuItem>
        :judging => <menus.MenuItem on.click={await move_to(:writing)}>
          "Reopen the writing"
        </menus.MenuItem>
        :checking => <menus.MenuItem on.click={await move_to(:judging)}>
          "Reopen the judging"
        </menus.MenuItem>
      }
    </menus.Menu>
  </div>
}
