// The teacher's buttons at the top of a task.
import calls
import icons { Icon }
import router
import widgets/dialog
import widgets/menus
import ../../src/writing_tasks { Stage, TaskDetails }

pub view TaskControls(details: TaskDetails) {
  live decision = calls.deciding_on(details)
  live stage_decision = calls.deciding_on(details.stage)

  fn move_to(stage: Stage) {
    await Server.writing_tasks.move_to(details.id, @stage_decision.seen, stage)
  }

  action close_writing() {
    skip if running

    detail = "Nobody can hand in or revise after this. It takes three pieces for every writer to have a pair to judge."
    if await dialog.confirm("Close the writing?", detail, accept: "Start the judging") {
      await move_to(:judging)
    }
  }

  action end_judging() {
    skip if running

    detail = "Each writer will see the comparisons that their piece was in, so you may want to read the reasons first. Only you will see the order."
    if await dialog.confirm("End the judging?", detail, accept: "Share the feedback") {
      await move_to(:feedback)
    }
  }

  action delete() {
    skip if running

    class_id = details.class_id
    if await dialog.confirm("Delete this task?", accept: "Delete", is_destructive: true) {
      await Server.writing_tasks.delete(@decision.seen)
      router.push("/classes/{class_id}")
    }
  }

  <div class="row">
    if details.stage is :writing {
      <button class="primary" on.click={close_writing()}>"Close the writing"</button>
    } else if details.stage is :judging {
      <button class="primary" on.click={end_judging()}>"End the judging"</button>
    }
    <menus.Menu class="icon" aria-label="Task options">
      view label() { <Icon name={icons.ellipsis}/> }
      <menus.MenuLink href="/tasks/{details.id}/edit">"Edit the task"</menus.MenuLink>
      match details.stage {
        :writing => <menus.MenuItem on.click={delete()}>"Delete the task"</menus.MenuItem>
        :judging => <menus.MenuItem on.click={await move_to(:writing)}>
          "Reopen the writing"
        </menus.MenuItem>
        :feedback => <menus.MenuItem on.click={await move_to(:judging)}>
          "Reopen the judging"
        </menus.MenuItem>
      }
    </menus.Menu>
  </div>
}
