// The teacher's buttons at the top of a task.
import calls
import icons { Icon }
import router
import widgets/dialog
import widgets/menus
import ../../src/writing_tasks { TaskDetails }

pub view TaskControls(details: TaskDetails) {
  live decision = calls.deciding_on(details)

  action delete() {
    skip if running

    class_id = details.class_id
    if await dialog.confirm("Delete this task?", accept: "Delete", is_destructive: true) {
      await Server.writing_tasks.delete(@decision.seen)
      router.push("/classes/{class_id}")
    }
  }

  <menus.Menu class="icon" aria-label="Task options">
    view label() { <Icon name={icons.ellipsis}/> }
    <menus.MenuLink href="/tasks/{details.id}/edit">"Edit the task"</menus.MenuLink>
    <menus.MenuItem on.click={delete()}>"Delete the task"</menus.MenuItem>
  </menus.Menu>
}
