// A class and its tasks. Its teacher also sees who is in it.
import editing { Draft }
import icons { Icon }
import locale
import router
import widgets/dialog
import widgets/toasts
import ../../src/agenda { ListedTask }
import ../../src/classes { ClassSummary }
import ./layout { Field, Shell }
import ./roster_panel { RosterPanel }
import ./stages { RoundBadge, StageBadge, StatusLine }

view ClassScreen(id: Text) at "/classes/{id}" in Shell {
  live summary = await Server.classes.one(id)
  live class_tasks = await Server.agenda.of_class(id)
  var is_renaming = false
  var is_handing_over = false

  <title>{@summary.name}</title>
  <header>
    <hgroup><h1>{@summary.name}</h1><p>"Taught by {@summary.teacher}"</p></hgroup>
    if @summary.is_teacher {
      <button class="ghost" on.click={@is_renaming = true}>
        <Icon name={icons.pencil}/>"Rename"
      </button>
      <button class="ghost" on.click={@is_handing_over = true}>
        <Icon name={icons.arrow_right_left}/>"Hand over"
      </button>
      <a class="button primary" href="/classes/{id}/new-task">
        <Icon name={icons.plus}/>"Set a task"
      </a>
    }
  </header>
  <div class="with-aside">
    <div class="stack">
      if @class_tasks.is_empty() { <p class="empty">"No task has been set yet."</p> }
      for listed in @class_tasks key listed.details.id { <TaskCard listed={listed}/> }
    </div>
    if @summary.is_teacher { <RosterPanel class_id={id}/> }
  </div>
  if @is_renaming {
    <RenameDialog summary={@summary} on.close={@is_renaming = false}/>
  }
  if @is_handing_over {
    <HandOverDialog summary={@summary} on.close={@is_handing_over = false}/>
  }
}

view TaskCard(listed: ListedTask) {
  live details = listed.details

  <article class="card task-card">
    <div class="row">
      <h2><a href="/tasks/{@details.id}">{@details.brief.title}</a></h2>
      <RoundBadge details={@details}/>
      <StageBadge stage={@details.stage}/>
    </div>
    <p class="excerpt">{@details.brief.prompt}</p>
    <div class="row">
      <StatusLine status={listed.status}/>
      if locale.local_date(@details.set_at) is some(day) {
        <small class="muted end">"Set on {locale.date(day)}"</small>
      }
    </div>
  </article>
}

view RenameDialog(summary: ClassSummary, on.close) {
  var draft = Draft.of(summary.name)

  <dialog.Dialog aria-label="Rename the class" on.close={on.close()}>
    <form
      edits={edit @draft}
      key={summary.id}
      on.submit={
        await Server.classes.rename(summary.id, form)
        on.close()
      }
    >
      <h2>"Rename the class"</h2>
      <Field label="Class name" value={edit @draft} required autofocus/>
      <footer>
        <button type="button" on.click={on.close()}>"Cancel"</button>
        <button class="primary">"Save"</button>
      </footer>
    </form>
  </dialog.Dialog>
}

view HandOverDialog(summary: ClassSummary, on.close) {
  <dialog.Dialog aria-label="Hand the class over" on.close={on.close()}>
    <form
      on.submit={
        await Server.classes.hand_over(summary.id, form)
        toasts.show("You've handed {summary.name} over.", kind: :success)
        router.replace("/")
      }
    >
      <h2>"Hand the class over"</h2>
      <p class="alert warning">
        "You'll lose {summary.name} at once, with its tasks and the students' work. Only its new teacher can hand it back."
      </p>
      <Field
        label="Your colleague's email"
        name="email"
        type="email"
        required
        autofocus
        autocomplete="off"
      />
      <footer>
        <button type="button" on.click={on.close()}>"Cancel"</button>
        <button class="danger">"Hand it over"</button>
      </footer>
    </form>
  </dialog.Dialog>
}
