// One class. Its teacher also sees who is in it.
import editing { Draft }
import icons { Icon }
import widgets/dialog
import ../../src/classes { ClassSummary }
import ./layout { Field, Shell }
import ./roster_panel { RosterPanel }

view ClassScreen(id: Text) at "/classes/{id}" in Shell {
  live summary = await Server.classes.one(id)
  var is_renaming = false

  <title>{@summary.name}</title>
  <header>
    <hgroup><h1>{@summary.name}</h1><p>"Taught by {@summary.teacher}"</p></hgroup>
    if @summary.is_teacher {
      <button class="ghost" on.click={@is_renaming = true}>
        <Icon name={icons.pencil}/>"Rename"
      </button>
    }
  </header>
  if @summary.is_teacher { <RosterPanel class_id={id}/> }
  if @is_renaming {
    <RenameDialog summary={@summary} on.close={@is_renaming = false}/>
  }
}

view RenameDialog(summary: ClassSummary, on.close) {
  var draft = Draft.of(summary.name)

  <dialog.Dialog aria-label="Rename the class" on.close={on.close()}>
    <form
      edits={edit @draft}
      key={summary.id}
      on.submit={
        await Server.classes.rename(summary.id, form)
        on.close()
      }
    >
      <h2>"Rename the class"</h2>
      <Field label="Class name" value={edit @draft} required autofocus/>
      <footer>
        <button type="button" on.click={on.close()}>"Cancel"</button>
        <button class="primary">"Save"</button>
      </footer>
    </form>
  </dialog.Dialog>
}
