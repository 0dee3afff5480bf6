// The screens where a teacher sets a task, or edits one.
import editing { Draft }
import router
import ../../src/briefs { Brief }
import ../../src/classes
import ../../src/writing_tasks
import ./layout { Field, Shell }

view NewTaskScreen(class_id: Text) at "/classes/{class_id}/new-task" in Shell {
  live class_name = await Server.classes.taught_name(class_id)
  var draft = Draft<Brief>.blank()

  <title>"New task"</title>
  <hgroup>
    <h1>"New task"</h1><p>"Everyone in {@class_name} can start writing as soon as it's set."</p>
  </hgroup>
  <form
    class="card task-form"
    edits={edit @draft}
    key={class_id}
    on.submit={
      id = await Server.writing_tasks.set(class_id, form)
      router.push("/tasks/{id}")
    }
  >
    <BriefFields brief={edit @draft}/>
    <footer>
      <button type="button" on.click={router.push("/classes/{class_id}")}>"Cancel"</button>
      <button class="primary">"Set the task"</button>
    </footer>
  </form>
}

view EditTaskScreen(id: Text) at "/tasks/{id}/edit" in Shell {
  live brief = await Server.writing_tasks.brief_to_edit(id)
  live details = await Server.writing_tasks.one(id)
  var draft = Draft.of(@brief)

  <title>"Edit the task"</title>
  <h1>"Edit the task"</h1>
  <form
    class="card task-form"
    edits={edit @draft}
    key={id}
    on.submit={
      await Server.writing_tasks.update(id, form)
      router.push("/tasks/{id}")
    }
  >
    <BriefFields brief={edit @draft} is_round={@details.first_task_id is not none}/>
    <footer>
      <button type="button" on.click={router.push("/tasks/{id}")}>"Cancel"</button>
      <button class="primary">"Save"</button>
    </footer>
  </form>
}

view BriefFields(edit brief: Draft<Brief>, is_round: Bool = false) {
  <Field label="Title" value={edit @brief.title} required autocomplete="off"/>
  <div>
    <label>
      "What should they write?" <textarea value={edit @brief.prompt} required></textarea>
    </label>
  </div>
  <Field label="What should judges ask of each pair?" value={edit @brief.question} required/>
  <div class="halves">
    <Field label="Word limit" inputmode="numeric" value={edit @brief.word_limit} required/>
    <Field
      label="Pairs for each student"
      inputmode="numeric"
      value={edit @brief.pairs_each}
      required
    />
  </div>
  if @brief.pairs_each.value() is some(pairs) {
    <p class="muted">
      if is_round {
        "If everyone redrafts and judges that many, each writer gets about {pairs.with_noun("verdict", "verdicts")}."
      } else {
        "If everyone writes and judges that many, each piece is compared about {2 * pairs} times."
      }
    </p>
  }
}
