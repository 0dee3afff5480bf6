// The first screen has the classes that the user is in, with their latest tasks.
import icons { Icon }
import router
import widgets/dialog
import ../../src/account
import ../../src/agenda { ListedTask }
import ../../src/classes { ClassSummary }
import ./layout { Field, Shell }
import ./stages { RoundBadge, StatusLine }

view HomeScreen() at "/" in Shell {
  live my_classes = await Server.classes.mine()
  live latest = await Server.agenda.latest()
  live may_teach = await Server.account.is_staff()
  var is_starting = false

  <title>"Your classes"</title>
  <header>
    <h1>"Your classes"</h1>
    if @may_teach {
      <button class="primary" on.click={@is_starting = true}>
        <Icon name={icons.plus}/>"Start a class"
      </button>
    }
  </header>
  <div class="tiles">
    for summary in @my_classes {
      <ClassCard
        summary={summary}
        latest={@latest.filter(it => it.details.class_id == summary.id)}
      />
    }
    if @may_teach and @my_classes.is_empty() {
      <p class="empty">"Start a class, and you'll get a code for your students to join with."</p>
    }
    <JoinForm/>
  </div>
  if @is_starting { <NewClassDialog on.close={@is_starting = false}/> }
}

view ClassCard(summary: ClassSummary, latest: [ListedTask]) {
  <article class="card stack class-card">
    <hgroup>
      <h2><a href="/classes/{summary.id}">{summary.name}</a></h2>
      <p>
        if summary.is_teacher { "You teach this class" } else { "Taught by {summary.teacher}" }
      </p>
    </hgroup>
    if latest.is_empty() { <p class="muted">"No task has been set yet."</p> }
    <ul class="list">
      for listed in latest key listed.details.id {
        <li>
          <div>
            <a href="/tasks/{listed.details.id}">{listed.details.brief.title}</a>
            " "
            <RoundBadge details={listed.details}/>
          </div>
          <StatusLine status={listed.status}/>
        </li>
      }
    </ul>
  </article>
}

view JoinForm() {
  <form
    class="card join"
    on.submit={
      id = await Server.classes.join(form)
      router.push("/classes/{id}")
    }
  >
    <hgroup><h2>"Join a class"</h2><p>"Enter the code that its teacher gave you."</p></hgroup>
    <div class="row">
      <div>
        <input
          name="code"
          aria-label="Class code"
          placeholder="XXXX-XXXX"
          required
          autocomplete="off"
        />
      </div>
      <button>"Join the class"</button>
    </div>
  </form>
}

view NewClassDialog(on.close) {
  <dialog.Dialog aria-label="New class" on.close={on.close()}>
    <form
      on.submit={
        id = await Server.classes.start(form)
        router.push("/classes/{id}")
      }
    >
      <h2>"New class"</h2>
      <Field label="Class name" name="name" required autofocus autocomplete="off"/>
      <footer>
        <button type="button" on.click={on.close()}>"Cancel"</button>
        <button class="primary">"Start the class"</button>
      </footer>
    </form>
  </dialog.Dialog>
}
