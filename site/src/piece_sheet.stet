// One piece in full, for the teacher, with the verdicts that count for or against it. In a
// round, the piece is a second draft, and follows its `first_draft`.
import icons { Icon }
import widgets/dialog
import ../../share/words { word_count }
import ../../src/moderation
import ../../src/results { ListedVerdict, Standing }
import ./email_line { EmailLine }
import ./reason_text { ReasonText }

pub view PieceSheet(
  task_id: Text,
  standing: Standing,
  first_draft: Standing?,
  verdicts: [ListedVerdict],
  emails: Map<Text, Text>,
  on.close,
) {
  <dialog.Sheet
    side={:right}
    class="piece-sheet"
    aria-label="{standing.writer}'s piece"
    on.close={on.close()}
  >
    <div class="stack">
      <div class="row">
        <hgroup>
          <h2>{standing.writer}</h2>
          <EmailLine email={emails.get(standing.writer_id)}/>
          <p>
            if first_draft is some(first) { "From {word_count(first.text)} to " }
            {word_count(standing.text).with_noun("word", "words")}
          </p>
        </hgroup>
        <button class="ghost icon end" aria-label="Close" on.click={on.close()}>
          <Icon name={icons.x}/>
        </button>
      </div>
      if first_draft is some(first) {
        <h3 class="eyebrow">"First draft"</h3>
        <p class="paper prose">{first.text}</p>
        <small class="muted">
          if first.is_withheld {
            "It's withheld in the first task, so this pair is dealt to nobody."
          } else {
            "To withhold this draft, go to the first task."
          }
        </small>
        <h3 class="eyebrow">"Second draft"</h3>
      }
      <p class="paper prose">{standing.text}</p>
      <WithholdButton task_id={task_id} standing={standing}/>
      <ul class="list">
        for verdict in verdicts if verdict.winner_id == standing.id {
          <VerdictLine
            verdict={verdict}
            emails={emails}
            outcome={
              if first_draft is none {
                "Won against {verdict.loser}"
              } else {
                "Second draft preferred"
              }
            }
          />
        }
        for verdict in verdicts if verdict.loser_id == standing.id {
          <VerdictLine
            verdict={verdict}
            emails={emails}
            outcome={
              if first_draft is none { "Lost to {verdict.winner}" } else { "First draft preferred" }
            }
          />
        }
      </ul>
    </div>
  </dialog.Sheet>
}

view WithholdButton(task_id: Text, standing: Standing) {
  <div class="row">
    <small class="muted">
      if standing.is_withheld {
        "Classmates aren't being shown this piece."
      } else {
        "Does it name its writer, or is it unfit for the class?"
      }
    </small>
    <button
      class="small end"
      on.click={
        await Server.moderation.withhold_piece(task_id, standing.id, not standing.is_withheld)
      }
    >
      if standing.is_withheld { "Put this piece back" } else { "Withhold this piece" }
    </button>
  </div>
}

view VerdictLine(verdict: ListedVerdict, emails: Map<Text, Text>, outcome: Str) {
  <li>
    <div>
      <ReasonText reason={verdict.reason}/>
      <small>"{outcome}, as judged by {verdict.judge}"</small>
      <EmailLine email={emails.get(verdict.judge_id)}/>
    </div>
  </li>
}
