// One piece in full, for the teacher, with the verdicts that count for or against it. In a
// round, the piece is a second draft, and follows its `first_draft`.
import icons { Icon }
import widgets/dialog
import ../../share/words { word_count }
import ../../src/moderation
import ../../src/results { ListedVerdict, Standing }
import ./email_line { EmailLine }
import ./letters { letter_facing, letter_of }
import ./reason_text { ReasonText }

pub view PieceSheet(
  task_id: Text,
  standing: Standing,
  first_draft: Standing?,
  verdicts: [ListedVerdict],
  emails: Map<Text, Text>,
  on.close,
) {
  <dialog.Sheet
    side={:right}
    class="piece-sheet"
    aria-label="{standing.writer}'s piece"
    on.close={on.close()}
  >
    <div class="stack">
      <div class="row">
        <hgroup>
          <h2>{standing.writer}</h2>
          <EmailLine email={emails.get(standing.writer_id)}/>
          <p>
            if first_draft is some(first) { "From {word_count(first.text)} to " }
            {word_count(standing.text).with_noun("word", "words")}
          </p>
        </hgroup>
        <button class="ghost icon end" aria-label="Close" on.click={on.close()}>
          <Icon name={icons.x}/>
        </button>
      </div>
      if first_draft is some(first) {
        <h3 class="eyebrow">"First draft"</h3>
        <p class="paper prose">{first.text}</p>
        <small class="muted">
          if first.is_withheld {
            "It's withheld in the first task, so this pair is dealt to nobody."
          } else {
            "To withhold this draft, go to the first task."
          }
        </small>
        <h3 class="eyebrow">"Second draft"</h3>
      }
      <p class="paper prose">{standing.text}</p>
      <WithholdButton task_id={task_id} standing={standing}/>
      <ul class="list">
        for verdict in verdicts if verdict.winner_id == standing.id {
          <VerdictLine verdict={verdict} emails={emails} won={true}/>
        }
        for verdict in verdicts if verdict.loser_id == standing.id {
          <VerdictLine verdict={verdict} emails={emails} won={false}/>
        }
      </ul>
    </div>
  </dialog.Sheet>
}

view WithholdButton(task_id: Text, standing: Standing) {
  <div class="row">
    <small class="muted">
      if standing.is_withheld {
        "Classmates aren't being shown this piece."
      } else {
        "Does it name its writer, or is it unfit for the class?"
      }
    </small>
    <button
      class="small end"
      on.click={
        await Server.moderation.withhold_piece(task_id, standing.id, not standing.is_withheld)
      }
    >
      if standing.is_withheld { "Put this piece back" } else { "Withhold this piece" }
    </button>
  </div>
}

// `won` says whether the sheet's piece did, which in a round is the second draft.
view VerdictLine(verdict: ListedVerdict, emails: Map<Text, Text>, won: Bool) {
  (picked, other) = (letter_of(verdict.winner_side), letter_facing(verdict.winner_side))
  (letters, outcome) = match verdict.winning_draft {
    some(:first) => ("The first draft was piece {picked}", "First draft preferred")
    some(:second) => ("The second draft was piece {picked}", "Second draft preferred")
    none if won => (
      "This was piece {picked}, and {verdict.loser}'s was piece {other}",
      "Won against {verdict.loser}",
    )
    none => (
      "This was piece {other}, and {verdict.winner}'s was piece {picked}",
      "Lost to {verdict.winner}",
    )
  }

  <li>
    <div>
      <ReasonText reason={verdict.reason}/>
      <small class="letter">{letters}</small>
      <small>"{outcome}, as judged by {verdict.judge}"</small>
      <EmailLine email={emails.get(verdict.judge_id)}/>
    </div>
  </li>
}
