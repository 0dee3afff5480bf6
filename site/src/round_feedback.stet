// A writer's two drafts, and which of them readers preferred.
import ../../src/writing
import ./feedback_parts { Remark, Tally }

pub view RoundFeedback(round_id: Text, first_task_id: Text) {
  live second = Server.writing.own_piece(round_id)
  live outcomes = Server.writing.feedback(round_id)

  if @second is some(second) and @outcomes is some(outcomes) {
    if second.text.is_empty() {
      <p class="empty">
        "You didn't hand in a second draft, so there's no feedback for you this time."
      </p>
    } else {
      <Tally
        outcomes={outcomes}
        counted="your second draft"
        note="They weren't told which was newer."
        empty_heading="Your drafts weren't compared"
        empty_note="There are no verdicts on them for you to read."
      />
      <OwnDrafts first_task_id={first_task_id} second_draft={second.text}/>
      <div class="stack">
        // An outcome is the second draft's, and A was on the left.
        for i, outcome in outcomes key i {
          <Remark
            outcome={outcome}
            preferred="your {if outcome.won { "second" } else { "first" }} draft"
            letters="Piece A was your {if outcome.own_side is :left { "second" } else { "first" }} draft"
          />
        }
      </div>
    }
  }
}

// While the round is being judged or checked, the drafts are folded away under the rest.
pub view FoldedDrafts(round_id: Text, first_task_id: Text) {
  live second = Server.writing.own_piece(round_id)

  if @second is some(second) and not second.text.is_empty() {
    <details>
      <summary>"Your two drafts"</summary>
      <OwnDrafts first_task_id={first_task_id} second_draft={second.text}/>
    </details>
  }
}

view OwnDrafts(first_task_id: Text, second_draft: Text) {
  live first = Server.writing.own_piece(first_task_id)

  if @first is some(first) {
    <div class="halves">
      <OwnDraft label="Your first draft" text={first.text}/>
      <OwnDraft label="Your second draft" text={second_draft}/>
    </div>
  }
}

view OwnDraft(label: Str, text: Str) {
  <article class="paper stack own-draft">
    <h3 class="eyebrow">{label}</h3>
    <p class="prose">{text}</p>
  </article>
}
