// A writer's piece, beside each rival that it met and what readers said of the two.
import ../../src/writing { Outcome }
import ./feedback_parts { Remark, Tally }
import ./letters { letter_of }

pub view Feedback(task_id: Text, piece_label: Str = "Your piece") {
  live piece = Server.writing.own_piece(task_id)
  live outcomes = Server.writing.feedback(task_id)

  if @piece is some(piece) and @outcomes is some(outcomes) {
    if piece.text.is_empty() {
      <p class="empty">"You didn't hand in a piece, so there's no feedback for you this time."</p>
    } else {
      <Tally
        outcomes={outcomes}
        counted="yours"
        note="Here's each piece that it met, and what made the difference."
        empty_heading="Your piece wasn't compared"
        empty_note="There are no verdicts on it for you to read."
      />
      <div class="halves">
        <article class="paper stack own-piece">
          <h3 class="eyebrow">{piece_label}</h3>
          <p class="prose">{piece.text}</p>
        </article>
        <div class="stack">
          for i, meetings in by_rival(outcomes) key i {
            <Rival number={i + 1} meetings={meetings}/>
          }
        </div>
      </div>
    }
  }
}

fn by_rival(outcomes: [Outcome]) -> List<List<Outcome>> {
  var groups = Map<Text, List<Outcome>>()
  for outcome in outcomes {
    groups.get_or_insert(outcome.rival else "", []).push(outcome)
  }

  groups.values()
}

view Rival(number: Int, meetings: [Outcome]) {
  <article class="card stack rival">
    if meetings.first()?.rival is some(text) {
      <h3 class="eyebrow">"Rival {number}"</h3>
      <p class="prose">{text}</p>
    } else {
      <h3 class="eyebrow">"Withheld by your teacher"</h3>
    }
    for i, outcome in meetings key i {
      <Remark
        outcome={outcome}
        preferred={if outcome.won { "yours" } else { "this rival" }}
        letters="Yours was piece {letter_of(outcome.own_side)}"
      />
    }
  </article>
}
