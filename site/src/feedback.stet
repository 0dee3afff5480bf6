// A writer's piece, beside each rival that it met and what readers said of the two.
import icons { Icon }
import ../../src/writing { Outcome }
import ./judging_bench { letter_of }
import ./reason_text { ReasonText }

pub view Feedback(task_id: Text, piece_label: Str = "Your piece") {
  live piece = Server.writing.own_piece(task_id)
  live outcomes = Server.writing.feedback(task_id)

  if @piece is some(piece) and @outcomes is some(outcomes) {
    if piece.text.is_empty() {
      <p class="empty">"You didn't hand in a piece, so there's no feedback for you this time."</p>
    } else {
      <Tally outcomes={outcomes}/>
      <div class="halves">
        <article class="paper stack own-piece">
          <h3 class="eyebrow">{piece_label}</h3>
          <p class="prose">{piece.text}</p>
        </article>
        <div class="stack">
          for i, meetings in by_rival(outcomes) key i {
            <Rival number={i + 1} meetings={meetings}/>
          }
        </div>
      </div>
    }
  }
}

fn by_rival(outcomes: [Outcome]) -> List<List<Outcome>> {
  var groups = Map<Text, List<Outcome>>()
  for outcome in outcomes {
    groups.get_or_insert(outcome.rival else "", []).push(outcome)
  }

  groups.values()
}

view Tally(outcomes: [Outcome]) {
  live wins = outcomes.count(it => it.won)

  <hgroup class="bench-top">
    if outcomes.is_empty() {
      <h2>"Your piece wasn't compared"</h2>
      <p>"There are no verdicts on it for you to read."</p>
    } else {
      <h2>
        "Readers preferred yours in {@wins} of {outcomes.size.with_noun("comparison", "comparisons")}"
      </h2>
      <p>"Here's each piece that it met, and what made the difference."</p>
    }
  </hgroup>
}

view Rival(number: Int, meetings: [Outcome]) {
  <article class="card stack rival">
    if meetings.first()?.rival is some(text) {
      <h3 class="eyebrow">"Rival {number}"</h3>
      <p class="prose">{text}</p>
    } else {
      <h3 class="eyebrow">"Withheld by your teacher"</h3>
    }
    for i, outcome in meetings key i { <Remark outcome={outcome}/> }
  </article>
}

view Remark(outcome: Outcome) {
  <div class="remark" class.won={outcome.won}>
    <div class="row">
      <strong>
        <Icon name={if outcome.won { icons.star } else { icons.lightbulb }}/>
        if outcome.won { "A reader preferred yours" } else { "A reader preferred this rival" }
      </strong>
      <small class="muted end">"Yours was piece {letter_of(outcome.own_side)}"</small>
    </div>
    <ReasonText reason={outcome.reason}/>
  </div>
}
