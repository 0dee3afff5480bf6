// What a task's feedback and a round's both draw. Each gives its own words.
import icons { Icon }
import ../../src/writing { Outcome }
import ./reason_text { ReasonText }

// `counted` is what the wins are for, such as "yours".
pub view Tally(outcomes: [Outcome], counted: Str, note: Str, empty_heading: Str, empty_note: Str) {
  live wins = outcomes.count(it => it.won)

  <hgroup class="bench-top">
    if outcomes.is_empty() {
      <h2>{empty_heading}</h2>
      <p>{empty_note}</p>
    } else {
      <h2>
        "Readers preferred {counted} in {@wins} of {outcomes.size.with_noun("comparison", "comparisons")}"
      </h2>
      <p>{note}</p>
    }
  </hgroup>
}

// One reader's verdict. Its reason may use the letters, so `letters` says which was which.
pub view Remark(outcome: Outcome, preferred: Str, letters: Str) {
  <div class="remark" class.won={outcome.won}>
    <div class="row">
      <strong>
        <Icon name={if outcome.won { icons.star } else { icons.lightbulb }}/>
        "A reader preferred {preferred}"
      </strong>
      <small class="muted end">{letters}</small>
    </div>
    <ReasonText reason={outcome.reason}/>
  </div>
}
