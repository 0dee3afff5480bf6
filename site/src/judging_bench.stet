// Where a student reads two pieces, picks the stronger and says why.
import icons { Icon }
import ../../src/judging { ShownPair, Side, Turn }
import ../../src/writing_tasks { TaskDetails }
import ./letters { letter_of }

pub view JudgingBench(details: TaskDetails) {
  live turn = Server.judging.turn(details.id)
  live is_round = details.first_task_id is not none

  if @turn is some(turn) {
    (judged, goal) = (turn.progress.judged, turn.progress.goal)
    if turn.pair is some(pair) {
      <div class="row bench-top">
        <h2 id="question" tabindex="-1">{details.brief.question}</h2>
        <span class="end muted" role="status">"Pair {judged + 1} of {goal}"</span>
        <progress aria-label="Pairs judged" max={goal} value={judged}></progress>
      </div>
      <VerdictForm key={pair.id} task_id={details.id} pair={pair} is_round={@is_round}/>
    } else {
      <WithoutPair task_id={details.id} turn={turn} is_round={@is_round}/>
    }
  }
}

view VerdictForm(task_id: Text, pair: ShownPair, is_round: Bool) {
  // Each new pair is read from the top, even if the last one's button was a long way down.
  task start_at_question { Window.focus("question") }

  // allow(unchecked-edit): The radio buttons' values are the two sides, and not anything saved.
  <form class="verdict-form" on.submit={await Server.judging.judge(task_id, pair.id, form)}>
    <div class="halves" role="radiogroup" aria-labelledby="question">
      <Contender side={:left} text={pair.left}/>
      <Contender side={:right} text={pair.right}/>
    </div>
    <div>
      <label for="reason">"Why is it stronger?"</label>
      <textarea
        id="reason"
        name="reason"
        required
        placeholder="Point to a line, an image or a choice that made the difference."
      ></textarea>
    </div>
    <div class="row">
      <p class="muted">
        if is_round { "Both drafts are by one writer, who" } else { "Both writers" }
        " will read your reason. Only your teacher will know that it's yours."
      </p>
      <button class="primary end">"Send my verdict"</button>
    </div>
  </form>
}

view Contender(side: Side, text: Str) {
  <article class="paper contender">
    <h3 class="eyebrow">"Piece {letter_of(side)}"</h3>
    <p class="prose">{text}</p>
    <label>
      <input type="radio" name="stronger" value={side.name} required/>
      "{letter_of(side)} is stronger"
    </label>
  </article>
}

view WithoutPair(task_id: Text, turn: Turn, is_round: Bool) {
  live judged = turn.progress.judged
  live to_go = turn.progress.goal - @judged

  <div class="card callout">
    <Icon name={if @to_go > 0 or @judged == 0 { icons.scale } else { icons.circle_check }}/>
    if @to_go > 0 {
      <h2>"You have {@to_go.with_noun("pair", "pairs")} to judge"</h2>
      <p>
        if is_round { "Read a classmate's two drafts" } else { "Read two classmates' pieces" }
        ", pick the stronger and say why. You'll never be shown your own."
      </p>
      <button class="primary" on.click={await Server.judging.ask_for_pair(task_id)}>
        "Show me a pair"
      </button>
    } else if @judged > 0 {
      <h2>"You've judged {@judged.with_noun("pair", "pairs")}"</h2>
      <p>"That's all of yours. Writers get their feedback when your teacher shares it."</p>
    } else {
      <h2>"There's no pair for you to judge"</h2>
      <p>
        if is_round {
          "It takes a classmate's two drafts."
        } else {
          "It takes two pieces besides your own."
        }
      </p>
    }
  </div>
}
