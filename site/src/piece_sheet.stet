// One piece in full, for the teacher, with every verdict on it.
import icons { Icon }
import widgets/dialog
import ../../share/words { word_count }
import ../../src/results { ListedVerdict, Standing }

pub view PieceSheet(standing: Standing, verdicts: [ListedVerdict], on.close) {
  <dialog.Sheet
    side={:right}
    class="piece-sheet"
    aria-label="{standing.writer}'s piece"
    on.close={on.close()}
  >
    <div class="stack">
      <div class="row">
        <hgroup>
          <h2>{standing.writer}</h2><p>{word_count(standing.text).with_noun("word", "words")}</p>
        </hgroup>
        <button class="ghost icon end" aria-label="Close" on.click={on.close()}>
          <Icon name={icons.x}/>
        </button>
      </div>
      <p class="paper prose">{standing.text}</p>
      <ul class="list">
        for verdict in verdicts if verdict.winner_id == standing.id {
          <VerdictLine verdict={verdict} outcome="Won against {verdict.loser}"/>
        }
        for verdict in verdicts if verdict.loser_id == standing.id {
          <VerdictLine verdict={verdict} outcome="Lost to {verdict.winner}"/>
        }
      </ul>
    </div>
  </dialog.Sheet>
}

view VerdictLine(verdict: ListedVerdict, outcome: Str) {
  <li>
    <div><q>{verdict.reason}</q><small>"{outcome}, as judged by {verdict.judge}"</small></div>
  </li>
}
