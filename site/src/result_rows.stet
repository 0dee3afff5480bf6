// The rows of the teacher's tables. Search reads a row's fields, and not what its cells draw. So a
// row holds each address and label that it shows, and its column names that in `also_shows`.
import fields
import ../../src/results { ListedVerdict, Standing, StudentProgress }
import ./letters { letter_facing, letter_of }

// `place_label` is "Unranked" or "tied".
pub data PieceRow {
  standing: Standing,
  email: Text?,
  place_label: Text?,
  withheld_label: Text?,
  score: Text,
  share: Text?,
}

pub PieceRow is fields.Fields

pub fn PieceRow.new(standing: Standing, emails: Map<Text, Text>) -> PieceRow {
  PieceRow {
    standing,
    email: emails.get(standing.writer_id),
    place_label: label_if(standing.place is none, "Unranked")
      else label_if(standing.is_tied, "tied"),
    withheld_label: label_if(standing.is_withheld, "Withheld"),
    score: "{standing.wins} of {standing.comparisons}",
    share: standing.percent.map(it => "{it}%"),
  }
}

// A writer's standing in the first task, and their standing in the round.
pub data Redraft { first: Standing, second: Standing }

pub fn redrafts_of(round_order: [Standing], first_order: [Standing]) -> List<Redraft> {
  round_order.map(second => {
    first = first_order.first_where(it => it.writer_id == second.writer_id)
      else panic("a second draft has a first")
    Redraft { first, second }
  })
}

pub data RedraftRow { first: PieceRow, second: PieceRow }

pub RedraftRow is fields.Fields

pub fn RedraftRow.new(redraft: Redraft, emails: Map<Text, Text>) -> RedraftRow {
  RedraftRow { first: PieceRow(redraft.first, emails), second: PieceRow(redraft.second, emails) }
}

// `email` is the judge's. Only a round's verdict has `drafts_by` and `draft_label`.
pub data VerdictRow {
  verdict: ListedVerdict,
  email: Text?,
  winner_label: Text,
  loser_label: Text,
  drafts_by: Text?,
  draft_label: Text?,
  struck_label: Text?,
  hidden_label: Text?,
}

pub VerdictRow is fields.Fields

pub fn VerdictRow.new(verdict: ListedVerdict, emails: Map<Text, Text>) -> VerdictRow {
  VerdictRow {
    verdict,
    email: emails.get(verdict.judge_id),
    winner_label: "Piece {letter_of(verdict.winner_side)}",
    loser_label: "Piece {letter_facing(verdict.winner_side)}",
    drafts_by: verdict.winning_draft.map(_ => verdict.winner),
    draft_label: verdict.winning_draft.map(
      it => Text(if it is :first { "First draft" } else { "Second draft" })
    ),
    struck_label: label_if(verdict.is_struck, "Struck out"),
    hidden_label: label_if(verdict.is_hidden, "Hidden from the writers"),
  }
}

pub data StudentRow { student: StudentProgress, email: Text?, piece_label: Text, progress: Text }

pub StudentRow is fields.Fields

pub fn StudentRow.new(student: StudentProgress, emails: Map<Text, Text>) -> StudentRow {
  StudentRow {
    student,
    email: emails.get(student.id),
    piece_label: if student.has_handed_in {
      "Handed in"
    } else if not student.may_hand_in {
      "No first draft"
    } else {
      "Not handed in"
    },
    progress: "{student.judged} of {student.goal}",
  }
}

fn label_if(applies: Bool, label: Str) -> Text? {
  if applies { Text(label) } else { none }
}
