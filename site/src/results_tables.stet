// The tables on the teacher's view of a task.
import icons { Icon }
import extra/data_table { Column, DataTable, column }
import ../../src/moderation
import ../../src/results { ListedVerdict, Standing, StudentProgress }
import ./email_line { EmailLine }
import ./order_download { download }
import ./reason_text { ReasonText }
import ./result_rows { PieceRow, StudentRow, VerdictRow }
import ./table_cells { Bar, Mark, Opening, Place }

// `on.open` has a piece's id.
pub view OrderTable(
  title: Str,
  standings: List<Standing>,
  emails: Map<Text, Text>,
  is_writing: Bool,
  on.open: Text,
) {
  live columns = [
    column("standing.place", "Place", width: 90, cell_class: "card-top", also_shows: [
      "place_label",
    ]),
    column("standing.writer", "Writer", width: 190, cell_class: "card-top", also_shows: [
      "withheld_label", "email",
    ]),
    column("standing.text", "Piece", sortable: false, cell_class: "wrap"),
    column("standing.wins", "Wins", width: 100, also_shows: ["score"]),
    column("standing.percent", "Share of wins", width: 190, also_shows: ["share"]),
  ].filter(it => not is_writing or it.field is "standing.writer" | "standing.text")
  live rows = standings.map(it => PieceRow(it, emails))
  live table = data_table.table(@rows, it => it.standing.id, @columns)

  <DataTable table={@table} label="Pieces" empty="No piece has been handed in.">
    view buttons() {
      <button on.click={download(title, standings, emails)}>
        <Icon name={icons.download}/>"Download"
      </button>
    }
    view cell(row, field) {
      standing = row.standing
      match field {
        "standing.place" => <Place row={row}/>
        "standing.writer" => {
          "{standing.writer}"
          <Mark label={row.withheld_label}/>
          <EmailLine email={row.email}/>
        }
        "standing.text" => <Opening
          standing={standing}
          name="piece"
          on.open={on.open(standing.id)}
        />
        "standing.wins" => "{row.score}"
        else => if standing.percent is some(percent) and row.share is some(share) {
          <Bar value={percent} max={100} text={share}/>
        }
      }
    }
  </DataTable>
}

// A round's pair has just one writer, so there it's a draft that's preferred.
fn outcome_columns(is_round: Bool) -> List<Column> {
  if is_round {
    [
      column("drafts_by", "Drafts by", width: 160),
      column("draft_label", "Preferred", width: 160, also_shows: ["winner_label"]),
    ]
  } else {
    [
      column("verdict.winner", "Preferred", width: 160, also_shows: ["winner_label"]),
      column("verdict.loser", "Over", width: 160, also_shows: ["loser_label"]),
    ]
  }
}

pub view VerdictTable(
  task_id: Text,
  verdicts: List<ListedVerdict>,
  emails: Map<Text, Text>,
  is_round: Bool,
) {
  live judge_column = column("verdict.judge", "Judge", width: 190, also_shows: ["email"])
  live columns = [@judge_column] + outcome_columns(is_round) + [
    column("verdict.reason", "Reason", sortable: false, cell_class: "wrap", also_shows: [
      "struck_label", "hidden_label",
    ]),
    data_table.actions_column("Hide or show", 80),
  ]
  live rows = verdicts.map(it => VerdictRow(it, emails))
  live table = data_table.table(@rows, it => it.verdict.id, @columns)

  <DataTable table={@table} label="Verdicts" empty="Nobody has judged a pair yet.">
    view cell(row, field) {
      match field {
        "verdict.judge" => {
          "{row.verdict.judge}"
          <EmailLine email={row.email}/>
        }
        "verdict.winner" | "draft_label" => {
          "{@table.cell_text(row, field)}"
          <small class="letter">{row.winner_label}</small>
        }
        "verdict.loser" => {
          "{row.verdict.loser}"
          <small class="letter">{row.loser_label}</small>
        }
        "verdict.reason" => {
          <ReasonText reason={row.verdict.reason}/>
          <Mark label={row.struck_label}/>
          <Mark label={row.hidden_label}/>
        }
        "actions" => <HideButton task_id={task_id} verdict={row.verdict}/>
        else => "{@table.cell_text(row, field)}"
      }
    }
  </DataTable>
}

view HideButton(task_id: Text, verdict: ListedVerdict) {
  live verb = if verdict.is_hidden { "Show" } else { "Hide" }

  <button
    class="small"
    aria-label="{@verb} “{verdict.reason}”"
    on.click={await Server.moderation.hide_reason(task_id, verdict.id, not verdict.is_hidden)}
  >
    {@verb}
  </button>
}

pub view StudentTable(students: List<StudentProgress>, emails: Map<Text, Text>, is_writing: Bool) {
  live columns = [
    column("student.name", "Student", also_shows: ["email"]),
    column("student.has_handed_in", "Piece", also_shows: ["piece_label"]),
    column("student.judged", "Pairs judged", also_shows: ["progress"]),
  ].filter(it => not is_writing or it.field != "student.judged")
  live rows = students.map(it => StudentRow(it, emails))
  live table = data_table.table(@rows, it => it.student.id, @columns, default_sort: "student.name")

  <DataTable table={@table} label="Progress" empty="Nobody has joined the class yet.">
    view cell(row, field) {
      student = row.student
      match field {
        "student.name" => {
          "{student.name}"
          <EmailLine email={row.email}/>
        }
        "student.judged" => <Bar value={student.judged} max={student.goal} text={row.progress}/>
        else => <span class="status" class.success={student.has_handed_in}>{row.piece_label}</span>
      }
    }
  </DataTable>
}
