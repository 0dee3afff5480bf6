// The tables on the teacher's view of a task.
import icons { Icon }
import extra/data_table { DataTable, column }
import ../../src/moderation
import ../../src/results { ListedVerdict, Standing, StudentProgress }
import ./email_line { EmailLine }
import ./order_download { download }
import ./reason_text { ReasonText }

// `on.open` has a piece's id.
pub view OrderTable(
  title: Str,
  standings: List<Standing>,
  emails: Map<Text, Text>,
  is_writing: Bool,
  on.open: Text,
) {
  live columns = [
    column("place", "Place", width: 90, cell_class: "card-top"),
    column("writer", "Writer", width: 190, cell_class: "card-top"),
    column("text", "Piece", sortable: false, cell_class: "wrap"),
    column("wins", "Wins", width: 100),
    column("percent", "Share of wins", width: 190),
  ].filter(it => not is_writing or it.field is "writer" | "text")
  live table = data_table.table(standings, it => it.id, @columns)

  <DataTable table={@table} label="Pieces" empty="No piece has been handed in.">
    view buttons() {
      <button on.click={download(title, standings, emails)}>
        <Icon name={icons.download}/>"Download"
      </button>
    }
    view cell(standing, field) {
      match field {
        "place" => <Place standing={standing}/>
        "text" => <button
          class="plain opening"
          aria-label="Read {standing.writer}'s piece"
          on.click={on.open(standing.id)}
        >
          <span class="excerpt">{standing.text}</span>
        </button>
        "wins" => "{standing.wins} of {standing.comparisons}"
        "percent" => if standing.percent is some(percent) {
          <Bar value={percent} max={100} text="{percent}%"/>
        }
        else => "{@table.cell_text(standing, field)}"
      }
      if field == "writer" and standing.is_withheld { <small class="danger">" Withheld"</small> }
      if field == "writer" {
        <EmailLine emails={emails} student_id={standing.writer_id}/>
      }
    }
  </DataTable>
}

pub view Place(standing: Standing) {
  if standing.place is some(place) {
    <span class="place">"{place}"</span>
    if standing.is_tied { <small class="muted">" tied"</small> }
  } else {
    <span class="muted">"Unranked"</span>
  }
}

pub view Bar(value: Int, max: Int, text: Str) {
  <span class="bar">
    <progress aria-hidden="true" max={max} value={value}></progress><span>{text}</span>
  </span>
}

pub view VerdictTable(
  task_id: Text,
  verdicts: List<ListedVerdict>,
  emails: Map<Text, Text>,
  is_round: Bool,
) {
  live columns = [
    column("judge", "Judge", width: 190),
    if is_round {
      column("winner", "Drafts by", width: 160)
    } else {
      column("winner", "Preferred", width: 160)
    },
    if is_round {
      column("winning_draft", "Preferred", width: 160)
    } else {
      column("loser", "Over", width: 160)
    },
    column("reason", "Reason", sortable: false, cell_class: "wrap"),
    data_table.actions_column("Hide or show", 80),
  ]
  live table = data_table.table(verdicts, it => it.id, @columns)

  <DataTable table={@table} label="Verdicts" empty="Nobody has judged a pair yet.">
    view cell(verdict, field) {
      match field {
        "actions" => <HideButton task_id={task_id} verdict={verdict}/>
        "reason" => <ReasonText reason={verdict.reason}/>
        "winning_draft" => if verdict.winning_draft == :first {
          "First draft"
        } else {
          "Second draft"
        }
        else => "{@table.cell_text(verdict, field)}"
      }
      if field == "judge" {
        <EmailLine emails={emails} student_id={verdict.judge_id}/>
      }
      if field == "reason" and verdict.is_struck { <small class="danger">" Struck out"</small> }
      if field == "reason" and verdict.is_hidden {
        <small class="danger">" Hidden from the writers"</small>
      }
    }
  </DataTable>
}

view HideButton(task_id: Text, verdict: ListedVerdict) {
  live verb = if verdict.is_hidden { "Show" } else { "Hide" }

  <button
    class="small"
    aria-label="{@verb} “{verdict.reason}”"
    on.click={await Server.moderation.hide_reason(task_id, verdict.id, not verdict.is_hidden)}
  >
    {@verb}
  </button>
}

pub view StudentTable(students: List<StudentProgress>, emails: Map<Text, Text>, is_writing: Bool) {
  live columns = [
    column("name", "Student"),
    column("has_handed_in", "Piece"),
    column("judged", "Pairs judged"),
  ].filter(it => not is_writing or it.field != "judged")
  live table = data_table.table(students, it => it.id, @columns, default_sort: "name")

  <DataTable table={@table} label="Progress" empty="Nobody has joined the class yet.">
    view cell(student, field) {
      match field {
        "name" => {
          "{student.name}"
          <EmailLine emails={emails} student_id={student.id}/>
        }
        "judged" => <Bar
          value={student.judged}
          max={student.goal}
          text="{student.judged} of {student.goal}"
        />
        else => <span class="status" class.success={student.has_handed_in}>
          if student.has_handed_in {
            "Handed in"
          } else if not student.may_hand_in {
            "No first draft"
          } else {
            "Not handed in"
          }
        </span>
      }
    }
  </DataTable>
}
