// Where the teacher strikes out a student's verdicts, or restores them. Its rows come from the
// verdicts, so a student who has been removed is still here.
import fields
import extra/data_table { DataTable, column }
import ../../src/moderation
import ../../src/results { ListedVerdict }
import ./email_line { EmailLine }

data Judge { key id: Text, name: Text, email: Text?, counted: Int = 0, struck: Int = 0 }

Judge is fields.Fields

fn judges_of(verdicts: [ListedVerdict], emails: Map<Text, Text>) -> List<Judge> {
  var judges = Map<Text, Judge>()
  for verdict in verdicts {
    id = verdict.judge_id
    edit judge = judges.get_or_insert(id, Judge { id, name: verdict.judge, email: emails.get(id) })
    if verdict.is_struck { judge.struck += 1 } else { judge.counted += 1 }
  }

  // Namesakes mustn't change places under the teacher's hand as verdicts come in.
  judges.values().sorted_by(it => it.id)
}

pub view JudgeTable(task_id: Text, verdicts: List<ListedVerdict>, emails: Map<Text, Text>) {
  live columns = [
    column("name", "Judge", also_shows: ["email"]),
    column("counted", "Verdicts that count"),
    column("struck", "Struck out"),
    data_table.actions_column("Strike out or restore", 200),
  ]
  live judges = judges_of(verdicts, emails)
  live table = data_table.table(@judges, it => it.id, @columns, default_sort: "name")

  <p class="muted">
    "Striking out takes the verdicts that a student has given so far out of the order and the feedback. No student is told, but writers who have read their feedback may notice which reasons go."
  </p>
  <DataTable table={@table} label="Verdicts by judge" empty="Nobody has judged a pair yet.">
    view cell(judge, field) {
      match field {
        "name" => {
          "{judge.name}"
          <EmailLine email={judge.email}/>
        }
        "actions" => <StrikeButtons task_id={task_id} judge={judge}/>
        else => "{@table.cell_text(judge, field)}"
      }
    }
  </DataTable>
}

// Both can be pressed if the student has gone on judging since their verdicts were struck out.
view StrikeButtons(task_id: Text, judge: Judge) {
  <div class="row">
    <button
      class="small"
      aria-label="Strike out {judge.name}'s verdicts"
      disabled={judge.counted == 0}
      on.click={await Server.moderation.strike_verdicts(task_id, judge.id, true)}
    >
      "Strike out"
    </button>
    <button
      class="small"
      aria-label="Restore {judge.name}'s verdicts"
      disabled={judge.struck == 0}
      on.click={await Server.moderation.strike_verdicts(task_id, judge.id, false)}
    >
      "Restore"
    </button>
  </div>
}
