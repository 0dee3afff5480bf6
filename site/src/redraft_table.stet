// The teacher's order of a round, which has each writer's two drafts.
import fields
import icons { Icon }
import extra/data_table { DataTable, column }
import ../../src/results { Standing }
import ./email_line { EmailLine }
import ./order_download { download_redrafts }
import ./results_tables { Bar, Place }

// A writer's standing in the first task, and their standing in the round.
pub data Redraft { first: Standing, second: Standing }

pub Redraft is fields.Fields

pub fn redrafts_of(round_order: [Standing], first_order: [Standing]) -> List<Redraft> {
  round_order.map(second => {
    first = first_order.first_where(it => it.writer_id == second.writer_id)
      else panic("a second draft has a first")
    Redraft { first, second }
  })
}

// `on.open` has a second draft's id.
pub view RedraftTable(
  title: Str,
  redrafts: List<Redraft>,
  emails: Map<Text, Text>,
  is_writing: Bool,
  on.open: Text,
) {
  live columns = [
    column("second.place", "Place", width: 90, cell_class: "card-top"),
    column("second.writer", "Writer", width: 190, cell_class: "card-top"),
    column("first.text", "First draft", sortable: false, cell_class: "wrap"),
    column("second.text", "Second draft", sortable: false, cell_class: "wrap"),
    column("second.percent", "Second preferred", width: 200),
    column("first.place", "Place in first task", width: 170),
  ].filter(it => not is_writing or it.field is not "second.place" | "second.percent")
  live table = data_table.table(redrafts, it => it.second.id, @columns)

  if not is_writing {
    (wins, verdicts) =
      (redrafts.sum(it => it.second.wins), redrafts.sum(it => it.second.comparisons))
    <hgroup>
      <h2>"Second drafts preferred in {wins} of {verdicts}"</h2>
      <p>"This orders improvement, and not quality. A strong first draft is harder to beat."</p>
    </hgroup>
  }
  <DataTable table={@table} label="Drafts" empty="No second draft has been handed in.">
    view buttons() {
      <button on.click={download_redrafts(title, redrafts, emails)}>
        <Icon name={icons.download}/>"Download"
      </button>
    }
    view cell(redraft, field) {
      (first, second) = (redraft.first, redraft.second)
      match field {
        "second.place" => <Place standing={second}/>
        "second.writer" => {
          "{second.writer}"
          <EmailLine emails={emails} student_id={second.writer_id}/>
        }
        "first.text" => <Opening draft={first} name="first" on.open={on.open(second.id)}/>
        "second.text" => <Opening draft={second} name="second" on.open={on.open(second.id)}/>
        "second.percent" => if second.percent is some(percent) {
          <Bar value={percent} max={100} text="{second.wins} of {second.comparisons}"/>
        } else {
          "0 of 0"
        }
        else => <Place standing={first}/>
      }
    }
  </DataTable>
}

view Opening(draft: Standing, name: Str, on.open) {
  <button
    class="plain opening"
    aria-label="Read {draft.writer}'s {name} draft"
    on.click={on.open()}
  >
    <span class="excerpt">{draft.text}</span>
  </button>
  if draft.is_withheld { <small class="danger">" Withheld"</small> }
}
