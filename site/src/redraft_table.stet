// The teacher's order of a round, which has each writer's two drafts.
import icons { Icon }
import extra/data_table { DataTable, column }
import ./email_line { EmailLine }
import ./order_download { download_redrafts }
import ./result_rows { Redraft, RedraftRow }
import ./table_cells { Bar, Mark, Opening, Place }

// `on.open` has a second draft's id.
pub view RedraftTable(
  title: Str,
  redrafts: List<Redraft>,
  emails: Map<Text, Text>,
  is_writing: Bool,
  on.open: Text,
) {
  live columns = [
    column("second.standing.place", "Place", width: 90, cell_class: "card-top", also_shows: [
      "second.place_label",
    ]),
    column("second.standing.writer", "Writer", width: 190, cell_class: "card-top", also_shows: [
      "second.email",
    ]),
    column("first.standing.text", "First draft", sortable: false, cell_class: "wrap", also_shows: [
      "first.withheld_label",
    ]),
    column(
      "second.standing.text",
      "Second draft",
      sortable: false,
      cell_class: "wrap",
      also_shows: ["second.withheld_label"],
    ),
    column("second.standing.percent", "Second preferred", width: 200, also_shows: ["second.score"]),
    column("first.standing.place", "Place in first task", width: 170, also_shows: [
      "first.place_label",
    ]),
  ].filter(
    it => not is_writing or it.field is not "second.standing.place" | "second.standing.percent"
  )
  live rows = redrafts.map(it => RedraftRow(it, emails))
  live table = data_table.table(@rows, it => it.second.standing.id, @columns)

  if not is_writing {
    (wins, verdicts) =
      (redrafts.sum(it => it.second.wins), redrafts.sum(it => it.second.comparisons))
    <hgroup>
      <h2>"Second drafts preferred in {wins} of {verdicts}"</h2>
      <p>"This orders improvement, and not quality. A strong first draft is harder to beat."</p>
    </hgroup>
  }
  <DataTable table={@table} label="Drafts" empty="No second draft has been handed in.">
    view buttons() {
      <button on.click={download_redrafts(title, redrafts, emails)}>
        <Icon name={icons.download}/>"Download"
      </button>
    }
    view cell(row, field) {
      (first, second) = (row.first, row.second)
      match field {
        "second.standing.place" => <Place row={second}/>
        "second.standing.writer" => {
          "{second.standing.writer}"
          <EmailLine email={second.email}/>
        }
        "first.standing.text" => {
          <Opening
            standing={first.standing}
            name="first draft"
            on.open={on.open(second.standing.id)}
          />
          <Mark label={first.withheld_label}/>
        }
        "second.standing.text" => {
          <Opening
            standing={second.standing}
            name="second draft"
            on.open={on.open(second.standing.id)}
          />
          <Mark label={second.withheld_label}/>
        }
        "second.standing.percent" => if second.standing.percent is some(percent) {
          <Bar value={percent} max={100} text={second.score}/>
        } else {
          "{second.score}"
        }
        else => <Place row={first}/>
      }
    }
  </DataTable>
}
