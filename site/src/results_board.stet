// The teacher's view of a task, which follows the class as it works.
import widgets/tabs
import ../../src/results { ListedVerdict, Standing, StudentProgress }
import ../../src/roster
import ../../src/writing_tasks { TaskDetails }
import ./judge_table { JudgeTable }
import ./piece_sheet { PieceSheet }
import ./redraft_table { RedraftTable }
import ./result_rows { redrafts_of }
import ./results_tables { OrderTable, StudentTable, VerdictTable }
import ./stages { full_title }

type Tab = pieces | verdicts | judges | students

table label_of(tab: Tab, is_writing: Bool) -> Str {
  :pieces   | true  => "Pieces"
  :pieces   | false => "The order"
  :verdicts | _     => "Reasons"
  :judges   | _     => "Judges"
  :students | _     => "Students"
}

pub view ResultsBoard(details: TaskDetails) {
  live standings = Server.results.order(details.id)
  live first_order = Server.results.first_order(details.id)
  live verdicts = Server.results.verdicts(details.id)
  live students = Server.results.students(details.id)
  live emails = Server.roster.emails(details.class_id)
  live is_writing = details.stage is :writing
  live is_round = details.first_task_id is not none
  var selected = Tab.pieces
  var open_piece: Text? = none

  if @standings is some(standings)
      and @first_order is some(first_order)
      and @verdicts is some(verdicts)
      and @students is some(students)
      and @emails is some(emails) {
    <Totals is_writing={@is_writing} standings={standings} verdicts={verdicts} students={students}/>
    <tabs.Tabs
      id="results"
      aria-label="Results"
      items={Tab.all}
      selected={@selected}
      on.select={@selected = value}
    >
      view label(tab) { {label_of(tab, @is_writing)} }
    </tabs.Tabs>
    <tabs.Panel id="results" class="stack">
      match @selected {
        :pieces if @is_round => <RedraftTable
          title={full_title(details)}
          redrafts={redrafts_of(standings, first_order)}
          emails={emails}
          is_writing={@is_writing}
          on.open={@open_piece = value}
        />
        :pieces => <OrderTable
          title={details.brief.title}
          standings={standings}
          emails={emails}
          is_writing={@is_writing}
          on.open={@open_piece = value}
        />
        :verdicts => <VerdictTable
          task_id={details.id}
          verdicts={verdicts}
          emails={emails}
          is_round={@is_round}
        />
        :judges => <JudgeTable task_id={details.id} verdicts={verdicts} emails={emails}/>
        :students => <StudentTable students={students} emails={emails} is_writing={@is_writing}/>
      }
    </tabs.Panel>
    if standings.first_where(it => @open_piece == it.id) is some(standing) {
      <PieceSheet
        task_id={details.id}
        standing={standing}
        first_draft={first_order.first_where(it => it.writer_id == standing.writer_id)}
        verdicts={verdicts.filter(it => not it.is_struck)}
        emails={emails}
        on.close={@open_piece = none}
      />
    }
  }
}

view Totals(
  is_writing: Bool,
  standings: [Standing],
  verdicts: [ListedVerdict],
  students: [StudentProgress],
) {
  live counts = standings.map(it => it.comparisons)
  live fewest = @counts.min() else 0
  live most = @counts.max() else 0
  live struck = verdicts.count(it => it.is_struck)

  <dl class="stats">
    <div>
      <dt>"Handed in"</dt>
      <dd>"{students.count(it => it.has_handed_in)} of {students.count(it => it.may_hand_in)}"</dd>
    </div>
    if not is_writing {
      <div>
        <dt>"Finished judging"</dt>
        <dd>"{students.count(it => it.judged == it.goal)} of {students.size}"</dd>
      </div>
      <div>
        <dt>"Verdicts"</dt>
        <dd>"{verdicts.size}"</dd>
        if @struck > 0 { <dd class="danger">"{@struck} of them struck out"</dd> }
      </div>
      <div>
        <dt>"Comparisons per piece"</dt>
        <dd>
          if @fewest == @most { "{@most}" } else { "{@fewest} to {@most}" }
        </dd>
      </div>
    }
  </dl>
}
