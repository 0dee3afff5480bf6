// Reads the pairs that have been dealt, and proves that none is missed or repeated.
part of state

fn dealt_for(comparisons: store.Table<ComparisonKey, Comparison>, task_id: Str) -> List<Dealt> {
  spec wanted = comparisons.entries().filter(it => it.0.0 == task_id)
  claim identical(result, wanted)

  rows = comparisons.all().under(task_id).to_list()
  prove is_in_key_order(comparisons.entries())
  prove every row in rows { comparisons.entries().has(row) }
  proof same_rows(rows, wanted)
  rows
}

fn State.dealt_to(self, task_id: Str, judge_id: Str) -> List<Dealt> {
  claim identical(result, @dealt_to_judge(task_id, judge_id))
  claim result.size == @pairs_had(task_id, judge_id)
  claim result.any(it => it.1.verdict is none) == @has_open_pair(task_id, judge_id)

  rows = @comparisons.all().under((task_id, judge_id)).to_list()
  prove is_in_key_order(@comparisons.entries())
  prove every row in rows { @comparisons.entries().has(row) }
  proof same_rows(rows, @dealt_to_judge(task_id, judge_id))
  rows
}

spec fn is_in_key_order(rows: [Dealt]) -> Bool { rows.strictly_sorted((a, b) => a.0 < b.0) }

proof fn same_rows(rows: [Dealt], wanted: [Dealt]) {
  require is_in_key_order(rows), is_in_key_order(wanted)
  require every row in rows { wanted.has(row) }
  require every row in wanted { rows.has(row) }
  claim identical(rows, wanted)

  same_members_sorted(rows, wanted, (a, b) => a.0 < b.0)
}
