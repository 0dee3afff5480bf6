// Reads the pairs that have been dealt, and proves that none is missed or repeated.
part of state

fn dealt_for(comparisons: store.Table<ComparisonKey, Comparison>, task_id: Str) -> List<Dealt> {
  spec wanted = comparisons.entries().filter(it => it.0.0 == task_id)
  claim identical(result, wanted)

  rows = comparisons.all().under(task_id).to_list()
  prove is_in_key_order(comparisons.entries())
  prove every row in rows { comparisons.entries().has(row) }
  proof same_rows(rows, wanted)
  rows
}

fn State.dealt_to(self, task_id: Str, judge_id: Str) -> List<Dealt> {
  claim identical(result, @dealt_to_judge(task_id, judge_id))
  claim result.size == @pairs_had(task_id, judge_id)
  claim result.any(it => it.1.verdict is none) == @has_open_pair(task_id, judge_id)

  rows = @comparisons.all().under((task_id, judge_id)).to_list()
  prove is_in_key_order(@comparisons.entries())
  prove every row in rows { @comparisons.entries().has(row) }
  proof same_rows(rows, @dealt_to_judge(task_id, judge_id))
  rows
}

fn pair_of(key: ComparisonKey) -> Pair { (key.2, key.3) }

fn pairs_dealt_to(
  comparisons: store.Table<ComparisonKey, Comparison>,
  task_id: Str,
  judge_id: Str,
) -> List<Pair> {
  claim every a: Text, b: Text {
    result.has((a, b)) == (comparisons.row((task_id, judge_id, a, b)) is not none)
  }

  claim result.all_distinct(it => it)
  claim result.size == comparisons.count_in(:under((task_id, judge_id)))

  keys = comparisons.all().under((task_id, judge_id)).keys()
  prove every key in keys {
    key.0 == task_id and key.1 == judge_id and comparisons.row(key) is not none
  }

  keys.map(key => pair_of(key))
}

fn State.pairs_dealt_in(self, task_id: Str) -> List<Pair> {
  claim every id: Text { pairing.showings(result, id) == @showings(task_id, id) }

  keys = @comparisons.all().under(task_id).keys()
  spec wanted = @dealt_in(task_id).map(it => it.0)
  prove is_in_key_order(@comparisons.entries())
  prove is_in_key_order(@dealt_in(task_id))
  prove every key in keys {
    any it in @comparisons.entries() { it.0 == key }
  }

  prove every key in keys {
    any it in @dealt_in(task_id) { it.0 == key }
  }

  prove every key in keys { wanted.has(key) }
  prove every key in wanted { keys.has(key) }
  proof same_members_sorted(keys, wanted, (a, b) => a < b)
  keys.map(key => pair_of(key))
}

spec fn is_in_key_order(rows: [Dealt]) -> Bool { rows.strictly_sorted((a, b) => a.0 < b.0) }

proof fn same_rows(rows: [Dealt], wanted: [Dealt]) {
  require is_in_key_order(rows), is_in_key_order(wanted)
  require every row in rows { wanted.has(row) }
  require every row in wanted { rows.has(row) }
  claim identical(rows, wanted)

  same_members_sorted(rows, wanted, (a, b) => a.0 < b.0)
}
