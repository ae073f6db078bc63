part of outcomes

// Whether `rows` is `earlier` with one more person. If their fate is unknown, each row comes twice.
spec fn adds_a_column(rows: [List<Bool>], earlier: [List<Bool>], fate: Fate) -> Bool {
  if fate == :unknown {
    rows.size == 2 * earlier.size
      and every at, row in rows { row == earlier[at / 2] + [at % 2 == 0] }
  } else {
    rows.size == earlier.size and every at, row in rows { row == earlier[at] + [fate == :living] }
  }
}

proof fn keeps_the_order(rows: [List<Bool>], earlier: [List<Bool>], people: [Person]) {
  require people.size > 0 and adds_a_column(rows, earlier, people[people.size - 1].fate)
  require every row in earlier { row.size == people.size - 1 }
  require is_truth_table(earlier, unknown_ids(people[..people.size - 1]))
  claim is_truth_table(rows, unknown_ids(people))

  spec last = people.size - 1
  spec others = people[..last]
  filter_same(
    range_list(0, last),
    id => others.get(id)?.fate == :unknown,
    id => people.get(id)?.fate == :unknown,
  )
  extends_the_table(rows, earlier, unknown_ids(others), last, people[last].fate)
}

proof fn extends_the_table(
  rows: [List<Bool>],
  earlier: [List<Bool>],
  unknown: [Int],
  id: Int,
  fate: Fate,
) {
  spec extended = if fate == :unknown { unknown + [id] } else { unknown }

  require is_truth_table(earlier, unknown) and adds_a_column(rows, earlier, fate)
  require every row in earlier { row.size == id }
  decreases unknown.size

  claim is_truth_table(rows, extended)

  if unknown.size > 0 {
    spec half = earlier.size / 2
    extends_the_table(rows[..rows.size / 2], earlier[..half], unknown[1..], id, fate)
    extends_the_table(rows[rows.size / 2..], earlier[half..], unknown[1..], id, fate)
  }
}
