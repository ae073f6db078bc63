import ./families { Relative, Wealth, grow, interviewed, positions }
import ./helpers { report_on }
import ./model
import ./money { Unit }

test "each code's column has the model's amounts, or else no figures at all" (
  relatives: List<Relative>,
  code: Code,
  wealth: Wealth,
  unit: Unit,
) {
  truth = grow(relatives)
  estate = interviewed(truth, code, wealth, unit: unit)
  seats = positions(estate, truth)
  found = compare(report_on(estate))
  for at, other in Code.all {
    if found.needs_answers.has(other) {
      expect found.rows.all(row => row.cents[at] is none)
      continue
    }

    expected = model.least_shares(truth, other, wealth.cents, seats, unit: unit)
    expect found.rows.sum(row => row.cents[at] else panic("this code has figures")) == wealth.cents
    for row in found.rows {
      seat = row.id.to_int() else continue
      expect row.cents[at] == Int(expected[seats[seat]].cents)
    }
  }
}
