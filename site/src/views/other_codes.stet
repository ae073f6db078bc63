// What each heir would get if another code applied.
import extra/data_table
import ../rules/codes { Code }
import ../rules/comparison
import ../rules/money { Unit }
import ../rules/report { Report }
import ../session
import ./one_page

// With more outcomes than this, working out three more codes would slow every change.
const most_unasked = 64

pub view OtherCodes(report: Report) {
  var is_wanted = false

  <section class="other-codes screen-only">
    <h2>"If other rules applied"</h2>
    if @is_wanted or report.is_past_ten() or report.settlement.outcomes.size <= most_unasked {
      <Comparison report={report}/>
    } else {
      <button on.click={@is_wanted = true}>"Compare the rules"</button>
    }
  </section>
}

view Comparison(report: Report) {
  var query = one_page.query()

  live compared = comparison.compare(report)
  live columns = [data_table.column("name", "Heir", sortable: false)].list()
    + Code.all.map(code => data_table.column(code.name, code.title, numeric: true, has_data: false))
  live table =
    data_table.table(@compared.rows, row => row.id, @columns, @query, on.query: @query = value)

  <data_table.Table table={@table} label="Amounts under each set of rules">
    view cell(row, field) {
      if Code.from_name(field) is some(code) {
        <Amount
          cents={row.cents[Int(code)]}
          unit={report.estate.unit}
          amount_could_rise={row.amount_could_rise.has(code)}
          is_current={code == report.estate.code}
        />
      } else {
        <strong>{row.name}</strong>
      }
    }
  </data_table.Table>
  for code in @compared.needs_answers {
    <p class="needs">
      "{code.title} would ask more. "
      <button class="link" on.click={session.set_code(code)}>"Continue under {code.title}"</button>
    </p>
  }
}

view Amount(cents: Int?, unit: Unit, amount_could_rise: Bool, is_current: Bool) {
  <span class="compared" class.current={is_current} class.blank={(cents else 0) == 0}>
    match cents {
      none => "not known"
      some(0) if amount_could_rise => "nothing yet"
      some(0) => "nothing"
      some(amount) => "{unit.amount_text(amount)}"
    }
  </span>
}
