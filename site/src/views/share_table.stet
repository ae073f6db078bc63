// Each heir's share, with the reasons, and then those who have none.
import extra/data_table
import ../rules/estate { Estate }
import ../rules/money { Unit }
import ../rules/report { Report, Seat }
import ../session
import ../words/reasons
import ../words/schedule { Row }
import ./one_page

pub view ShareTable(report: Report) {
  var query = one_page.query()

  live unit = report.estate.unit
  live rows = schedule.rows(report)
  live columns = [
    data_table.column("name", "Heir"),
    data_table.column("percent", "Share of estate"),
    data_table.column("cents", "Amount"),
    data_table.column("why", "Why", sortable: false, cell_class: "wrap"),
  ]
  live table = data_table.table(@rows, row => row.id, @columns, @query, on.query: @query = value)

  <section class="shares">
    <h2>"The shares"</h2>
    <WholeDollars estate={report.estate}/>
    <data_table.Table table={@table} label="The shares">
      // A heading that sorts is a button, so paper gets a plain one in its place.
      view header(index, column) {
        if column.sortable {
          <th class="print-only" class.figures={column.field != "name"}>{column.label}</th>
        }
        <data_table.Header table={@table} index={index} column={column}/>
      }
      view cell(row, field) { <Cell row={row} field={field} unit={@unit}/> }
    </data_table.Table>
    <p class="total">
      "These add up to " <strong>{@unit.amount_text(@rows.sum(row => row.cents))}</strong> "."
    </p>
  </section>
}

view WholeDollars(estate: Estate) {
  live odd_cents = estate.unit.odd_cents(estate.value)

  <label class="unit screen-only">
    <input
      type="checkbox"
      checked={estate.unit == :dollar}
      on.change={session.set_unit(if checked { :dollar } else { :cent })}
    />
    "Pay in whole dollars"
  </label>
  if @odd_cents > 0 {
    <p class="unit-note">
      "The heirs are paid in whole dollars, apart from the estate's odd {money.text(@odd_cents)}."
    </p>
  } else if estate.unit == :dollar {
    <p class="unit-note print-only">"The heirs are paid in whole dollars."</p>
  }
}

view Cell(row: Row, field: Str, unit: Unit) {
  match field {
    "name" => <div class="who">
      <strong class.held={row.is_held}>{row.name}</strong><small>{row.relation}</small>
    </div>
    "percent" => <div>
      <span class="fraction" class.long={row.fraction.size > 9} class.held={row.is_held}>
        {row.fraction}
      </span>
      <small>"{row.percent.to_fixed(1)}%"</small>
    </div>
    "cents" => <strong class="amount">{unit.amount_text(row.cents)}</strong>
    else => <p class="why">{row.why}</p>
  }
}

pub view Unpaid(report: Report) {
  live waiting = schedule.waiting(report)
  live passed_over = schedule.passed_over(report)

  <ReasonList class="nothing-yet" heading="Who has nothing yet" report={report} seats={@waiting}/>
  <ReasonList class="passed-over" heading="Who takes nothing" report={report} seats={@passed_over}/>
}

view ReasonList(heading: Str, report: Report, seats: [Seat], ...section) {
  if not seats.is_empty() {
    <section ...>
      <h2>{heading}</h2>
      <dl>
        for seat in seats {
          <dt>{report.name(seat)}</dt>
          <dd>{reasons.for_seat(report, seat).join(" ")}</dd>
        }
      </dl>
    </section>
  }
}
