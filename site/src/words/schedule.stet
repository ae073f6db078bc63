// The rows of the table of shares.
import fields
import ../rules/report { Report, Seat }
import ../rules/settlement { Share }
import ./kinship
import ./reasons

pub data Row {
  id: Text,
  name: Text,
  relation: Text,
  fraction: Text,
  percent: F64,
  cents: Int,
  why: Text,
  is_held: Bool = false,
}

pub Row is fields.Fields

// A row for everyone who is paid today, and one for what's held.
pub fn rows(report: Report) -> List<Row> {
  var found = heirs(report).map(seat => heir_row(report, seat))
  if report.has_held() { found.push(held_row(report)) }

  found
}

fn heirs(report: Report) -> List<Seat> { report.seats().filter(seat => report.is_heir(seat)) }

fn heir_row(report: Report, seat: Seat) -> Row {
  relation = if seat == report.state_seat() {
    ""
  } else {
    kinship.relation(report.estate.family, seat)
  }

  Row {
    ..figures(report, report.share(seat)),
    id: "{seat}",
    name: report.name(seat),
    relation,
    why: reasons.for_seat(report, seat).join(" "),
  }
}

fn held_row(report: Report) -> Row {
  why = "Who gets this depends on a survival that isn't known."
  Row {
    ..figures(report, report.settlement.held),
    id: "held",
    name: "Held back",
    why,
    is_held: true,
  }
}

fn figures(report: Report, share: Share) -> Row {
  part = report.fraction(share.exact)
  Row {
    id: "",
    name: "",
    relation: "",
    fraction: part.text(),
    percent: part.percent(),
    cents: share.cents,
    why: "",
  }
}

// The relatives in play who get nothing, however things turn out.
pub fn passed_over(report: Report) -> List<Seat> {
  report.seats().filter(
    seat => seat != report.state_seat() and not report.is_heir(seat) and not report.could_gain(seat)
  )
}
