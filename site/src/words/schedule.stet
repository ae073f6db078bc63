// The rows of the table of shares, and the lists of those who aren't in it.
import fields
import ../rules/family { Id }
import ../rules/interview { is_in_play }
import ../rules/prospects { Prospect }
import ../rules/report { Report, Seat }
import ../rules/settlement { Share }
import ./held_words
import ./kinship
import ./reasons

pub data Row {
  id: Text,
  name: Text,
  relation: Text,
  fraction: Text,
  percent: F64,
  cents: Int,
  why: Text,
  is_held: Bool = false,
}

pub Row is fields.Fields

// A row for everyone who is paid today, and one for what's held.
pub fn rows(report: Report) -> List<Row> {
  claim result.sum(row => row.cents) == report.estate.value

  var found = heirs(report).map(seat => heir_row(report, seat))
  if report.has_held() { found.push(held_row(report)) }

  found
}

fn heirs(found: Report) -> List<Seat> {
  spec shares = found.settlement.shares
  claim every seat in result { seat < shares.size }
  claim result.sum(seat => shares[seat].cents) + found.settlement.held.cents == found.estate.value
  claim result.all_distinct(seat => seat) and every id, person in found.estate.family.people {
    result.has(id) == (is_in_play(found.estate, person.group) and shares[id].exact.value() > 0)
  }

  seats = found.seats()
  paid = seats.filter(seat => prospects.of(found, seat) == :heir)
  proof report.heirs_have_every_cent(found, seats, paid)
  paid
}

fn heir_row(report: Report, seat: Seat) -> Row {
  claim report.settlement.shares.get(seat)?.cents == some(result.cents)

  relation = if seat == report.state_seat() {
    ""
  } else {
    kinship.relation(report.estate.family, seat)
  }

  Row {
    ..figures(report, report.share(seat)),
    id: "{seat}",
    name: report.name(seat),
    relation,
    why: reasons.for_seat(report, seat).join(" "),
  }
}

fn held_row(report: Report) -> Row {
  Row {
    ..figures(report, report.settlement.held),
    id: "held",
    name: "Held back",
    why: held_words.why(report),
    is_held: true,
  }
}

fn figures(report: Report, share: Share) -> Row {
  part = report.fraction(share.exact)
  Row {
    id: "",
    name: "",
    relation: "",
    fraction: part.text(),
    percent: part.percent(),
    cents: share.cents,
    why: "",
  }
}

// The relatives in play who have no share today, but could inherit.
pub fn waiting(report: Report) -> List<Seat> {
  claim result.all_distinct(seat => seat) and every id in 0..report.estate.family.people.size {
    result.has(id) == (is_unpaid(report, id) and prospects.has_a_better_outcome(report, id))
  }

  relatives_with(report, :nothing_yet)
}

// The relatives in play who get nothing, however things turn out.
pub fn passed_over(report: Report) -> List<Seat> {
  claim result.all_distinct(seat => seat) and every id in 0..report.estate.family.people.size {
    result.has(id) == (is_unpaid(report, id) and not prospects.has_a_better_outcome(report, id))
  }

  relatives_with(report, :takes_nothing)
}

fn relatives_with(report: Report, prospect: Prospect) -> List<Seat> {
  spec people = report.estate.family.people
  claim result.all_distinct(seat => seat)
  claim every seat in result { seat < people.size }
  claim every id, person in people {
    result.has(id)
      == (is_in_play(report.estate, person.group) and prospects.of(report, id) == prospect)
  }

  report.seats()
    .filter(seat => seat != report.state_seat() and prospects.of(report, seat) == prospect)
}

// Whether this is a named relative in play who has no share today.
spec fn is_unpaid(report: Report, id: Id) -> Bool {
  report.estate.family.people.get(id) is some(person)
    and not person.is_stand_in
    and is_in_play(report.estate, person.group)
    and report.settlement.shares[id].exact.value() == 0
}
