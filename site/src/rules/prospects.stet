// Where each seat stands today, and what it may yet come to.
import ./family { Id }
import ./pools
import ./report { Report, Seat }
import ./rounding

// `open_list` is a stand-in's. One whose list has been closed has it too, but is never shown.
pub type Prospect = heir | nothing_yet | takes_nothing | open_list

// A card, its reason and the statement all go by this, which is why they agree.
pub fn of(report: Report, seat: Seat) -> Prospect {
  if report.is_stand_in(seat) {
    :open_list
  } else if report.is_heir(seat) {
    :heir
  } else if share_could_rise(report, seat) {
    :nothing_yet
  } else {
    :takes_nothing
  }
}

// Whether some outcome gives this seat a larger exact share than it has today.
pub fn share_could_rise(report: Report, seat: Seat) -> Bool {
  claim result == has_a_better_outcome(report, seat)

  least = report.share(seat).exact
  prove every outcome in report.settlement.outcomes {
    outcome.division.amounts.get(seat) is some(amount)
      and (amount != least) == (amount.value() > least.value())
  } by {
    outcome.division.amounts[seat].equals_by_value(least)
  }

  report.settlement.outcomes.any(outcome => outcome.division.amounts[seat] != least)
}

pub spec fn has_a_better_outcome(report: Report, seat: Seat) -> Bool {
  report.settlement.shares.get(seat) is some(share) and any outcome in report.settlement.outcomes {
    outcome.division.amounts.get(seat) is some(amount) and amount.value() > share.exact.value()
  }
}

// Whether this seat may yet be paid more than it is today, if only an odd cent.
pub fn amount_could_rise(report: Report, seat: Seat) -> Bool {
  if most_to_come(report, seat) is some(cents) { return cents > 0 }

  share = report.share(seat)
  share_could_rise(report, seat) or report.settlement.per_cent.mul_int(share.cents) != share.exact
}

// The most cents that could still come to this seat from what's held. It takes every outcome to
// know that.
pub fn most_to_come(report: Report, seat: Seat) -> Int? {
  if report.is_past_ten() or has_no_best(report, seat) { return none }

  (per_cent, unit) = (report.settlement.per_cent, report.estate.unit)
  has_lists = report.has_open_list()
  amounts = report.settlement.outcomes.map(outcome => {
    if not (has_lists and report.unnamed_inherit(outcome)) { return outcome.cents[seat] }

    // Where the unnamed inherit, it's not known yet who is rounded up.
    exact = outcome.division.amounts[seat]
    down = rounding.round_one_down(exact, per_cent, unit)
    if per_cent.mul_int(down) == exact { down } else { down + unit.cents }
  })

  // Rounding up to the dollar can take more than there is, if the estate has odd cents.
  min((amounts.max() else 0) - report.share(seat).cents, report.settlement.held.cents)
}

// Whether no outcome is sure to be this seat's best. A few others can add more to a pool than they
// take from it, and an outcome only has what's left to the seat if there's no end to them.
pub fn has_no_best(report: Report, seat: Seat) -> Bool {
  pools.is_pooled(report.estate, seat) and not lists_over(report, seat).is_empty()
}

// The open lists whose members could split this seat's part without end.
pub fn lists_over(report: Report, seat: Seat) -> List<Id> {
  if seat == report.state_seat() { return [] }

  family = report.estate.family
  line = family.line_to(seat).map(id => family.people[id].group)
  report.open_lists().filter(list => {
    if not pools.is_pooled(report.estate, seat) { return line.has(family.people[list].group) }

    // A pool has a whole generation in it, and feeds every later one.
    other = family.line_to(list)
    family.people[other[0]].group == line[0] and other.size <= line.size
  })
}
