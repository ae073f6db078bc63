part of releases

// Whether the release adds only these unknowns to what's supposed, comes true in some of these
// outcomes, and pays out rightly in each where it does.
spec fn is_right(
  release: Release,
  found: Report,
  all: [Outcome],
  unknown: [Id],
  supposed: [Supposition],
) -> Bool {
  (every supposition in supposed { release.supposed.has(supposition) })
    and (every supposition in release.supposed {
      supposed.has(supposition) or unknown.has(supposition.id)
    })
    and (any outcome in all { holds(release.supposed, outcome.is_alive) })
    and every outcome in all {
      if holds(release.supposed, outcome.is_alive) { pays_out(release, found, outcome) }
    }
}

proof fn splits_in_halves(all: [Outcome], unknown: [Id]) {
  spec half = all.size / 2

  require is_in_order(all, unknown)

  claim if unknown.size == 0 {
    all.size == 1
  } else {
    all.size == 2 * half
      and is_in_order(all[..half], unknown[1..])
      and is_in_order(all[half..], unknown[1..])
      and every at, outcome in all { outcome.is_alive.get(unknown[0]) == some(at < half) }
  }
}

// Two outcomes in the same place in two halves agree on all the later unknowns.
proof fn line_up(these: [Outcome], those: [Outcome], unknown: [Id], at: Int) {
  require is_in_order(these, unknown)
    and is_in_order(those, unknown)
    and 0 <= at < these.size == those.size
  decreases unknown.size
  claim every id in unknown { these[at].is_alive.get(id) == those[at].is_alive.get(id) }

  spec half = these.size / 2
  splits_in_halves(these, unknown)
  if unknown.size > 0 {
    if at < half {
      line_up(these[..half], those[..half], unknown[1..], at)
    } else {
      line_up(these[half..], those[half..], unknown[1..], at - half)
    }
  }
}

proof fn is_right_either_way(
  release: Release,
  found: Report,
  all: [Outcome],
  unknown: [Id],
  supposed: [Supposition],
) {
  spec half = all.size / 2

  require unknown.size > 0 and is_in_order(all, unknown) and all.size == 2 * half
  require every outcome in all {
    found.settlement.outcomes.has(outcome) and holds(supposed, outcome.is_alive)
  }

  require every at, outcome in all[..half] {
    outcome.division.amounts == all[half..][at].division.amounts
  }

  require is_right(release, found, all[..half], unknown[1..], supposed)

  claim is_right(release, found, all, unknown, supposed)

  splits_in_halves(all, unknown)
  prove every at in half..all.size {
    if holds(release.supposed, all[at].is_alive) { pays_out(release, found, all[at]) }
  } by {
    spec twin = all[..half][at - half]
    line_up(all[..half], all[half..], unknown[1..], at - half)
    prove holds(release.supposed, twin.is_alive)
    pays_out_alike(release, found, twin, all[at])
  }
}

proof fn pays_out_alike(release: Release, found: Report, one: Outcome, other: Outcome) {
  require found.settlement.outcomes.has(one) and found.settlement.outcomes.has(other)
  require one.division.amounts == other.division.amounts and pays_out(release, found, one)
  claim pays_out(release, found, other)

  spec per_cent = found.settlement.per_cent
  prove outcomes.is_paid_in_full(one, found.estate, per_cent)
  prove outcomes.is_paid_in_full(other, found.estate, per_cent)

  rounding.one_way_is_fair(
    one.cents, other.cents, one.division.amounts, per_cent, found.estate.unit,
  )
}

// A release only supposes things of people in play, so it holds for the outcome to go by.
proof fn settle_up_for(found: Report, all: [Release], is_alive: [Bool]) {
  spec (estate, per_cent) = (found.estate, found.settlement.per_cent)

  require found.unknown.size <= 10 and could_be(is_alive, estate.family.people)
  require every release in all {
    is_right(release, found, found.settlement.outcomes, found.unknown, [])
  }

  claim every release in all {
    if holds(release.supposed, is_alive) { settles_up(release, found, is_alive) }
  }

  unfold report.weighs_every_way(found.settlement, estate)
  prove any outcome in found.settlement.outcomes {
    report.stands_for(outcome, is_alive, estate, per_cent)
  }

  if found.settlement.outcomes.first_where(
    outcome => report.stands_for(outcome, is_alive, estate, per_cent)
  ) is some(outcome) {
    prove every id in found.unknown { outcome.is_alive.get(id) == is_alive.get(id) }
    prove every release in all {
      if holds(release.supposed, is_alive) {
        holds(release.supposed, outcome.is_alive) and pays_out(release, found, outcome)
      }
    }
  }
}

// A stand-in only has anything if their list is open and in play.
proof fn only_open_lists_inherit(found: Report, outcome: Outcome) {
  spec (people, amounts) = (found.estate.family.people, outcome.division.amounts)

  require found.settlement.outcomes.has(outcome)

  claim amounts.size == outcome.cents.size == found.settlement.shares.size
  claim every amount in amounts { amount.value() >= 0 }
  claim every id, person in people {
    if person.is_stand_in and amounts[id].value() != 0 { found.unknown.has(id) }
  }

  claim if pays_the_unnamed(outcome, found) { report.waits_on_a_list(found.estate) }

  unfold report.is_possible(outcome, found.estate, found.settlement.per_cent)
  prove every id, person in people {
    if person.is_stand_in and amounts[id].value() != 0 {
      person.fate == :unknown
        and interview.is_in_play(found.estate, person.group)
        and found.unknown.has(id)
    }
  } by {
    prove range_list(0, people.size)[id] == id
  }
}

// No seat has had more than it can be brought up to, and it all adds up unless the unnamed inherit.
proof fn is_payable(found: Report, outcome: Outcome) {
  spec (shares, amounts) = (found.settlement.shares, outcome.division.amounts)
  spec cents = range_list(0, shares.size).map(seat => payable(found, outcome, seat))

  require found.settlement.outcomes.has(outcome)

  claim every seat, share in shares { share.cents <= cents[seat] <= outcome.cents[seat] }
  claim if pays_the_unnamed(outcome, found) {
    cents.sum() < found.estate.value
  } else {
    cents.sum() == found.estate.value
  }

  spec per_cent = found.settlement.per_cent
  only_open_lists_inherit(found, outcome)
  prove outcomes.is_paid_in_full(outcome, found.estate, per_cent)
  if pays_the_unnamed(outcome, found) {
    prove every seat, share in shares {
      share.cents <= cents[seat] <= outcome.cents[seat]
        and cents[seat] * per_cent.value() <= amounts[seat].value()
    } by {
      consequences.is_rounded_down_for_a_list(found, seat)
      prove settlement.is_within_outcome(share, seat, outcome)
      rounds_between(share.cents, outcome.cents[seat], amounts[seat].value(), per_cent.value())
    }

    falls_short(cents, amounts, per_cent.value())
  } else {
    prove cents == outcome.cents
  }
}

proof fn rounds_between(low: Int, high: Int, exact: Int, per_cent: Int) {
  require per_cent > 0 and exact >= 0 and low * per_cent <= exact < (high + 1) * per_cent
  claim low <= exact / per_cent <= high and exact / per_cent * per_cent <= exact
}

proof fn falls_short(cents: [Int], amounts: [Grains], per_cent: Int) {
  require cents.size == amounts.size
    and every at, amount in amounts { cents[at] * per_cent <= amount.value() }
  claim cents.sum() * per_cent <= grains.total(amounts)
  claim if any at, amount in amounts { cents[at] * per_cent < amount.value() } {
    cents.sum() * per_cent < grains.total(amounts)
  }

  if cents.size > 0 { falls_short(cents[1..], amounts[1..], per_cent) }
}

proof fn pays_what_is_owed(
  found: Report,
  seats: [Seat],
  outcome: Outcome,
  owed: [Payment],
  release: Release,
) {
  spec shares = found.settlement.shares

  require has_each_seat_once(seats, found.estate) and found.settlement.outcomes.has(outcome)
  require owed.size == seats.size and every at, payment in owed {
    payment.seat == seats[at]
      and payable(found, outcome, payment.seat) == shares[payment.seat].cents + payment.cents
  }

  require release.payments == owed.filter(payment => payment.cents > 0)
  require release.payments.sum(payment => payment.cents) + release.still_held
    == found.settlement.held.cents

  claim pays_out(release, found, outcome)

  report.listed_seats_have_it_all(found, seats, outcome)
  is_payable(found, outcome)
  spec gaps = range_list(0, shares.size)
    .map(seat => payable(found, outcome, seat) - (shares.get(seat)?.cents else 0))
  report.sum_over_seats(seats, gaps)
  pays_each_gap(seats, owed, gaps)
}

proof fn pays_each_gap(seats: [Seat], owed: [Payment], gaps: [Int]) {
  spec paid = owed.filter(payment => payment.cents > 0)

  require seats.all_distinct(seat => seat) and owed.size == seats.size
  require every at, payment in owed {
    payment.seat == seats[at] < gaps.size and payment.cents == gaps[payment.seat] >= 0
  }

  claim paid.sum(payment => payment.cents) == seats.sum(seat => gaps.get(seat) else 0)
  claim every seat, gap in gaps {
    paid.sum(payment => if payment.seat == seat { payment.cents } else { 0 })
      == if seats.has(seat) { gap } else { 0 }
  }

  if seats.size > 0 { pays_each_gap(seats[1..], owed[1..], gaps) }
}
