part of settlement

proof fn least_shares_are_safe(estate: Estate, per_cent: Grains, all: [Outcome], shares: [Share]) {
  spec people = estate.family.people

  require covers(all, people) and every outcome in all { is_sound(outcome, estate, per_cent) }
  require shares.size == people.size + 1 and every at, share in shares {
    is_least(share, at, all)
      and has_safe_cents(share, at, all, per_cent, estate.unit, estate.family.has_open_list())
  }

  spec cents = shares.sum(share => share.cents)
  spec exact = shares.sum(share => share.exact.value())
  claim cents <= estate.value and exact <= estate.value * per_cent.value()
  claim if all.size == 1 and not estate.family.has_open_list() {
    cents == estate.value and exact == estate.value * per_cent.value()
  }

  claim every share in shares {
    share.cents >= 0 and is_rounding_of(share.cents, share.exact, per_cent, estate.unit)
  }

  claim every id, person in people { person.fate == :living or is_nothing(shares[id]) }

  prove every at, share in shares {
    share.cents >= 0 and is_rounding_of(share.cents, share.exact, per_cent, estate.unit)
  } by {
    least_is_rounded(estate, per_cent, all, share, at)
  }

  // One outcome is that only those who are known to be living are.
  is_alive = estate.family.known_alive()
  prove outcomes.could_be(is_alive, people)
  if all.first_where(outcome => outcome.is_alive == is_alive) is some(outcome) {
    sums_are_within(shares, outcome.cents, outcome.division.amounts)
  }
}

// The least amount and the least exact share may come from different outcomes.
proof fn least_is_rounded(
  estate: Estate,
  per_cent: Grains,
  all: [Outcome],
  share: Share,
  at: Size,
) {
  require per_cent.value() > 0
    and every outcome in all { outcomes.is_paid_in_full(outcome, estate, per_cent) }
  require is_least(share, at, all)
    and has_safe_cents(share, at, all, per_cent, estate.unit, estate.family.has_open_list())
  claim share.cents >= 0 and is_rounding_of(share.cents, share.exact, per_cent, estate.unit)

  if all.first_where(outcome => outcome.division.amounts.get(at) == share.exact) is some(outcome) {
    rounding.keeps_the_order(share.cents, outcome.cents[at], per_cent.value(), estate.unit)
  }
}

pub proof fn sums_are_within(shares: [Share], cents: [Int], amounts: [Grains]) {
  require shares.size == cents.size == amounts.size
  require every at, share in shares {
    share.cents <= cents[at] and share.exact.value() <= amounts[at].value()
  }

  claim shares.sum(share => share.cents) <= cents.sum()
  claim shares.sum(share => share.exact.value()) <= grains.total(amounts)
  claim if every at, share in shares { share.cents == cents[at] and share.exact == amounts[at] } {
    shares.sum(share => share.cents) == cents.sum()
      and shares.sum(share => share.exact.value()) == grains.total(amounts)
  }

  if shares.size > 0 { sums_are_within(shares[1..], cents[1..], amounts[1..]) }
}
