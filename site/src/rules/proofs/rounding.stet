part of rounding

// The same exact shares always come to the same cents.
pub proof fn one_way_is_fair(
  these: [Int],
  those: [Int],
  shares: [Grains],
  per_cent: Grains,
  unit: Unit,
) {
  require is_fair(these, shares, per_cent, unit)
    and is_fair(those, shares, per_cent, unit)
    and these.sum() == those.sum()
  require every at, share in shares {
    is_rounding_of(these[at], share, per_cent, unit)
      and is_rounding_of(those[at], share, per_cent, unit)
  }

  claim these == those

  // If each gave a cent to someone whom the other didn't, each of those two would come first.
  prove every up in 0..these.size {
    every down in 0..these.size { these[up] <= those[up] or these[down] >= those[down] }
  }

  // So one is nowhere above the other, and they have the same total.
  if every at, cents in these { cents <= those[at] } {
    is_no_less(these, those)
  } else {
    is_no_less(those, these)
  }
}

pub proof fn is_no_less(low: [Int], high: [Int]) {
  require low.size == high.size and every at, cents in low { cents <= high[at] }
  claim low.sum() < high.sum() or low == high

  if low.size > 0 { is_no_less(low[1..], high[1..]) }
}

// Nor do the grains that they're counted in make any difference.
pub proof fn is_fair_in_any_grains(
  cents: [Int],
  shares: [Grains],
  per_cent: Grains,
  others: [Grains],
  other_per_cent: Grains,
  unit: Unit,
) {
  spec (cent, other_cent) = (per_cent.value(), other_per_cent.value())

  require cent > 0
    and other_cent > 0
    and others.size == shares.size
    and is_fair(cents, shares, per_cent, unit)
  require every at, share in shares {
    is_rounding_of(cents[at], share, per_cent, unit)
      and share.value() * other_cent == others[at].value() * cent
  }

  claim is_fair(cents, others, other_per_cent, unit)
  claim every at, share in others { is_rounding_of(cents[at], share, other_per_cent, unit) }

  prove every at, share in others { is_rounding_of(cents[at], share, other_per_cent, unit) } by {
    compares_alike(
      shares[at].value(),
      share.value(),
      whole_below(cents[at], unit),
      cent,
      other_cent,
    )
    compares_alike(
      shares[at].value(),
      share.value(),
      whole_above(cents[at], unit),
      cent,
      other_cent,
    )
  }

  prove every up in 0..cents.size {
    every down in 0..cents.size {
      is_fair_between(cents, others, other_per_cent, unit, up, down)
    }
  } by {
    compares_alike(
      shares[up].value() - shares[down].value(),
      others[up].value() - others[down].value(),
      whole_below(cents[up], unit) - whole_above(cents[down], unit) + unit.cents,
      cent,
      other_cent,
    )
  }
}

// Whether two counts of the same money are on the same side of a whole number of cents.
proof fn compares_alike(one: Int, other: Int, cents: Int, cent: Int, other_cent: Int) {
  require cent > 0 and other_cent > 0 and one * other_cent == other * cent
  claim (one < cents * cent) == (other < cents * other_cent)
  claim (one > cents * cent) == (other > cents * other_cent)
}

// Someone who has part of a unit more is still between their share rounded down and rounded up, and
// comes after all who were rounded up and before all the others.
proof fn next_in_line_has_the_cents(
  shares: [Grains],
  per_cent: Grains,
  unit: Unit,
  before: [Int],
  lost: [Grains],
  next: Int,
  cents: [Int],
) {
  require per_cent.value() > 0 and accounts_for(shares, per_cent, unit, before, lost)
  require is_in_turn(lost, per_cent, unit) and 0 <= next < lost.size and lost[next].value() > 0
  require every at, amount in lost {
    amount.value() < lost[next].value() or (amount.value() == lost[next].value() and next <= at)
  }

  require cents.size == before.size and before[next] < cents[next] < before[next] + unit.cents
  require every at, amount in cents { at == next or amount == before[at] }
  claim every at, share in shares { is_rounding_of(cents[at], share, per_cent, unit) }
  claim is_fair(cents, shares, per_cent, unit)

  prove every at, amount in cents {
    whole_above(amount, unit) == before[at] + unit.cents
      and whole_below(amount, unit) == if at == next { before[at] } else { before[at] - unit.cents }
  }
}

// A smaller amount has no larger whole numbers on either side of it.
pub proof fn keeps_the_order(low: Int, high: Int, per_cent: Int, unit: Unit) {
  require low <= high and per_cent > 0
  claim whole_below(low, unit) * per_cent <= whole_below(high, unit) * per_cent
  claim whole_above(low, unit) * per_cent <= whole_above(high, unit) * per_cent
}

// Two who each had part of a unit would each come before the other.
pub proof fn only_one_is_between(
  cents: [Int],
  shares: [Grains],
  per_cent: Grains,
  unit: Unit,
  one: Size,
  other: Size,
) {
  require is_fair(cents, shares, per_cent, unit) and one < cents.size and other < cents.size
  require every at, share in shares { is_rounding_of(cents[at], share, per_cent, unit) }
  claim one == other or odd_part(cents[one], unit) == 0 or odd_part(cents[other], unit) == 0

  prove is_fair_between(cents, shares, per_cent, unit, one, other)
  prove is_fair_between(cents, shares, per_cent, unit, other, one)
}
