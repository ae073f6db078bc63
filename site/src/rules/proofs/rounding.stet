part of rounding

// The same exact shares always come to the same cents.
pub proof fn one_way_is_fair(
  these: [Int],
  those: [Int],
  shares: [Grains],
  per_cent: Grains,
  unit: Unit,
) {
  require is_fair(these, shares, per_cent, unit)
    and is_fair(those, shares, per_cent, unit)
    and these.sum() == those.sum()
  require every at, share in shares {
    is_rounding_of(these[at], share, per_cent, unit)
      and is_rounding_of(those[at], share, per_cent, unit)
  }

  claim these == those

  // If each gave a cent to someone whom the other didn't, each of those two would come first.
  prove every up in 0..these.size {
    every down in 0..these.size { these[up] <= those[up] or these[down] >= those[down] }
  }

  // So one is nowhere above the other, and they have the same total.
  if every at, cents in these { cents <= those[at] } {
    is_no_less(these, those)
  } else {
    is_no_less(those, these)
  }
}

pub proof fn is_no_less(low: [Int], high: [Int]) {
  require low.size == high.size and every at, cents in low { cents <= high[at] }
  claim low.sum() < high.sum() or low == high

  if low.size > 0 { is_no_less(low[1..], high[1..]) }
}

// Nor do the grains that they're counted in make any difference.
pub proof fn is_fair_in_any_grains(
  cents: [Int],
  shares: [Grains],
  per_cent: Grains,
  others: [Grains],
  other_per_cent: Grains,
  unit: Unit,
) {
  spec (cent, other_cent) = (per_cent.value(), other_per_cent.value())

  require cent > 0
    and other_cent > 0
    and others.size == shares.size
    and is_fair(cents, shares, per_cent, unit)
  require every at, share in shares {
    is_rounding_of(cents[at], share, per_cent, unit)
      and share.value() * other_cent == others[at].value() * cent
  }

  claim is_fair(cents, others, other_per_cent, unit)
  claim every at, share in others { is_rounding_of(cents[at], share, other_per_cent, unit) }

  prove every at, share in others { is_rounding_of(cents[at], share, other_per_cent, unit) } by {
    compares_alike(
      shares[at].value(),
      share.value(),
      whole_below(cents[at], unit),
      cent,
      other_cent,
    )
    compares_alike(
      shares[at].value(),
      share.value(),
      whole_above(cents[at], unit),
      cent,
      other_cent,
    )
  }

  prove every up in 0..cents.size {
    every down in 0..cents.size {
      is_fair_between(cents, others, other_per_cent, unit, up, down)
    }
  } by {
    compares_alike(
      shares[up].value() - shares[down].value(),
      others[up].value() - others[down].value(),
      whole_below(cents[up], unit) - whole_above(cents[down], unit) + unit.cents,
      cent,
      other_cent,
    )
  }
}

// Whether two counts of the same money are on the same side of a whole number of cents.
proof fn compares_alike(one: Int, other: Int, cents: Int, cent: Int, other_cent: Int) {
  require cent > 0 and other_cent > 0 and one * other_cent == other * cent
  claim (one < cents * cent) == (other < cents * other_cent)
  claim (one > cents * cent) == (other > cents * other_cent)
}
