// Turns exact shares into whole cents or whole dollars, without making or losing a cent.
import ./grains { Grains, is_less, total }
import ./money { Unit }

part proofs/rounding

// What an amount has beyond its whole units.
pub spec fn odd_part(cents: Int, unit: Unit) -> Int {
  if unit == :cent { 0 } else { cents.floor_mod(100) }
}

// The nearest whole numbers of units on either side of an amount, not counting the amount itself.
pub spec fn whole_below(cents: Int, unit: Unit) -> Int { cents - 1 - odd_part(cents - 1, unit) }

pub spec fn whole_above(cents: Int, unit: Unit) -> Int {
  cents - odd_part(cents, unit) + unit.cents
}

// Whether `cents` is the exact amount rounded down, rounded up, or between the two. So an amount of
// whole units is kept.
pub spec fn is_rounding_of(cents: Int, exact: Grains, per_cent: Grains, unit: Unit) -> Bool {
  cent = per_cent.value()
  whole_below(cents, unit) * cent < exact.value() < whole_above(cents, unit) * cent
}

pub spec fn is_rounded_down(cents: Int, exact: Grains, per_cent: Grains, unit: Unit) -> Bool {
  odd_part(cents, unit) == 0
    and cents * per_cent.value() <= exact.value() < (cents + unit.cents) * per_cent.value()
}

// Whether an amount is whole, or else has just the odd cents of the estate's `value`.
pub spec fn is_whole_but_for(cents: Int, value: Int, unit: Unit) -> Bool {
  odd_part(cents, unit) == 0 or odd_part(cents, unit) == odd_part(value, unit)
}

// Whether anyone who has more than their share rounded down would have lost more by that than
// anyone else who isn't rounded all the way up, or would have lost as much and comes earlier.
pub spec fn is_fair(cents: [Int], shares: [Grains], per_cent: Grains, unit: Unit) -> Bool {
  cents.size == shares.size and every up in 0..shares.size {
    every down in 0..shares.size { is_fair_between(cents, shares, per_cent, unit, up, down) }
  }
}

spec fn is_fair_between(
  cents: [Int],
  shares: [Grains],
  per_cent: Grains,
  unit: Unit,
  up: Int,
  down: Int,
) -> Bool {
  require 0 <= up < shares.size and 0 <= down < shares.size and cents.size == shares.size

  cent = per_cent.value()
  spared = shares[up].value() - whole_below(cents[up], unit) * cent
  lost = shares[down].value() - (whole_above(cents[down], unit) - unit.cents) * cent
  if spared < unit.cents * cent and lost >= 0 { spared > lost or (spared == lost and up <= down) }
}

// Rounds each share down, and gives the odd units to those who lost the most by that. Of two who
// lost the same, the earlier comes first. Cents that don't make a unit go to the next in line.
pub fn round_fairly(shares: [Grains], per_cent: Grains, unit: Unit, whole: Int) -> List<Int> {
  proved require per_cent.value() > 0 and total(shares) == whole * per_cent.value()
  claim result.size == shares.size and result.sum() == whole
  claim every i, share in shares { is_rounding_of(result[i], share, per_cent, unit) }
  claim every cents in result { is_whole_but_for(cents, whole, unit) }
  claim is_fair(result, shares, per_cent, unit)

  var (cents, lost) = round_each_down(shares, per_cent, unit)
  while whole - cents.sum() >= unit.cents {
    invariant cents.sum() <= whole and accounts_for(shares, per_cent, unit, cents, lost)
    invariant is_in_turn(lost, per_cent, unit)

    // A unit is still owed, so someone has lost something, and hasn't been rounded up yet.
    prove total(lost) > 0
    at = first_largest(lost)
    prove lost[at].value() > 0
    cents[at] += unit.cents
    lost[at] = lost[at].sub(per_cent.mul_int(unit.cents))
  }

  left = whole - cents.sum()
  if left == 0 { return cents }

  prove total(lost) > 0
  next = first_largest(lost)
  prove lost[next].value() > 0
  spec before = cents
  cents[next] += left
  proof next_in_line_has_the_cents(shares, per_cent, unit, before, lost, next, cents)
  cents
}

// Each share is its whole units and what it has lost, which is less than a unit either way.
spec fn accounts_for(
  shares: [Grains],
  per_cent: Grains,
  unit: Unit,
  cents: [Int],
  lost: [Grains],
) -> Bool {
  cent = per_cent.value()
  cents.size == shares.size
    and lost.size == shares.size
    and cents.sum() * cent + total(lost) == total(shares)
    and odd_part(cents.sum(), unit) == 0
    and every i, share in shares {
      odd_part(cents[i], unit) == 0
        and cents[i] * cent + lost[i].value() == share.value()
        and -unit.cents * cent < lost[i].value() < unit.cents * cent
    }
}

// Someone who has been rounded up has lost less than nothing.
spec fn is_in_turn(lost: [Grains], per_cent: Grains, unit: Unit) -> Bool {
  every up in 0..lost.size {
    every down in 0..lost.size {
      spared = lost[up].value() + unit.cents * per_cent.value()
      if lost[up].value() < 0 <= lost[down].value() {
        spared > lost[down].value() or (spared == lost[down].value() and up < down)
      }
    }
  }
}

// The whole units in one share, counted in cents.
pub fn round_one_down(share: Grains, per_cent: Grains, unit: Unit) -> Int {
  proved require per_cent.value() > 0
  claim is_rounded_down(result, share, per_cent, unit)

  round_each_down([share], per_cent, unit).0[0]
}

// Returns the whole units in each share, counted in cents, and what's left of it.
pub fn round_each_down(
  shares: [Grains],
  per_cent: Grains,
  unit: Unit,
) -> (List<Int>, List<Grains>) {
  proved require per_cent.value() > 0
  claim accounts_for(shares, per_cent, unit, result.0, result.1) and total(result.1) >= 0
  claim every amount in result.1 { amount.value() >= 0 }
  claim every at, share in shares { is_rounded_down(result.0[at], share, per_cent, unit) }

  per_unit = per_cent.mul_int(unit.cents)
  var cents = List<Int>(), lost = List<Grains>()
  for at, share in shares {
    invariant accounts_for(shares[..at], per_cent, unit, cents, lost) and total(lost) >= 0

    division = share.div_rem_floor(per_unit) else panic("a unit has some grains")
    units = division.quotient.to_int() else panic("a share is no more than the whole")
    cents.push(units * unit.cents)
    lost.push(division.remainder)
  }

  (cents, lost)
}

fn first_largest(amounts: [Grains]) -> Size {
  claim every amount in amounts { amount.value() <= amounts[result].value() }
  claim every at in 0..result { amounts[at].value() < amounts[result].value() }

  var best: Size = 0
  for at, amount in amounts {
    if is_less(amounts[best], amount) { best = at }
  }

  best
}
