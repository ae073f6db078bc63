// Turns exact shares into whole cents, without making or losing one.
import ./grains { Grains, is_less, total }

part proofs/rounding

// Whether `cents` is the exact amount rounded down or up. So an amount of whole cents is kept.
pub spec fn is_rounding_of(cents: Int, exact: Grains, per_cent: Grains) -> Bool {
  (cents - 1) * per_cent.value() < exact.value() < (cents + 1) * per_cent.value()
}

pub spec fn is_rounded_down(cents: Int, exact: Grains, per_cent: Grains) -> Bool {
  cents * per_cent.value() <= exact.value() < (cents + 1) * per_cent.value()
}

// Whether each odd cent has gone to someone who would have lost more by rounding down than anyone
// who went without, or would have lost as much and comes earlier.
pub spec fn is_fair(cents: [Int], shares: [Grains], per_cent: Grains) -> Bool {
  cents.size == shares.size and every up in 0..shares.size {
    every down in 0..shares.size { is_fair_between(cents, shares, per_cent, up, down) }
  }
}

spec fn is_fair_between(
  cents: [Int],
  shares: [Grains],
  per_cent: Grains,
  up: Int,
  down: Int,
) -> Bool {
  require 0 <= up < shares.size and 0 <= down < shares.size and cents.size == shares.size

  cent = per_cent.value()
  spared = shares[up].value() - (cents[up] - 1) * cent
  lost = shares[down].value() - cents[down] * cent
  if spared < cent and lost >= 0 { spared > lost or (spared == lost and up < down) }
}

// Rounds each share down, and gives the odd cents to those who lost the most by that. Of two who
// lost the same, the earlier comes first.
pub fn to_cents(shares: [Grains], per_cent: Grains, whole: Int) -> List<Int> {
  proved require per_cent.value() > 0 and total(shares) == whole * per_cent.value()
  claim result.size == shares.size and result.sum() == whole
  claim every i, share in shares { is_rounding_of(result[i], share, per_cent) }
  claim is_fair(result, shares, per_cent)

  var (cents, lost) = round_down(shares, per_cent)
  while cents.sum() < whole {
    invariant cents.sum() <= whole and accounts_for(shares, per_cent, cents, lost)
    invariant is_in_turn(lost, per_cent)

    // A cent is still owed, so someone has lost something, and hasn't been rounded up yet.
    prove total(lost) > 0
    at = first_largest(lost)
    prove lost[at].value() > 0
    cents[at] += 1
    lost[at] = lost[at].sub(per_cent)
  }

  cents
}

// Each share is its cents and what it has lost, which is less than a cent either way.
spec fn accounts_for(shares: [Grains], per_cent: Grains, cents: [Int], lost: [Grains]) -> Bool {
  cent = per_cent.value()
  cents.size == shares.size
    and lost.size == shares.size
    and cents.sum() * cent + total(lost) == total(shares)
    and every i, share in shares {
      cents[i] * cent + lost[i].value() == share.value() and -cent < lost[i].value() < cent
    }
}

// Someone who has been rounded up has lost less than nothing.
spec fn is_in_turn(lost: [Grains], per_cent: Grains) -> Bool {
  every up in 0..lost.size {
    every down in 0..lost.size {
      spared = lost[up].value() + per_cent.value()
      if lost[up].value() < 0 <= lost[down].value() {
        spared > lost[down].value() or (spared == lost[down].value() and up < down)
      }
    }
  }
}

pub fn whole_cents(share: Grains, per_cent: Grains) -> Int {
  proved require per_cent.value() > 0
  claim is_rounded_down(result, share, per_cent)

  round_down([share], per_cent).0[0]
}

// Returns the whole cents in each share, and what's left of it.
pub fn round_down(shares: [Grains], per_cent: Grains) -> (List<Int>, List<Grains>) {
  proved require per_cent.value() > 0
  claim accounts_for(shares, per_cent, result.0, result.1) and total(result.1) >= 0
  claim every amount in result.1 { amount.value() >= 0 }
  claim every at, share in shares { is_rounded_down(result.0[at], share, per_cent) }

  var cents = List<Int>(), lost = List<Grains>()
  for at, share in shares {
    invariant accounts_for(shares[..at], per_cent, cents, lost) and total(lost) >= 0

    division = share.div_rem_floor(per_cent) else panic("a cent has some grains")
    cents.push(division.quotient.to_int() else panic("a share is no more than the whole"))
    lost.push(division.remainder)
  }

  (cents, lost)
}

fn first_largest(amounts: [Grains]) -> Size {
  claim every amount in amounts { amount.value() <= amounts[result].value() }
  claim every at in 0..result { amounts[at].value() < amounts[result].value() }

  var best: Size = 0
  for at, amount in amounts {
    if is_less(amounts[best], amount) { best = at }
  }

  best
}
