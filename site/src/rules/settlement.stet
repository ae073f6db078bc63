// What can be paid today. Each heir gets the least that any outcome gives them, so nobody ever has
// to pay money back, and the rest is held. While a list is open, any odd cent could go to someone
// who hasn't been named, so every share is rounded down.
import ./estate { Estate }
import ./grains { Grains }
import ./money { Unit }
import ./outcomes { Outcome, Outcomes, covers, is_all_known, is_sound }
import ./pools { Pool }
import ./rounding { is_rounded_down, is_rounding_of }

part proofs/settlement

pub data Share { exact: Grains, cents: Int }

// `shares` has one for each person, and then one more for the state. One from caution.stet has only
// a few of the outcomes, and may have `pools`.
pub data Settlement {
  per_cent: Grains,
  outcomes: List<Outcome>,
  shares: List<Share>,
  held: Share,
  pools: List<Pool> = [],
}

pub fn settle(estate: Estate) -> Settlement {
  spec people = estate.family.people

  // What's paid and what's held make up the estate, both exactly and in cents.
  claim result.shares.sum(share => share.cents) + result.held.cents == estate.value
  claim result.shares.sum(share => share.exact.value()) + result.held.exact.value()
    == estate.value * result.per_cent.value()
  claim result.held.cents >= 0 and result.held.exact.value() >= 0
  claim every share in result.shares {
    share.cents >= 0 and is_rounding_of(share.cents, share.exact, result.per_cent, estate.unit)
  }

  // Nothing goes to anyone who isn't known to be living.
  claim result.shares.size == people.size + 1
  claim every id, person in people { person.fate == :living or is_nothing(result.shares[id]) }

  // However the unknowns turn out, nobody has had too much. Nor could anyone safely have had more.
  claim covers(result.outcomes, people)
  claim every outcome in result.outcomes { is_sound(outcome, estate, result.per_cent) }
  claim every at, share in result.shares {
    is_least(share, at, result.outcomes)
      and has_safe_cents(
        share,
        at,
        result.outcomes,
        result.per_cent,
        estate.unit,
        estate.family.has_open_list(),
      )
  }

  claim outcomes.is_in_order(result.outcomes, outcomes.unknown_ids(people))

  // With nothing unknown, nothing is held.
  claim if is_all_known(people) { is_nothing(result.held) }

  Outcomes { per_cent, all } = take outcomes.of(estate)
  rounds_down = estate.family.has_open_list()
  var shares = List<Share>()
  var held = Share { exact: per_cent.mul_int(estate.value), cents: estate.value }
  for at in 0..=estate.family.people.size {
    invariant shares.size == at and every done, share in shares {
      is_least(share, done, all)
        and has_safe_cents(share, done, all, per_cent, estate.unit, rounds_down)
    }

    invariant shares.sum(share => share.cents) + held.cents == estate.value

    // What's held is what's left, exactly as well as in cents.
    invariant shares.sum(share => share.exact.value()) + held.exact.value()
      == estate.value * per_cent.value()

    var share = least_share(all, at)
    if rounds_down {
      share.cents = rounding.round_one_down(share.exact, per_cent, estate.unit)
    }

    prove is_least(share, at, all)
    held = Share { exact: held.exact.sub(share.exact), cents: held.cents - share.cents }
    shares.push(share)
  }

  proof least_shares_are_safe(estate, per_cent, all, shares)
  Settlement { per_cent, outcomes: all, shares, held }
}

pub spec fn is_nothing(share: Share) -> Bool { share.cents == 0 and share.exact.value() == 0 }

pub spec fn is_least(share: Share, at: Size, all: [Outcome]) -> Bool {
  (every outcome in all { is_within_outcome(share, at, outcome) })
    and (any outcome in all { outcome.division.amounts.get(at) == share.exact })
}

// Whether its cents are rounded down, where they have to be, or else are the least too.
pub spec fn has_safe_cents(
  share: Share,
  at: Size,
  all: [Outcome],
  per_cent: Grains,
  unit: Unit,
  rounds_down: Bool,
) -> Bool {
  if rounds_down {
    is_rounded_down(share.cents, share.exact, per_cent, unit)
  } else {
    any outcome in all { at < outcome.cents.size and share.cents == outcome.cents[at] }
  }
}

// Whether the share is no more than this outcome gives, both exactly and in cents.
pub spec fn is_within_outcome(share: Share, at: Size, outcome: Outcome) -> Bool {
  at < outcome.cents.size
    and share.cents <= outcome.cents[at]
    and at < outcome.division.amounts.size
    and share.exact.value() <= outcome.division.amounts[at].value()
}

// The two may come from different outcomes, since an odd cent can move while a fraction stays.
fn least_share(all: [Outcome], at: Size) -> Share {
  claim is_least(result, at, all)
  claim any outcome in all { result.cents == outcome.cents[at] }

  var least = Share { exact: all[0].division.amounts[at], cents: all[0].cents[at] }
  for outcome in all {
    amount = outcome.division.amounts[at]
    if grains.is_less(amount, least.exact) { least.exact = amount }
    least.cents = min(least.cents, outcome.cents[at])
  }

  least
}
