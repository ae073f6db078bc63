// What can be paid today when there are too many outcomes to try them all.
//
// Another survivor never adds to a living person's share, except through a pool. So the least is
// what they'd get if everyone unknown were living, stand-ins included, and pools.stet has a rule
// for the exception.
import big
import ./consequences
import ./estate { Estate }
import ./family { Family }
import ./grains { Grains, TooCoarse }
import ./interview { as_known, at_best }
import ./law { Case, case_of }
import ./money { Unit }
import ./outcomes { Outcome, could_be, is_sound }
import ./pools { Doubt, Pool, doubt, is_pooled }
import ./proofs/crowding { has_no_more_alive }
import ./report { is_possible, stands_for }
import ./rounding { is_rounded_down }
import ./settlement { Settlement, Share }

part proofs/caution

// The family if everyone who may be living is.
pub spec fn crowded(estate: Estate, per_cent: Int) -> Case {
  case_of(estate, at_best(estate).is_alive, per_cent)
}

// Who is alive if, of all the unknown, only this seat's holder is.
pub spec fn alone(family: Family, seat: Int) -> List<Bool> {
  range_list(0, family.people.size).map(id => {
    family.people[id].fate == :living or (id == seat and family.people[id].fate == :unknown)
  })
}

// The exact share that this seat is paid.
pub spec fn safe_due(estate: Estate, per_cent: Int, seat: Int) -> Int {
  (case, whole) = (crowded(estate, per_cent), estate.value * per_cent)
  if seat < case.size() and not as_known(estate).lives(seat) {
    0
  } else if is_pooled(estate, seat) {
    doubt(estate).due(case.left_for_kin(whole), seat)
  } else {
    case.due(whole, seat)
  }
}

// Whether no step of `safe_due` has to round.
pub spec fn is_even(estate: Estate, per_cent: Int) -> Bool {
  (case, whole) = (crowded(estate, per_cent), estate.value * per_cent)
  per_cent > 0
    and case.is_even(whole)
    and (estate.code != :corrow or doubt(estate).is_even(case.left_for_kin(whole)))
}

// Whether each share is what's safe, rounded down, and the outcomes have everyone's worst and best.
pub spec fn is_cautious(found: Settlement, estate: Estate) -> Bool {
  opaque

  per_cent = found.per_cent
  is_even(estate, per_cent.value())
    and found.shares.size == estate.family.people.size + 1
    and found.outcomes.size > 0
    and stands_for(found.outcomes[0], at_best(estate).is_alive, estate, per_cent)
    and every seat, share in found.shares {
      share.exact.value() == safe_due(estate, per_cent.value(), seat)
        and is_rounded_down(share.cents, share.exact, per_cent, estate.unit)
        and any outcome in found.outcomes {
          stands_for(outcome, alone(estate.family, seat), estate, per_cent)
        }
    }
}

// Whether the outcomes could all come about, and the shares and what's held make up the estate.
pub spec fn adds_up(found: Settlement, estate: Estate) -> Bool {
  found.shares.sum(share => share.cents) + found.held.cents == estate.value
    and found.shares.sum(share => share.exact.value()) + found.held.exact.value()
      == estate.value * found.per_cent.value()
    and every outcome in found.outcomes { is_possible(outcome, estate, found.per_cent) }
}

// The first of its outcomes has everyone unknown living. The others are each person's best.
pub fn settle(estate: Estate) -> Settlement {
  claim is_cautious(result, estate) and adds_up(result, estate)

  asked = interview.as_asked(estate)
  var per_cent = big.Integer.from_int(1)
  loop {
    return settle_in(estate, asked, per_cent) catch TooCoarse(needed) {
      per_cent = per_cent.mul_int(needed.factor)
      continue
    }
  }
}

fn settle_in(estate: Estate, asked: Estate, per_cent: Grains) -> Settlement {
  proved require interview.is_as_asked(asked, estate) and per_cent.value() > 0
  claim if succeeds { is_cautious(result, estate) and adds_up(result, estate) }

  worst = outcomes.divide_each(asked, [asked.family.possibly_alive()], per_cent)[0]
  proof is_the_worst(estate, asked, worst, per_cent)
  pooled = share_pools(estate, worst, per_cent)
  best = outcomes.divide_each(asked, fewest_survivors(asked.family), per_cent)
  proof are_the_best(estate, asked, best, per_cent)

  exact = List.filled_by(worst.cents.size, seat => safe_amount(estate, worst, pooled, seat))
  prove every seat, amount in exact { amount.value() == safe_due(estate, per_cent.value(), seat) }
  (cents, _) = rounding.round_each_down(exact, per_cent, estate.unit)
  Settlement {
    per_cent,
    outcomes: [worst] + best,
    shares: List.filled_by(exact.size, seat => Share { exact: exact[seat], cents: cents[seat] }),
    held: Share {
      exact: per_cent.mul_int(estate.value).sub(grains.add_up(exact)),
      cents: estate.value - cents.sum(),
    },
    pools: pooled,
  }
}

// That none of the unknown is living, and then that each of them alone is.
fn fewest_survivors(family: Family) -> List<List<Bool>> {
  claim every is_alive in result { could_be(is_alive, family.people) }
  claim every seat in 0..=family.people.size { result.has(alone(family, seat)) }

  var found: List<List<Bool>> = [family.known_alive()]
  for id, person in family.people {
    invariant every seat in 0..id { found.has(alone(family, seat)) }

    if person.fate != :unknown { continue }
    var is_alive = family.known_alive()
    is_alive[id] = true
    found.push(is_alive)
  }

  found
}

fn share_pools(estate: Estate, worst: Outcome, per_cent: Grains) -> List<Pool> {
  spec left = crowded(estate, per_cent.value()).left_for_kin(estate.value * per_cent.value())
  proved require per_cent.value() > 0
    and stands_for(worst, at_best(estate).is_alive, estate, per_cent)
  claim if succeeds and estate.code == :corrow {
    doubt(estate).is_even(left) and every id in 0..estate.family.people.size {
      pools.parts_of(result, id) == doubt(estate).due(left, id)
    }
  }

  if estate.code.rules().descent != :by_generation { return [] }

  proof spouse_has_the_rest(estate, worst, per_cent)
  whole = per_cent.mul_int(estate.value)
  spouse = estate.family.members(:spouse).first() else return pools.share_out(estate, whole)
  pools.share_out(estate, whole.sub(worst.division.amounts[spouse]))
}

fn safe_amount(estate: Estate, worst: Outcome, pooled: [Pool], seat: Size) -> Grains {
  if estate.family.people.get(seat) is some(person) and person.fate != :living {
    return grains.zero()
  }

  if pools.is_pooled(estate, seat) {
    pools.part_for(pooled, seat)
  } else {
    worst.division.amounts[seat]
  }
}
