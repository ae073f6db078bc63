// What can be paid today when there are too many outcomes to try them all.
//
// Another survivor never adds to a living person's share, except through a pool. So the least is
// what they'd get if everyone unknown were living, and pools.stet has a rule for the exception.
import big
import ./estate { Estate }
import ./family { Family }
import ./grains { Grains, TooCoarse }
import ./interview
import ./outcomes { Outcome }
import ./pools { Pool }
import ./rounding
import ./settlement { Settlement, Share }

// The first of its outcomes has everyone unknown living. The others are each person's best.
pub fn settle(estate: Estate) -> Settlement {
  asked = interview.as_asked(estate)
  var per_cent = big.Integer.from_int(1)
  loop {
    return settle_in(estate, asked, per_cent) catch TooCoarse(needed) {
      per_cent = per_cent.mul_int(needed.factor)
      continue
    }
  }
}

fn settle_in(estate: Estate, asked: Estate, per_cent: Grains) -> Settlement {
  worst = outcomes.divide_each(asked, [asked.family.possibly_alive()], per_cent)[0]
  pooled = share_pools(estate, worst, per_cent)
  best = outcomes.divide_each(asked, fewest_survivors(asked.family), per_cent)

  exact = List.filled_by(worst.cents.size, seat => safe_amount(estate, worst, pooled, seat))
  (cents, _) = rounding.round_down(exact, per_cent)
  Settlement {
    per_cent,
    outcomes: [worst] + best,
    shares: List.filled_by(exact.size, seat => Share { exact: exact[seat], cents: cents[seat] }),
    held: Share {
      exact: per_cent.mul_int(estate.value).sub(grains.add_up(exact)),
      cents: estate.value - cents.sum(),
    },
    pools: pooled,
  }
}

// That none of the unknown is living, and then that each of them alone is.
fn fewest_survivors(family: Family) -> List<List<Bool>> {
  var found: List<List<Bool>> = [family.known_alive()]
  for id, person in family.people {
    if person.fate != :unknown { continue }
    var is_alive = family.known_alive()
    is_alive[id] = true
    found.push(is_alive)
  }

  found
}

fn share_pools(estate: Estate, worst: Outcome, per_cent: Grains) -> List<Pool> {
  if estate.code.rules().descent != :by_generation { return [] }

  whole = per_cent.mul_int(estate.value)
  spouse = estate.family.members(:spouse).first() else return pools.share_out(estate, whole)
  pools.share_out(estate, whole.sub(worst.division.amounts[spouse]))
}

fn safe_amount(estate: Estate, worst: Outcome, pooled: [Pool], seat: Size) -> Grains {
  if estate.family.people.get(seat) is some(person) and person.fate != :living {
    return grains.zero()
  }

  if pools.is_pooled(estate, seat) {
    pools.part_for(pooled, seat)
  } else {
    worst.division.amounts[seat]
  }
}
