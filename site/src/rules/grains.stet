// Exact arithmetic on money.
//
// A cent is cut into a whole number of grains, and every exact amount is a whole number of those.
// Nothing is ever rounded. If a division doesn't come out even, it fails with TooCoarse, and the
// caller cuts the cent finer and starts again.
import big

pub type Grains = big.Integer

// Grains that were `factor` times smaller would have divided evenly.
pub data TooCoarse { factor: Int } where factor > 0

pub fn zero() -> Grains { big.Integer.from_int(0) }

pub fn is_less(a: Grains, b: Grains) -> Bool {
  claim result == (a.value() < b.value())

  a.compare(b) < 0
}

pub spec fn total(amounts: [Grains]) -> Int { amounts.sum(amount => amount.value()) }

pub fn add_up(amounts: [Grains]) -> Grains {
  claim result.value() == total(amounts)

  var sum = zero()
  for amount in amounts { sum = sum.add(amount) }

  sum
}

pub fn divide(amount: Grains, ways: Int) -> Grains {
  require ways > 0
  claim if succeeds { result.value() * ways == amount.value() }

  division = amount.div_rem_floor(big.Integer.from_int(ways)) else panic("ways isn't 0")
  if not division.remainder.is_zero() { fail TooCoarse { factor: ways } }

  division.quotient
}

// What brings someone who has had `gift` up to `level`. If they're above it, they give nothing
// back.
pub fn top_up(gift: Grains, level: Grains) -> Grains {
  claim result.value() == shortfall(gift, level.value())

  if is_less(level, gift) { zero() } else { level.sub(gift) }
}

pub spec fn shortfall(gift: Grains, level: Int) -> Int { max(level - gift.value(), 0) }

// Finds the level to which the pot can top everyone up, as water finds its level over uneven
// ground. Where there are no gifts, that's just an equal share.
pub fn find_level(pot: Grains, gifts: [Grains]) -> Grains {
  require not gifts.is_empty()
  claim if succeeds {
    gifts.sum(gift => shortfall(gift, result.value())) == pot.value()
  }

  // Each round shares the pot and the gifts of those who aren't above the last round's level. After
  // the first round, the level can only fall, and it stops when nobody else drops out.
  var level = gifts[0]
  loop {
    (count, given) = gifts_up_to(level, gifts)
    next = divide(pot.add(given), count)
    if next == level { return level }
    level = next
  }
}

// How many of the gifts are no more than the level, and what those come to.
fn gifts_up_to(level: Grains, gifts: [Grains]) -> (Int, Grains) {
  claim gifts.sum(gift => shortfall(gift, level.value()))
    == result.0 * level.value() - result.1.value()

  var count = 0, given = zero()
  for gift in gifts {
    if is_less(level, gift) { continue }
    count += 1
    given = given.add(gift)
  }

  (count, given)
}
