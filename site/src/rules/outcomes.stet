// Every way that the unknown survivals could turn out, with the estate divided for each.
import big
import ./division { Division }
import ./estate { Estate }
import ./family { Fate, Person }
import ./grains { Grains, TooCoarse, total }
import ./law
import ./rounding { is_rounding_of, is_whole_but_for }
import ./succession { pays_only_the_living }

part proofs/outcomes

// `cents` is the division's amounts, rounded to the estate's unit.
pub data Outcome { is_alive: List<Bool>, division: Division, cents: List<Int> }

// All the outcomes count in the same grains, so that they can be compared.
pub data Outcomes { per_cent: Grains, all: List<Outcome> }

// Whether these survivals agree with all that's known.
pub spec fn could_be(is_alive: [Bool], people: [Person]) -> Bool {
  is_alive.size == people.size and every id, person in people {
    person.fate == :unknown or is_alive[id] == (person.fate == :living)
  }
}

pub spec fn is_all_known(people: [Person]) -> Bool { people.all(person => person.fate != :unknown) }

// Whether this is what the code gives a possible set of survivors, in cents that add up.
pub spec fn is_sound(outcome: Outcome, estate: Estate, per_cent: Grains) -> Bool {
  per_cent.value() > 0
    and could_be(outcome.is_alive, estate.family.people)
    and (succession.divide(estate, outcome.is_alive, per_cent) returns division
      and division == outcome.division)
    and law.is_lawful(outcome.division.amounts, estate, outcome.is_alive, per_cent.value())
    and is_paid_in_full(outcome, estate, per_cent)
}

// Whether the whole estate goes to the living or the state, both exactly and in fairly rounded
// cents.
pub spec fn is_paid_in_full(outcome: Outcome, estate: Estate, per_cent: Grains) -> Bool {
  (amounts, value, unit) = (outcome.division.amounts, estate.value, estate.unit)
  pays_only_the_living(amounts, outcome.is_alive)
    and total(amounts) == value * per_cent.value()
    and outcome.cents.size == amounts.size
    and outcome.cents.sum() == value
    and (every at, amount in amounts { is_rounding_of(outcome.cents[at], amount, per_cent, unit) })
    and (every cents in outcome.cents { is_whole_but_for(cents, value, unit) })
    and rounding.is_fair(outcome.cents, amounts, per_cent, unit)
}

// Whether there's an outcome for every way that the unknown survivals could turn out.
pub spec fn covers(outcomes: [Outcome], people: [Person]) -> Bool {
  every is_alive: List<Bool> {
    if could_be(is_alive, people) {
      any outcome in outcomes { outcome.is_alive == is_alive }
    }
  }
}

pub spec fn unknown_ids(people: [Person]) -> List<Int> {
  range_list(0, people.size).filter(id => people.get(id)?.fate == :unknown)
}

// Whether the first half of the rows has the first unknown person alive, the second half has them
// dead, and each half is in that order for the others.
pub spec fn is_truth_table(rows: [List<Bool>], unknown: [Int]) -> Bool {
  opaque

  decreases unknown.size

  id = unknown.first() else return rows.size == 1
  half = rows.size / 2
  rows.size == 2 * half
    and (every at, row in rows { row.get(id) == some(at < half) })
    and is_truth_table(rows[..half], unknown[1..])
    and is_truth_table(rows[half..], unknown[1..])
}

pub spec fn is_in_order(all: [Outcome], unknown: [Int]) -> Bool {
  is_truth_table(all.map(outcome => outcome.is_alive), unknown)
}

pub fn of(estate: Estate) -> Outcomes {
  claim covers(result.all, estate.family.people)
  claim every outcome in result.all { is_sound(outcome, estate, result.per_cent) }
  claim if is_all_known(estate.family.people) { result.all.size == 1 }
  claim is_in_order(result.all, unknown_ids(estate.family.people))

  possible = possibilities(estate.family.people)
  var per_cent = big.Integer.from_int(1)
  loop {
    all = divide_each(estate, possible, per_cent) catch TooCoarse(needed) {
      per_cent = per_cent.mul_int(needed.factor)
      continue
    }

    return Outcomes { per_cent, all }
  }
}

pub fn divide_each(estate: Estate, possible: [List<Bool>], per_cent: Grains) -> List<Outcome> {
  proved require per_cent.value() > 0
  proved require every is_alive in possible { could_be(is_alive, estate.family.people) }
  claim if succeeds {
    result.size == possible.size and every at, outcome in result {
      outcome.is_alive == possible[at] and is_sound(outcome, estate, per_cent)
    }
  }

  var all = List<Outcome>()
  for is_alive in possible {
    division = succession.divide(estate, is_alive, per_cent)
    cents = rounding.round_fairly(division.amounts, per_cent, estate.unit, estate.value)
    all.push(Outcome { is_alive, division, cents })
  }

  all
}

fn possibilities(people: [Person]) -> List<List<Bool>> {
  claim every is_alive in result { could_be(is_alive, people) }
  claim every is_alive: List<Bool> {
    if could_be(is_alive, people) { result.has(is_alive) }
  }

  claim if is_all_known(people) { result.size == 1 }
  claim is_truth_table(result, unknown_ids(people))

  last = people.last() else return [[]]
  var found = List<List<Bool>>()
  earlier = possibilities(people[..people.size - 1])
  for at, others in earlier {
    invariant every done in earlier[..at] {
      (last.fate == :died_earlier or found.has(done + [true]))
        and (last.fate == :living or found.has(done + [false]))
    }

    // The last person changes fastest, as in the last column of a truth table.
    invariant adds_a_column(found, earlier[..at], last.fate)

    if last.fate != :died_earlier { found.push(others + [true]) }
    if last.fate != :living { found.push(others + [false]) }
  }

  proof keeps_the_order(found, earlier, people)

  // Any possible list is a possible list for the others, and then one more item.
  prove every is_alive: List<Bool> {
    if could_be(is_alive, people) { found.has(is_alive) }
  } by {
    spec others = is_alive[..people.size - 1].list()
    prove could_be(others, people[..people.size - 1])
  }

  found
}
