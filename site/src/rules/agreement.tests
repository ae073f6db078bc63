// Tries the interview and the division together, on made-up families.
import ./caution
import ./codes { Code }
import ./estate { Estate }
import ./families {
  Relative, Wealth, answer, finish, grow, grow_deep, grow_uncertain, interviewed, position,
  positions, with_missing,
}
import ./family { Entry, Fate, Group, Person }
import ./fraction
import ./helpers { id_of, in_cents, report_on }
import ./interview
import ./model
import ./money { Unit }
import ./settlement { Settlement, settle }

fn settled(estate: Estate) -> Settlement { settle(interview.as_asked(estate)) }

fn expect_agreement(estate: Estate, truth: [Person]) {
  found = report_on(estate).settlement
  seats = positions(estate, truth)
  for at, expected in model.least_shares(
    truth,
    estate.code,
    estate.value,
    seats,
    unit: estate.unit,
  ) {
    seat = seats.find(at) else {
      expect expected.exact.top == 0  // Whoever was never asked about inherits nothing.
      continue
    }

    exact = fraction.of(found.shares[seat].exact, found.per_cent)
    expect exact.top.to_i128() == expected.exact.top
    expect exact.bottom.to_i128() == expected.exact.bottom
    expect found.shares[seat].cents == expected.cents
  }
}

test "the shares are those that a plain model gives the whole family" (
  relatives: List<Relative>,
  code: Code,
  wealth: Wealth,
  unit: Unit,
) {
  truth = grow(relatives)
  expect_agreement(interviewed(truth, code, wealth, unit: unit), truth)
}

test "they are at every first portion, and a cent either side of it" {
  spouse = each(Fate.living, Fate.unknown)
  unit = each(Unit.cent, Unit.dollar)
  for kin in [Group.children, :parents, :siblings] {
    truth = [
      Person { name: "0", fate: spouse, group: :spouse },
      Person { name: "1", fate: :living, group: kin },
      Person { name: "2", fate: :unknown, group: kin },
    ]

    for code in Code.all {
      for wealth in Wealth.all {
        expect_agreement(interviewed(truth, code, wealth, unit: unit), truth)
      }
    }
  }
}

type Many = Size where 6 <= it <= 10

test "they are with six to ten unknown survivals" (
  relatives: [Relative; 13],
  unknown: Many,
  has_descendants: Bool,
  code: Code,
  wealth: Wealth,
  unit: Unit,
) {
  set_time_limit(120s)
  truth = grow_uncertain(relatives, unknown, has_descendants)
  estate = interviewed(truth, code, wealth, unit: unit)
  expect estate.family.people.count(person => person.fate == :unknown) == unknown
  expect_agreement(estate, truth)
}

// Each share is the model's least, rounded down. From a pool it may be less, but not nothing.
fn expect_caution(found: Settlement, estate: Estate, truth: [Person]) {
  seats = positions(estate, truth)
  least = model.least_shares(truth, estate.code, estate.value, seats)
  for seat, share in found.shares {
    (given, expected) = (in_cents(share.exact, found), least[seats[seat]].exact)
    expect share.cents == given.rounded_down(estate.unit)
    if estate.code == :corrow and truth.get(seats[seat])?.group is some(:children_of(_)) {
      expect not expected.is_below(given) and (given.top > 0) == (expected.top > 0)
    } else {
      expect given == expected
    }
  }

  expect found.shares.sum(share => share.cents) + found.held.cents == estate.value
}

// The cautious calculation doesn't need there to be many unknown, and the model is quicker with
// few.
test "settled cautiously, each heir has the model's least, and gains just if the model's can" (
  relatives: [Relative; 10],
  wealth: Wealth,
  unit: Unit,
) {
  set_time_limit(120s)
  for truth in [grow(relatives), grow_deep(relatives, :children), grow_deep(relatives, :siblings)] {
    for code in Code.all {
      estate = interviewed(truth, code, wealth, unit: unit)
      found = caution.settle(estate)
      expect_caution(found, estate, truth)

      most = model.most_shares(truth, code, wealth.cents)
      for seat, at in positions(estate, truth) {
        exact = found.shares[seat].exact
        expect found.outcomes.any(outcome => outcome.division.amounts[seat] != exact)
          == in_cents(exact, found).is_below(most[at])
      }
    }
  }
}

test "naming more who died earlier changes no cautious share" (
  relatives: [Relative; 10],
  heads: [u8; 4],
  code: Code,
) {
  truth = grow_deep(relatives, :children)
  var padded = copy truth
  for head in heads {
    at = Int(head) % padded.size
    group: Group = if padded[at].group == :spouse { :children } else { :children_of(at) }
    padded.push(Person { name: "{padded.size}", fate: :died_earlier, group, gift: 500_00 })
  }

  (small, large) = (interviewed(truth, code, :large), interviewed(padded, code, :large))
  (before, after) = (caution.settle(small), caution.settle(large))
  for id, person in small.family.people {
    twin = id_of(large.family, person.name)
    expect in_cents(before.shares[id].exact, before) == in_cents(after.shares[twin].exact, after)
  }
}

test "with eleven unknown, each heir still has the model's least, rounded down" (
  relatives: [Relative; 7],
  extras: [u8; 11],
  code: Code,
  wealth: Wealth,
  unit: Unit,
) {
  set_time_limit(120s)
  truth = with_missing(grow(relatives), 11, extras, code, wealth)
  estate = interviewed(truth, code, wealth, unit: unit)
  if estate.family.people.count(person => person.fate == :unknown) < 11 { return }

  expect_caution(report_on(estate).settlement, estate, truth)
}

test "they still are after a change of code" (
  relatives: List<Relative>,
  first: Code,
  second: Code,
  wealth: Wealth,
) {
  truth = grow(relatives)
  var estate = Estate { ..interviewed(truth, first, wealth), code: second }
  finish(edit estate, truth)
  expect_agreement(estate, truth)
}

type Correction = trace(who: u8, fate: Fate) | recode(Code) | revalue(Wealth)
type Corrections = List<Correction> where it.size <= 4

// A correction leaves people in the family whom the interview would no longer ask about.
test "they still are after corrections" (
  relatives: List<Relative>,
  code: Code,
  wealth: Wealth,
  corrections: Corrections,
) {
  var truth = grow(relatives)
  var estate = interviewed(truth, code, wealth)
  for correction in corrections {
    match correction {
      :trace(who, fate) => if estate.family.people.size > 0 {
        id = Int(who) % estate.family.people.size
        estate.family.set_fate(id, fate)
        truth[position(estate.family.people[id])].fate = fate
      }
      :recode(other) => estate.code = other
      :revalue(other) => estate.value = other.cents
    }

    finish(edit estate, truth)
    expect_agreement(estate, truth)
  }
}

test "every group that's asked about could hold an heir" (
  relatives: List<Relative>,
  code: Code,
  wealth: Wealth,
) {
  truth = grow(relatives)
  var estate = Estate { deceased: "Pat", value: wealth.cents, code }
  while interview.next_question(estate) is some(question) {
    if question is :who(group) {
      var supposed = copy estate
      supposed.family.list(group, [Entry { name: "Heir" }])
      heir = supposed.family.people.size - 1
      expect settled(supposed).outcomes.any(outcome => not outcome.division.amounts[heir].is_zero())
    }

    answer(edit estate, question, truth)
  }
}

test "tracing someone never takes back a cent" (
  relatives: List<Relative>,
  code: Code,
  wealth: Wealth,
  unit: Unit,
  is_alive: Bool,
) {
  var estate = interviewed(grow(relatives), code, wealth, unit: unit)
  missing = estate.family.people.find_last_where(person => person.fate == :unknown) else return
  before = settled(estate)
  estate.family.set_fate(missing, if is_alive { :living } else { :died_earlier })

  expect interview.next_question(estate) is none
  for at, share in settled(estate).shares { expect share.cents >= before.shares[at].cents }
}

test "nor does it with thirteen unknown, as they're traced one by one down to ten" (
  relatives: [Relative; 8],
  extras: [u8; 13],
  news: [(u8, Bool); 3],
  code: Code,
  wealth: Wealth,
  unit: Unit,
) {
  set_time_limit(120s)
  truth = with_missing(grow_deep(relatives, :children), 13, extras, code, wealth)
  var estate = interviewed(truth, code, wealth, unit: unit)
  var before = report_on(estate)
  for (who, is_alive) in news {
    if not before.is_past_ten() { break }

    id = before.unknown[Int(who) % before.unknown.size]
    estate.family.set_fate(id, if is_alive { :living } else { :died_earlier })
    after = report_on(estate)
    for at, share in after.settlement.shares { expect share.cents >= before.share(at).cents }

    before = after
  }
}
