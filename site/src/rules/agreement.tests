// Tries the interview and the division together, on made-up families.
import ./codes { Code }
import ./estate { Estate }
import ./families { Relative, Wealth, answer, finish, grow, interviewed, position }
import ./family { Entry, Person }
import ./fraction
import ./interview
import ./model
import ./settlement { Settlement, settle }

fn settled(estate: Estate) -> Settlement { settle(interview.as_asked(estate)) }

fn expect_agreement(estate: Estate, truth: [Person]) {
  found = settled(estate)
  seats = estate.family.people.map(position) + [truth.size]
  for at, expected in model.least_shares(truth, estate.code, estate.value) {
    seat = seats.find(at) else {
      expect expected.top == 0  // Whoever was never asked about inherits nothing.
      continue
    }

    cents = fraction.of(found.shares[seat].exact, found.per_cent)
    expect cents.top.to_i128() == expected.top and cents.bottom.to_i128() == expected.bottom
  }
}

test "the shares are those that a plain model gives the whole family" (
  relatives: List<Relative>,
  code: Code,
  wealth: Wealth,
) {
  truth = grow(relatives)
  expect_agreement(interviewed(truth, code, wealth), truth)
}

test "they still are after a change of code" (
  relatives: List<Relative>,
  first: Code,
  second: Code,
  wealth: Wealth,
) {
  truth = grow(relatives)
  var estate = Estate { ..interviewed(truth, first, wealth), code: second }
  finish(edit estate, truth)
  expect_agreement(estate, truth)
}

test "every group that's asked about could hold an heir" (
  relatives: List<Relative>,
  code: Code,
  wealth: Wealth,
) {
  truth = grow(relatives)
  var estate = Estate { deceased: "Pat", value: wealth.cents, code }
  while interview.next_question(estate) is some(question) {
    if question is :who(group) {
      var supposed = copy estate
      supposed.family.list(group, [Entry { name: "Heir" }])
      heir = supposed.family.people.size - 1
      expect settled(supposed).outcomes.any(outcome => not outcome.division.amounts[heir].is_zero())
    }

    answer(edit estate, question, truth)
  }
}

test "tracing someone never takes back a cent" (
  relatives: List<Relative>,
  code: Code,
  wealth: Wealth,
  is_alive: Bool,
) {
  var estate = interviewed(grow(relatives), code, wealth)
  missing = estate.family.people.find_last_where(person => person.fate == :unknown) else return
  before = settled(estate)
  estate.family.set_fate(missing, if is_alive { :living } else { :died_earlier })

  expect interview.next_question(estate) is none
  for at, share in settled(estate).shares { expect share.cents >= before.shares[at].cents }
}
