// What a family can count on. Each of these follows from dividing an estate as law.stet says.
import ./caution
import ./codes { Code }
import ./estate { Estate }
import ./family { Group, Person }
import ./grains { Grains }
import ./interview { as_known, is_in_play }
import ./law { Case, case_of, is_lawful }
import ./outcomes { Outcome, could_be, is_sound }
import ./pools { is_pooled }
import ./proofs/crowding
import ./proofs/finding
import ./proofs/pairing { Pair }
import ./prospects
import ./report { Report, Seat }
import ./rounding
import ./settlement

part proofs/consequences

// An estate, who is alive, and what each seat gets then, as the code calls for.
pub spec data Divided { estate: Estate, is_alive: List<Bool>, per_cent: Int, amounts: List<Grains> }

pub spec fn Divided.is_right(self) -> Bool {
  @per_cent > 0
    and @is_alive.size == @estate.family.people.size
    and is_lawful(@amounts, @estate, @is_alive, @per_cent)
}

// Whether two amounts are the same money, though they may be counted in different grains.
pub spec fn is_same_money(
  one: Grains,
  one_per_cent: Int,
  other: Grains,
  other_per_cent: Int,
) -> Bool {
  one.value() * other_per_cent == other.value() * one_per_cent
}

// Whether `large` is `small` with more relatives named, anywhere in the family. `seats` has the
// seat in `large` for each of those in `small`.
pub spec fn has_more_relatives(large: Estate, small: Estate, seats: [Int]) -> Bool {
  (few, many) = (small.family.people, large.family.people)
  large.value == small.value
    and large.code == small.code
    and seats.size == few.size + 1
    and seats[few.size] == many.size
    and (every later in 0..seats.size {
      every earlier in 0..later { seats[earlier] < seats[later] }
    })
    and every id, person in few {
      0 <= seats[id] < many.size and is_placed_alike(person, many[seats[id]], seats)
    }
}

pub spec fn is_placed_alike(person: Person, twin: Person, seats: [Int]) -> Bool {
  twin.gift == person.gift
    and twin.is_stand_in == person.is_stand_in
    and if person.group is :children_of(head) {
      twin.group is :children_of(above) and head < seats.size and above == seats[head]
    } else {
      twin.group == person.group
    }
}

// A branch with nobody alive in it leaves every other share as it would be had the branch never
// been named, whatever its size, its place in the family or the gifts that it had.
pub proof fn dead_branches_change_nothing(small: Divided, large: Divided, seats: [Int]) {
  require small.is_right()
    and large.is_right()
    and has_more_relatives(large.estate, small.estate, seats)
  require every id, is_alive in small.is_alive { large.is_alive[seats[id]] == is_alive }
  require every id, is_alive in large.is_alive { seats.has(id) or not is_alive }
  claim every seat, amount in small.amounts {
    is_same_money(amount, small.per_cent, large.amounts[seats[seat]], large.per_cent)
  }

  prove every seat, amount in small.amounts {
    is_same_money(amount, small.per_cent, large.amounts[seats[seat]], large.per_cent)
  } by {
    seat_is_unchanged(small, large, seats, seat)
  }
}

// So naming more relatives, all of whom died earlier, doesn't change any share that's paid today.
// With more than ten unknown, that's left to a test.
pub proof fn naming_the_dead_changes_no_share(small: Report, large: Report, seats: [Int]) {
  require has_more_dead(large.estate, small.estate, seats)
  require small.unknown.size <= 10 and large.unknown.size <= 10
  claim every seat, share in small.settlement.shares {
    is_same_money(
      share.exact,
      small.settlement.per_cent.value(),
      large.settlement.shares[seats[seat]].exact,
      large.settlement.per_cent.value(),
    )
  }

  prove every seat, share in small.settlement.shares {
    is_same_money(
      share.exact,
      small.settlement.per_cent.value(),
      large.settlement.shares[seats[seat]].exact,
      large.settlement.per_cent.value(),
    )
  } by {
    share_is_no_larger(small, large, seats, seat)
    share_is_no_smaller(small, large, seats, seat)
  }
}

pub spec fn has_more_dead(large: Estate, small: Estate, seats: [Int]) -> Bool {
  has_more_relatives(large, small, seats)
    and (every id, person in small.family.people {
      large.family.people[seats[id]].fate == person.fate
    })
    and every id, person in large.family.people { seats.has(id) or person.fate == :died_earlier }
}

// A living child who has had no gift always inherits, unless a spouse's first portion is the whole
// estate, or there's no end to the other children. They have at least an equal part of all that the
// spouse leaves.
pub proof fn living_child_inherits(divided: Divided, id: Int) {
  spec estate = divided.estate
  spec people = estate.family.people
  spec case = case_of(estate, divided.is_alive, divided.per_cent)

  require divided.is_right() and 0 <= id < people.size and divided.is_alive[id]
  require people[id].group == :children and (people[id].gift else 0) == 0
  require estate.value > estate.code.rules().first_portion
    or every at, person in people { person.group != :spouse or not divided.is_alive[at] }
  require not case.has_endless(case.heads(:children))

  claim divided.amounts[id].value() > 0
  claim divided.amounts[id].value() * case.heads(:children).size
    >= case.left_for_kin(estate.value * divided.per_cent)

  spec whole = estate.value * divided.per_cent
  law.living_head_is_counted(case, id, :children)
  law.spouse_is_first_alive(case)
  prove estate.code.rules().beside_descendants.top < estate.code.rules().beside_descendants.bottom
  unfold case.spouse_part()
  prove case.spouse() is none or case.after_first_portion(whole) > 0
  law.something_is_left(case, whole)
  law.head_has_an_equal_part(case, case.heads(:children), case.left_for_kin(whole), id)
}

// So such a child is paid a share today, however the unknown survivals turn out, once the list of
// children is closed.
pub proof fn living_child_is_paid(found: Report, id: Int) {
  spec people = found.estate.family.people

  require 0 <= id < people.size and people[id].fate == :living
  require people[id].group == :children and (people[id].gift else 0) == 0
  require found.estate.value > found.estate.code.rules().first_portion
    or every person in people { person.group != :spouse or person.fate == :died_earlier }
  require every person in people { person.group != :children or not person.is_open_list() }

  claim found.settlement.shares[id].exact.value() > 0

  worst_is_right(found, id)
  living_child_inherits(worst_for(found, id), id)
}

// A living spouse is paid at least the first portion today, or the whole of a smaller estate.
pub proof fn spouse_is_paid_first(found: Report, id: Int) {
  spec estate = found.estate
  spec people = estate.family.people

  require 0 <= id < people.size and people[id].fate == :living and people[id].group == :spouse

  claim found.settlement.shares[id].exact.value()
    >= min(estate.value, estate.code.rules().first_portion) * found.settlement.per_cent.value()
  claim found.settlement.shares[id].cents >= min(estate.value, estate.code.rules().first_portion)

  spec worst = worst_for(found, id)
  worst_is_right(found, id)
  spouse_inherits(
    case_of(estate, worst.is_alive, worst.per_cent),
    estate.value * worst.per_cent,
    id,
  )
  if estate.value < estate.code.rules().first_portion { spouse_has_every_cent(found, id) }
}

// An amount is less than a dollar from the exact share, or with the box clear, less than a cent. In
// whole dollars it has no cents, unless they're just those of the estate itself.
pub proof fn is_rounded_as_asked(found: Report, seat: Seat) {
  spec (shares, per_cent) = (found.settlement.shares, found.settlement.per_cent.value())

  require seat < shares.size

  spec gap = (shares[seat].cents * per_cent - shares[seat].exact.value()).abs()
  claim gap < 100 * per_cent and (found.estate.unit == :dollar or gap < per_cent)
  claim if found.estate.unit == :dollar {
    shares[seat].cents % 100 == 0 or shares[seat].cents % 100 == found.estate.value % 100
  }

  is_whole_but_for_the_estate(found, seat)
}

// In whole dollars, an outcome gives cents to one heir at most, and only if the estate has them.
pub proof fn one_heir_has_the_cents(found: Report, outcome: Outcome, one: Seat, other: Seat) {
  require found.estate.unit == :dollar and found.settlement.outcomes.has(outcome)
  require one < outcome.cents.size and other < outcome.cents.size and outcome.cents[one] % 100 != 0
  claim found.estate.value % 100 != 0 and (other == one or outcome.cents[other] % 100 == 0)

  unfold report.is_possible(outcome, found.estate, found.settlement.per_cent)
  rounding.only_one_is_between(
    outcome.cents, outcome.division.amounts, found.settlement.per_cent, :dollar, one, other,
  )
}

// Paying in whole dollars changes nobody's exact share, and so no fraction.
pub proof fn unit_changes_no_share(one: Report, other: Report, seat: Seat) {
  require other.estate == Estate { ..one.estate, unit: other.estate.unit }
  require seat < one.settlement.shares.size
  claim is_same_money(
    one.settlement.shares[seat].exact,
    one.settlement.per_cent.value(),
    other.settlement.shares[seat].exact,
    other.settlement.per_cent.value(),
  )

  spec (was, now) = (one.settlement.per_cent.value(), other.settlement.per_cent.value())
  fewer_are_untraced(one.estate, other.estate)
  fewer_are_untraced(other.estate, one.estate)
  if one.unknown.size <= 10 {
    naming_the_dead_changes_no_share(one, other, range_list(0, one.settlement.shares.size))
  } else {
    unfold caution.is_cautious(one.settlement, one.estate)
    unfold caution.is_cautious(other.settlement, other.estate)
    caution.only_grows(one.estate, was, other.estate, now, seat)
    caution.only_grows(other.estate, now, one.estate, was, seat)
  }
}

// However many are unknown, nobody is paid more than they'd get in any outcome, either exactly or
// in cents.
pub proof fn nobody_is_overpaid(found: Report, outcome: Outcome, per_cent: Grains, seat: Int) {
  require is_sound(outcome, found.estate, per_cent) and 0 <= seat < found.settlement.shares.size
  claim is_covered(found, seat, outcome, per_cent)

  was_foreseen(found, found.estate, outcome.is_alive, outcome, per_cent, seat)
}

// Whether `real` is a way that the estate could prove to be, with every survival known and every
// list closed. Any number of others have been named, each in an open list or below another of them,
// and with any gifts. `seats` has the seat in `real` for each of the estate's.
pub spec fn could_prove_to_be(real: Divided, estate: Estate, seats: [Int]) -> Bool {
  (named, all) = (estate.family.people, real.estate.family.people)
  real.is_right()
    and has_more_relatives(real.estate, estate, seats)
    and (every id, person in all { not (person.is_stand_in and real.is_alive[id]) })
    and (every id, person in named {
      person.fate == :unknown or real.is_alive[seats[id]] == (person.fate == :living)
    })
    and every id, person in all {
      seats.has(id)
        or (person.group is :children_of(head) and not seats.has(head))
        or any at, list in named { list.is_open_list() and all[seats[at]].group == person.group }
    }
}

// The outcome that has then come true.
pub spec fn as_it_proves(real: Divided, estate: Estate, seats: [Int]) -> List<Bool> {
  case = case_of(real.estate, real.is_alive, real.per_cent)
  range_list(0, estate.family.people.size).map(id => proves_alive(case, estate, seats, id))
}

// Others are found in a list if one of them has a branch that survives.
spec fn proves_alive(real: Case, estate: Estate, seats: [Int], id: Int) -> Bool {
  twin = seats.get(id) else return false
  if estate.family.people.get(id)?.is_open_list() != true { return real.lives(twin) }

  any other, person in real.family.people {
    not seats.has(other) and real.is_in(twin, person.group) and real.survives(other)
  }
}

// Nobody, the state included, is paid more than they'd get, however many unnamed relatives are
// found. While an open list is in play that goes for their cents too, however the real share is
// rounded.
pub proof fn nobody_is_overpaid_whoever_is_found(
  found: Report,
  real: Divided,
  seats: [Int],
  seat: Seat,
) {
  spec (shares, per_cent) = (found.settlement.shares, found.settlement.per_cent.value())

  require could_prove_to_be(real, found.estate, seats) and seat < shares.size

  claim real.amounts.get(seats[seat]) is some(amount)
    and shares[seat].exact.value() * real.per_cent <= amount.value() * per_cent
    and if report.waits_on_a_list(found.estate) {
      shares[seat].cents * real.per_cent <= amount.value()
    }

  share_is_sure(found, real, seats, seat)
  if report.waits_on_a_list(found.estate) {
    is_rounded_down_for_a_list(found, seat)
    is_no_more_in_turn(
      shares[seat].cents,
      1,
      shares[seat].exact.value(),
      per_cent,
      real.amounts[seats[seat]].value(),
      real.per_cent,
    )
  }
}

// Nor does the outcome that has come true, which its release pays up to, give anyone named too
// much.
pub proof fn no_outcome_promises_too_much(sure: Divided, real: Divided, seats: [Int], seat: Seat) {
  require sure.is_right() and could_prove_to_be(real, sure.estate, seats)
  require sure.is_alive == as_it_proves(real, sure.estate, seats)
  require seat < sure.amounts.size and sure.estate.family.people.get(seat)?.is_stand_in != true

  claim real.amounts.get(seats[seat]) is some(amount)
    and sure.amounts[seat].value() * real.per_cent <= amount.value() * sure.per_cent

  outcome_is_sure(sure, real, seats, seat)
}

// While an open list is in play, every amount is rounded down.
pub proof fn is_rounded_down_for_a_list(found: Report, seat: Int) {
  spec shares = found.settlement.shares

  require report.waits_on_a_list(found.estate) and 0 <= seat < shares.size

  claim rounding.is_rounded_down(
    shares[seat].cents,
    shares[seat].exact,
    found.settlement.per_cent,
    found.estate.unit,
  )

  unfold caution.is_cautious(found.settlement, found.estate)
}

pub spec fn is_covered(found: Report, seat: Int, outcome: Outcome, per_cent: Grains) -> Bool {
  found.settlement.shares.get(seat) is some(share)
    and outcome.cents.get(seat) is some(cents)
    and outcome.division.amounts.get(seat) is some(amount)
    and share.cents <= cents
    and share.exact.value() * per_cent.value() <= amount.value() * found.settlement.per_cent.value()
}

// Whether this seat's figure comes from the rule for pools, and may be less than its least.
pub spec fn has_cautious_figure(found: Report, seat: Int) -> Bool {
  found.unknown.size > 10 and is_pooled(found.estate, seat)
}

// Nor is anyone's exact share less than it has to be. Some outcome gives them no more, or for a
// cautious figure of nothing, some outcome gives them nothing.
pub proof fn nobody_is_underpaid(found: Report, seat: Int) {
  spec exact = found.settlement.shares.get(seat)?.exact.value()

  require 0 <= seat < found.settlement.shares.size
  require not has_cautious_figure(found, seat)
    or (exact == 0 and not found.estate.family.has_open_list())

  claim any outcome in found.settlement.outcomes {
    outcome.division.amounts.get(seat)?.value() == exact
  }

  if found.unknown.size > 10 { cautious_share_is_reached(found, seat) }
}

// Someone who is told that they take nothing gets nothing in any outcome.
pub proof fn nobody_is_written_off(found: Report, outcome: Outcome, per_cent: Grains, seat: Seat) {
  require is_sound(outcome, found.estate, per_cent) and seat < found.settlement.shares.size
  require prospects.of(found, seat) == :takes_nothing
  claim outcome.division.amounts[seat].value() == 0

  prove every listed in found.settlement.outcomes {
    listed.division.amounts.get(seat)?.value() == 0
  }

  spec divided = Divided {
    estate: found.estate,
    is_alive: outcome.is_alive,
    per_cent: per_cent.value(),
    amounts: outcome.division.amounts,
  }

  if found.unknown.size <= 10 {
    news_changes_no_outcome(turned_out(found, outcome.is_alive), divided)
  } else if outcome.division.amounts[seat].value() > 0 {
    best_is_listed(found, divided, seat)
  }
}

// When there's news of any of those who were unknown, or that a list has no others, and the estate
// is settled afresh, nobody has to pay back a cent. That's however many were unknown, and still
// are, as long as it's paid in the same unit.
pub proof fn news_takes_nothing_back(before: Report, after: Report) {
  require has_news(after.estate, before.estate) and after.estate.unit == before.estate.unit
  claim every seat, share in before.settlement.shares {
    after.settlement.shares[seat].cents >= share.cents
  }

  prove every seat, share in before.settlement.shares {
    after.settlement.shares[seat].cents >= share.cents
  } by {
    spec least = after.settlement.shares[seat]
    if after.unknown.size > 10 {
      cautious_share_grows(before, after, seat)
    } else if report.waits_on_a_list(after.estate) {
      rounded_share_grows(before, after, seat)
    } else if after.settlement.outcomes.first_where(
      outcome => outcome.cents.get(seat) == some(least.cents)
    ) is some(outcome) {
      spec is_alive = report.survivors(outcome, after.estate)
      was_foreseen(before, after.estate, is_alive, outcome, after.settlement.per_cent, seat)
    }
  }
}

// Whether all that differs is that some survivals which were unknown are now known. Closing a
// list is news that its stand-in died.
pub spec fn has_news(after: Estate, before: Estate) -> Bool {
  after.value == before.value
    and after.code == before.code
    and after.family.people.size == before.family.people.size
    and every id, person in before.family.people {
      now = after.family.people[id]
      now.group == person.group
        and now.gift == person.gift
        and now.is_stand_in == person.is_stand_in
        and (now.fate == person.fate or person.fate == :unknown)
    }
}

// The interview only asks about a spouse, children, parents or siblings when one could inherit. If
// the answer names one who is living, and no unknown person turns up, they get something.
pub proof fn asks_only_about_heirs(estate: Estate, group: Group, name: Text, answered: Divided) {
  spec people = estate.family.people

  require interview.next_question(estate) == :who(group) and group is not :children_of(_)
  require group != :spouse or every person in people { person.group != :spouse }
  require answered.is_right()
    and answered.estate.value == estate.value
    and answered.estate.code == estate.code
  require answered.estate.family.people == people + [Person { name, fate: :living, group }]
  require answered.is_alive == as_known(answered.estate).is_alive

  claim answered.amounts[people.size].value() > 0

  spec case = case_of(answered.estate, answered.is_alive, answered.per_cent)
  spec whole = estate.value * answered.per_cent

  // The answer doesn't change who comes before this group, so the group is still consulted.
  other_groups_are_unchanged(as_known(estate), case, group, :spouse)
  other_groups_are_unchanged(as_known(estate), case, group, :children)
  other_groups_are_unchanged(as_known(estate), case, group, :parents)
  law.rest_scales(as_known(estate), case, estate.value)
  prove case.consults(whole, group)
  if group == :spouse {
    spouse_inherits(case, whole, people.size)
  } else {
    consulted_kin_inherit(case, estate.code, whole, people.size, group)
  }
}
