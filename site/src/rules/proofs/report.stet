part of report

proof fn are_the_untraced(estate: Estate, in_play: [Id], unknown: [Id]) {
  spec people = estate.family.people

  require in_play.all_distinct(id => id) and every id in in_play { id < people.size }
  require every id, person in people { in_play.has(id) == is_in_play(estate, person.group) }
  require is_permutation(unknown, in_play.filter(id => people[id].fate == :unknown))
  require every later in 0..unknown.size {
    every earlier in 0..later { unknown[earlier] <= unknown[later] }
  }

  claim unknown == untraced(estate)

  spec ids = untraced(estate)
  prove every id in unknown { ids.has(id) } by {
    prove in_play.has(id) and people[id].fate == :unknown
  }

  same_members_sorted(ids, unknown, (a, b) => a < b)
}

// What was settled for the family as it was asked about is right for the family as it was entered.
proof fn holds_as_entered(entered: Estate, asked: Estate, found: Settlement) {
  require is_as_asked(asked, entered) and covers(found.outcomes, asked.family.people)
  require every outcome in found.outcomes { is_sound(outcome, asked, found.per_cent) }
  claim weighs_every_way(found, entered)
  claim every outcome in found.outcomes { is_possible(outcome, entered, found.per_cent) }
  claim asked.family.has_open_list() == waits_on_a_list(entered)
  claim outcomes.unknown_ids(asked.family.people) == untraced(entered)
  claim if untraced(entered).size == 0 { outcomes.is_all_known(asked.family.people) }

  prove every outcome in found.outcomes { is_possible(outcome, entered, found.per_cent) } by {
    is_possible_as_entered(entered, asked, outcome, found.per_cent)
  }

  prove every is_alive: List<Bool> {
    if could_be(is_alive, entered.family.people) {
      any outcome in found.outcomes { stands_for(outcome, is_alive, entered, found.per_cent) }
    }
  } by {
    spec supposed = in_play_only(is_alive, entered)
    if found.outcomes.first_where(outcome => outcome.is_alive == supposed) is some(outcome) {
      unasked_change_nothing(
        entered,
        asked,
        is_alive,
        outcome.division.amounts,
        found.per_cent.value(),
      )
    }
  }
}

pub proof fn is_possible_as_entered(
  entered: Estate,
  asked: Estate,
  outcome: Outcome,
  per_cent: Grains,
) {
  require is_as_asked(asked, entered) and is_sound(outcome, asked, per_cent)
  claim is_possible(outcome, entered, per_cent)

  spec is_alive = survivors(outcome, entered)
  unasked_change_nothing(entered, asked, is_alive, outcome.division.amounts, per_cent.value())
}

proof fn is_within_each_outcome(estate: Estate, found: Settlement) {
  require caution.is_cautious(found, estate) and caution.adds_up(found, estate)
  claim found.per_cent.value() > 0 and found.outcomes.size > 0
  claim found.shares.size == estate.family.people.size + 1
  claim found.held.cents >= 0 and found.held.exact.value() >= 0
  claim every share in found.shares {
    share.cents >= 0 and is_rounding_of(share.cents, share.exact, found.per_cent, estate.unit)
  }

  claim every id, person in estate.family.people {
    person.fate == :living or is_nothing(found.shares[id])
  }

  claim every outcome in found.outcomes {
    every at, share in found.shares { settlement.is_within_outcome(share, at, outcome) }
  }

  prove every outcome in found.outcomes {
    every at, share in found.shares {
      settlement.is_within_outcome(share, at, outcome) and share.cents >= 0
    }
  } by {
    share_is_within(estate, found, outcome, at)
  }

  spec worst = found.outcomes[0]
  unfold is_possible(worst, estate, found.per_cent)

  settlement.sums_are_within(found.shares, worst.cents, worst.division.amounts)
}

proof fn share_is_within(estate: Estate, found: Settlement, outcome: Outcome, seat: Seat) {
  require caution.is_cautious(found, estate) and is_possible(outcome, estate, found.per_cent)
  require seat < found.shares.size
  claim settlement.is_within_outcome(found.shares[seat], seat, outcome)
    and found.shares[seat].cents >= 0

  spec (per_cent, share) = (found.per_cent, found.shares[seat])
  spec case = case_of(estate, survivors(outcome, estate), per_cent.value())
  unfold caution.is_cautious(found, estate)
  unfold is_possible(outcome, estate, per_cent)
  unfold is_lawful(outcome.division.amounts, estate, case.is_alive, per_cent.value())
  caution.is_safe(estate, per_cent.value(), case, seat)
}

// It makes no difference whether those who aren't in play are alive.
pub proof fn unasked_change_nothing(
  entered: Estate,
  asked: Estate,
  is_alive: [Bool],
  amounts: [Grains],
  per_cent: Int,
) {
  require is_as_asked(asked, entered) and could_be(is_alive, entered.family.people) and per_cent > 0
  require is_lawful(amounts, asked, in_play_only(is_alive, entered), per_cent)
  claim is_lawful(amounts, entered, is_alive, per_cent)

  spec people = entered.family.people
  spec whole = entered.value * per_cent
  spec pair = Pair {
    a: case_of(asked, in_play_only(is_alive, entered), per_cent),
    b: case_of(entered, is_alive, per_cent),
    to: range_list(0, people.size + 1),
    matters: people.map(person => is_in_play(entered, person.group)),
    factor: 1,
  }

  prove every id in 0..people.size {
    if pair.is_reached(id) { pair.is_alike_at(id) }
  } by {
    person_is_alike(pair, entered, id)
  }

  top_groups_agree(pair, entered)
  pairing.divide_alike(pair, whole, 0)
  prove every seat in 0..amounts.size { pair.b.due(whole, seat) == pair.a.due(whole, seat) } by {
    pairing.divide_alike(pair, whole, seat)
  }
}

// Whether `b` is one way that the estate could turn out, and `a` is the same but with everyone dead
// who isn't in play.
spec fn is_masked(pair: Pair, entered: Estate) -> Bool {
  (a, b, people) = (pair.a, pair.b, entered.family.people)
  pair.factor == 1
    and a.per_cent == b.per_cent > 0
    and a.rules == b.rules
    and b.rules == entered.code.rules()
    and b.family == entered.family
    and a.size() == people.size
    and every id, person in people {
      pair.seat(id) == id
        and pair.is_reached(id) == is_in_play(entered, person.group)
        and a.family.people[id].group == person.group
        and a.family.people[id].gift == person.gift
        and a.family.people[id].is_stand_in == person.is_stand_in
        and a.lives(id) == (pair.is_reached(id) and b.lives(id))
        and (person.fate != :living or b.lives(id))
    }
}

// The highest living person in a branch that's in play is in play too.
proof fn line_is_alike(pair: Pair, entered: Estate, id: Int) {
  require is_masked(pair, entered) and pair.is_reached(id)
  decreases pair.a.size() - id
  claim pair.a.survives(id) == pair.b.survives(id)
  claim if as_known(entered).survives(id) { pair.a.survives(id) }

  if not pair.b.lives(id) {
    prove every child in id + 1..pair.a.size() {
      if pair.b.is_child(child, id) {
        pair.a.survives(child) == pair.b.survives(child)
          and (pair.a.survives(child) or not as_known(entered).survives(child))
      }
    } by {
      line_is_alike(pair, entered, child)
    }
  }
}

proof fn person_is_alike(pair: Pair, entered: Estate, id: Int) {
  spec a = pair.a
  spec b = pair.b

  require is_masked(pair, entered) and pair.is_reached(id)

  claim pair.is_alike_at(id)

  if not a.lives(id) {
    prove every child in 0..a.size() {
      if a.is_child(child, id) {
        pair.is_reached(child) and a.survives(child) == b.survives(child)
      }
    } by {
      line_is_alike(pair, entered, child)
    }

    filter_same(
      range_list(0, a.size()),
      child => a.is_child(child, id) and a.survives(child),
      child => b.is_child(child, id) and b.survives(child),
    )
  }
}

proof fn group_is_alike(pair: Pair, entered: Estate, group: Group) {
  spec a = pair.a
  spec b = pair.b
  spec known = as_known(entered)

  require is_masked(pair, entered)

  claim if is_in_play(entered, group) {
    pair.are_twins(a.heads(group), b.heads(group)) and (a.has(group) or not known.has(group))
  }

  if is_in_play(entered, group) {
    prove every id in 0..a.size() {
      if a.is_in(id, group) {
        a.survives(id) == b.survives(id) and (a.survives(id) or not known.survives(id))
      }
    } by {
      line_is_alike(pair, entered, id)
    }

    filter_same(
      range_list(0, a.size()),
      id => a.is_in(id, group) and a.survives(id),
      id => b.is_in(id, group) and b.survives(id),
    )
  }
}

// More survivors can only rule more groups out, so any group that's consulted is in play.
proof fn top_groups_agree(pair: Pair, entered: Estate) {
  spec whole = entered.value * pair.a.per_cent

  require is_masked(pair, entered)

  claim pair.agrees_on(whole, :spouse) and pair.agrees_on(whole, :children)
  claim pair.agrees_on(whole, :parents) and pair.agrees_on(whole, :siblings)

  group_is_alike(pair, entered, :spouse)
  group_is_alike(pair, entered, :children)
  group_is_alike(pair, entered, :parents)
  group_is_alike(pair, entered, :siblings)
}

// Every outcome pays each seat at least its share, and pays nothing to those who aren't listed.
pub proof fn listed_seats_have_it_all(found: Report, seats: [Seat], outcome: Outcome) {
  spec shares = found.settlement.shares

  require has_each_seat_once(seats, found.estate) and found.settlement.outcomes.has(outcome)

  claim outcome.cents.size == shares.size == outcome.division.amounts.size
    and outcome.cents.sum() == found.estate.value
  claim every seat, share in shares { share.cents <= outcome.cents[seat] }
  claim every seat, share in shares {
    seats.has(seat) or (outcome.cents[seat] == 0 and is_nothing(share))
  }

  prove is_possible(outcome, found.estate, found.settlement.per_cent)
  prove every seat, share in shares { settlement.is_within_outcome(share, seat, outcome) }
  prove every seat in 0..shares.size {
    seats.has(seat) or outcome.division.amounts[seat].value() == 0
  }

  prove every seat, share in shares { share.exact.value() >= 0 } by {
    share_is_not_negative(found, seat)
  }
}

proof fn share_is_not_negative(found: Report, seat: Seat) {
  require seat < found.settlement.shares.size
  claim found.settlement.shares[seat].exact.value() >= 0

  if found.unknown.size > 10 { unfold caution.is_cautious(found.settlement, found.estate) }
}

// If some seats have all of something between them, their amounts add up to the total.
pub proof fn sum_over_seats(seats: [Seat], amounts: [Int]) {
  require seats.all_distinct(seat => seat) and every seat in seats { seat < amounts.size }
  require every seat, amount in amounts { seats.has(seat) or amount == 0 }
  decreases seats.size
  claim seats.sum(seat => amounts.get(seat) else 0) == amounts.sum()

  if seats.first() is some(first) {
    spec others = amounts[..first] + [0] + amounts[first + 1..]
    sum_over_seats(seats[1..], others)
  }
}

// If the exact shares make the whole, every outcome has those same shares, and so the same cents.
proof fn no_cent_is_held(found: Report) {
  spec (shares, all) = (found.settlement.shares, found.settlement.outcomes)

  require found.unknown.size <= 10 and found.settlement.held.exact.value() == 0
  require not waits_on_a_list(found.estate)

  claim found.settlement.held.cents == 0

  prove every seat, share in shares { all[0].cents.get(seat) == some(share.cents) } by {
    if all.first_where(outcome => outcome.cents.get(seat) == some(share.cents)) is some(outcome) {
      have_the_same_cents(found, outcome, all[0])
    }
  }

  has_just_the_shares(found, all[0])
  prove shares.map(share => share.cents) == all[0].cents
}

proof fn have_the_same_cents(found: Report, one: Outcome, other: Outcome) {
  spec per_cent = found.settlement.per_cent

  require found.settlement.held.exact.value() == 0
    and found.settlement.outcomes.has(one)
    and found.settlement.outcomes.has(other)

  claim one.cents == other.cents

  has_just_the_shares(found, one)
  has_just_the_shares(found, other)
  rounding.is_fair_in_any_grains(
    one.cents, one.division.amounts, per_cent, other.division.amounts, per_cent, found.estate.unit,
  )
  rounding.one_way_is_fair(
    one.cents, other.cents, other.division.amounts, per_cent, found.estate.unit,
  )
}

proof fn has_just_the_shares(found: Report, outcome: Outcome) {
  spec (shares, amounts) = (found.settlement.shares, outcome.division.amounts)

  require found.settlement.held.exact.value() == 0 and found.settlement.outcomes.has(outcome)

  claim outcomes.is_paid_in_full(outcome, found.estate, found.settlement.per_cent)
  claim amounts.size == shares.size
    and every seat, share in shares { amounts[seat].value() == share.exact.value() }

  prove is_possible(outcome, found.estate, found.settlement.per_cent)
  rounding.is_no_less(
    shares.map(share => share.exact.value()),
    amounts.map(amount => amount.value()),
  )
}

// Those who are listed and have a share have every cent that's paid.
pub proof fn heirs_have_every_cent(found: Report, seats: [Seat], heirs: [Seat]) {
  spec shares = found.settlement.shares

  require has_each_seat_once(seats, found.estate)
  require heirs == seats.filter(seat => shares[seat].exact.value() != 0)

  claim heirs.sum(seat => shares[seat].cents) + found.settlement.held.cents == found.estate.value

  spec cents = shares.map(share => share.cents)
  listed_seats_have_it_all(found, seats, found.settlement.outcomes[0])
  prove every seat, share in shares { heirs.has(seat) or share.cents == 0 }
  sum_over_seats(heirs, cents)
  sum_same(heirs, seat => shares[seat].cents, seat => cents.get(seat) else 0)
}

// If one exact share is the whole estate, the others are nothing, and aren't rounded up.
pub proof fn one_share_has_every_cent(found: Report, seat: Seat) {
  spec shares = found.settlement.shares

  require seat < shares.size
    and shares[seat].exact.value() >= found.estate.value * found.settlement.per_cent.value()

  claim shares[seat].cents + found.settlement.held.cents == found.estate.value

  prove every at, share in shares { share.exact.value() >= 0 } by {
    share_is_not_negative(found, at)
  }

  prove every at, share in shares { at == seat or share.exact.value() == 0 }
  prove every at, share in shares { at == seat or share.cents == 0 }
}
