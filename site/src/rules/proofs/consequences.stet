part of consequences

// Both are compared in grains that are fine enough for either.
proof fn seat_is_unchanged(small: Divided, large: Divided, seats: [Int], seat: Int) {
  require small.is_right()
    and large.is_right()
    and has_more_relatives(large.estate, small.estate, seats)
  require every id, is_alive in small.is_alive { large.is_alive[seats[id]] == is_alive }
  require every id, is_alive in large.is_alive { seats.has(id) or not is_alive }
  require 0 <= seat < small.amounts.size
  claim is_same_money(
    small.amounts[seat],
    small.per_cent,
    large.amounts[seats[seat]],
    large.per_cent,
  )

  spec fine = case_of(large.estate, large.is_alive, large.per_cent * small.per_cent)
  spec pair = Pair {
    a: case_of(small.estate, small.is_alive, small.per_cent),
    b: fine,
    to: seats,
    matters: small.is_alive.map(_ => true),
    factor: large.per_cent,
  }

  padding_changes_nothing(pair, small.estate.value * small.per_cent, seat)
  finer_grains_change_nothing(
    case_of(large.estate, large.is_alive, large.per_cent),
    small.per_cent,
    large.estate.value * large.per_cent,
    seats[seat],
  )
}

pub proof fn finer_grains_change_nothing(case: Case, factor: Int, whole: Int, seat: Int) {
  spec fine = Case { ..case, per_cent: case.per_cent * factor }

  require case.per_cent > 0
    and factor > 0
    and whole >= 0
    and 0 <= seat <= case.size()
    and case.is_even(whole)
  require case.is_alive.size == case.size()

  claim fine.is_even(factor * whole)
  claim fine.left_for_kin(factor * whole) == factor * case.left_for_kin(whole)
  claim fine.due(factor * whole, seat) == factor * case.due(whole, seat)

  spec pair = Pair {
    a: case,
    b: fine,
    to: range_list(0, case.size() + 1),
    matters: case.is_alive.map(_ => true),
    factor,
  }

  padding_changes_nothing(pair, whole, seat)
}

// Whether the second case is the first, with some dead people added.
spec fn is_padded(pair: Pair) -> Bool {
  (a, b) = (pair.a, pair.b)
  pair.factor > 0
    and a.per_cent > 0
    and b.per_cent == pair.factor * a.per_cent
    and a.rules == b.rules
    and pair.is_in_order()
    and (every id in 0..a.size() {
      pair.is_reached(id)
        and b.lives(pair.to[id]) == a.lives(id)
        and is_placed_alike(a.family.people[id], b.family.people[pair.to[id]], pair.to)
    })
    and every id in 0..b.size() { pair.to.has(id) or not b.lives(id) }
}

proof fn padding_changes_nothing(pair: Pair, whole: Int, seat: Int) {
  require is_padded(pair) and whole >= 0 and 0 <= seat <= pair.a.size() and pair.a.is_even(whole)
  claim pair.b.is_even(pair.factor * whole)
  claim pair.b.left_for_kin(pair.factor * whole) == pair.factor * pair.a.left_for_kin(whole)
  claim pair.b.due(pair.factor * whole, pair.to[seat]) == pair.factor * pair.a.due(whole, seat)

  prove every id in 0..pair.a.size() { pair.is_alike_at(id) } by { children_are_twins(pair, id) }

  // Each of the top groups has the same surviving branches in both.
  groups_are_twins(pair, :spouse)
  groups_are_twins(pair, :children)
  groups_are_twins(pair, :parents)
  groups_are_twins(pair, :siblings)
  pairing.divide_alike(pair, whole, seat)
}

// Only someone who is in both has a branch that survives.
proof fn added_lines_are_dead(pair: Pair, id: Int) {
  require is_padded(pair) and 0 <= id < pair.b.size() and not pair.to.has(id)
  decreases pair.b.size() - id
  claim not pair.b.survives(id)

  prove every child in id + 1..pair.b.size() {
    not (pair.b.is_child(child, id) and pair.b.survives(child))
  } by {
    if not pair.to.has(child) { added_lines_are_dead(pair, child) }
  }
}

proof fn lines_are_alike(pair: Pair, id: Int) {
  spec a = pair.a
  spec b = pair.b

  require is_padded(pair) and 0 <= id < a.size()
  decreases a.size() - id

  claim b.survives(pair.to[id]) == a.survives(id)

  prove every child in id + 1..a.size() { b.survives(pair.to[child]) == a.survives(child) } by {
    lines_are_alike(pair, child)
  }

  prove every child in 0..b.size() { pair.to.has(child) or not b.survives(child) } by {
    added_lines_are_dead(pair, child)
  }
}

proof fn children_are_twins(pair: Pair, head: Int) {
  spec a = pair.a
  spec b = pair.b

  require is_padded(pair) and 0 <= head < a.size()

  claim pair.are_twins(a.heads_below(head), b.heads_below(pair.to[head]))

  spec twin = pair.to[head]
  prove every id in 0..a.size() { b.survives(pair.to[id]) == a.survives(id) } by {
    lines_are_alike(pair, id)
  }

  prove every id in 0..b.size() { pair.to.has(id) or not b.survives(id) } by {
    added_lines_are_dead(pair, id)
  }

  filters_are_twins(
    pair,
    a.size(),
    id => a.is_child(id, head) and a.survives(id),
    id => b.is_child(id, twin) and b.survives(id),
  )
}

proof fn groups_are_twins(pair: Pair, group: Group) {
  spec a = pair.a
  spec b = pair.b

  require is_padded(pair) and group is not :children_of(_)

  claim pair.are_twins(a.heads(group), b.heads(group))

  prove every id in 0..a.size() { b.survives(pair.to[id]) == a.survives(id) } by {
    lines_are_alike(pair, id)
  }

  prove every id in 0..b.size() { pair.to.has(id) or not b.survives(id) } by {
    added_lines_are_dead(pair, id)
  }

  filters_are_twins(
    pair,
    a.size(),
    id => a.is_in(id, group) and a.survives(id),
    id => b.is_in(id, group) and b.survives(id),
  )
}

pub proof fn filters_are_twins(
  pair: Pair,
  count: Int,
  here: fn(Int) -> Bool,
  there: fn(Int) -> Bool,
) {
  require pair.is_in_order() and 0 <= count <= pair.a.size()
  require every id in 0..pair.a.size() { pair.is_reached(id) and there(pair.to[id]) == here(id) }
  require every id in 0..pair.b.size() { pair.to.has(id) or not there(id) }
  decreases count
  claim pair.are_twins(
    range_list(0, count).filter(here),
    range_list(0, pair.to[count]).filter(there),
  )

  spec from = if count == 0 { 0 } else { pair.to[count - 1] + 1 }
  prove every id in from..pair.to[count] { not pair.to.has(id) }
  filter_none(range_list(from, pair.to[count]), there)
  range_list_join(0, from, pair.to[count])
  prove range_list(0, pair.to[count]).filter(there) == range_list(0, from).filter(there)
  if count > 0 { filters_are_twins(pair, count - 1, here, there) }
}

// Whether `after` has one more person than `before`, who is in one of the four top groups.
spec fn has_newcomer(before: Case, after: Case, group: Group) -> Bool {
  group is not :children_of(_)
    and after.size() == before.size() + 1
    and after.is_in(before.size(), group)
    and every id, person in before.family.people {
      after.family.people[id].group == person.group and after.lives(id) == before.lives(id)
    }
}

proof fn other_groups_are_unchanged(before: Case, after: Case, group: Group, other: Group) {
  require has_newcomer(before, after, group)
  claim other == group or after.heads(other) == before.heads(other)

  prove every id in 0..before.size() { after.survives(id) == before.survives(id) } by {
    line_is_unchanged(before, after, group, id)
  }

  filter_same(
    range_list(0, before.size()),
    id => before.is_in(id, other) and before.survives(id),
    id => after.is_in(id, other) and after.survives(id),
  )
}

proof fn line_is_unchanged(before: Case, after: Case, group: Group, id: Int) {
  require has_newcomer(before, after, group) and 0 <= id < before.size()
  decreases before.size() - id
  claim after.survives(id) == before.survives(id)

  prove every child in id + 1..before.size() {
    after.survives(child) == before.survives(child)
  } by {
    line_is_unchanged(before, after, group, child)
  }
}

proof fn spouse_inherits(case: Case, whole: Int, id: Int) {
  require case.per_cent > 0 and whole > 0 and case.is_even(whole)
  require case.is_in(id, :spouse)
    and case.lives(id)
    and every other in 0..case.size() { other == id or not case.is_in(other, :spouse) }
  claim case.due(whole, id) > 0
  claim case.due(whole, id) >= min(whole, case.rules.first_portion * case.per_cent)

  spec left = case.left_for_kin(whole)
  law.living_head_is_counted(case, id, :spouse)
  prove case.spouse() == some(id)

  law.nobody_pays(case, case.nearest(), left, id)
}

proof fn consulted_kin_inherit(case: Case, code: Code, whole: Int, id: Int, group: Group) {
  require case.per_cent > 0 and whole > 0 and case.is_even(whole) and case.rules == code.rules()
  require group != :spouse and case.consults(whole, group)
  require case.is_in(id, group) and case.lives(id) and case.gift(id) == 0
  require not case.has_endless(case.heads(group))
  claim case.due(whole, id) > 0

  spec left = case.left_for_kin(whole)
  law.living_head_is_counted(case, id, group)

  law.something_is_left(case, whole)

  // Their group shares half of what's left, or else all of it.
  if case.is_halved() {
    law.head_has_an_equal_part(case, case.heads(group), left / 2, id)
    law.nobody_pays(case, case.heads(:parents), left / 2, id)
    law.nobody_pays(case, case.heads(:siblings), left / 2, id)
  } else {
    law.head_has_an_equal_part(case, case.heads(group), left, id)
  }
}

spec fn in_outcome(found: Report, outcome: Outcome, is_alive: [Bool]) -> Divided {
  Divided {
    estate: found.estate,
    is_alive,
    per_cent: found.settlement.per_cent.value(),
    amounts: outcome.division.amounts,
  }
}

// A way that things could turn out in which this seat gets no more than it's paid today.
spec fn worst_for(found: Report, seat: Int) -> Divided {
  least = found.settlement.shares.get(seat)?.exact.value()
  outcome = found.settlement.outcomes.first_where(
    outcome => outcome.division.amounts.get(seat)?.value() == least
  ) else return Divided { estate: found.estate, is_alive: [], per_cent: 0, amounts: [] }
  in_outcome(found, outcome, report.survivors(outcome, found.estate))
}

proof fn worst_is_right(found: Report, seat: Int) {
  spec worst = worst_for(found, seat)

  require 0 <= seat < found.settlement.shares.size and not has_cautious_figure(found, seat)

  claim worst.is_right()
    and worst.estate == found.estate
    and could_be(worst.is_alive, found.estate.family.people)
  claim worst.per_cent == found.settlement.per_cent.value()
    and worst.amounts.size == found.settlement.shares.size
  claim worst.amounts[seat].value() == found.settlement.shares[seat].exact.value()

  nobody_is_underpaid(found, seat)
}

// The division if these are the people who prove to be alive.
spec fn turned_out(found: Report, is_alive: [Bool]) -> Divided {
  outcome = found.settlement.outcomes.first_where(
    outcome => report.stands_for(outcome, is_alive, found.estate, found.settlement.per_cent)
  ) else return Divided { estate: found.estate, is_alive: [], per_cent: 0, amounts: [] }
  in_outcome(found, outcome, is_alive)
}

proof fn turns_out_no_worse(found: Report, is_alive: [Bool], seat: Int) {
  spec divided = turned_out(found, is_alive)

  require found.unknown.size <= 10
    and could_be(is_alive, found.estate.family.people)
    and 0 <= seat < found.settlement.shares.size

  claim divided.is_right() and divided.estate == found.estate and divided.is_alive == is_alive
  claim divided.per_cent == found.settlement.per_cent.value()
    and divided.amounts.size == found.settlement.shares.size
  claim divided.amounts[seat].value() >= found.settlement.shares[seat].exact.value()
}

proof fn share_is_no_larger(small: Report, large: Report, seats: [Int], seat: Int) {
  require has_more_dead(large.estate, small.estate, seats)
    and 0 <= seat < small.settlement.shares.size
  require small.unknown.size <= 10 and large.unknown.size <= 10
  claim large.settlement.shares[seats[seat]].exact.value() * small.settlement.per_cent.value()
    <= small.settlement.shares[seat].exact.value() * large.settlement.per_cent.value()

  spec worst = worst_for(small, seat)
  worst_is_right(small, seat)
  spec is_alive = range_list(0, large.estate.family.people.size)
    .map(id => seats.find(id) is some(at) and worst.is_alive.get(at) == true)
  prove every id, lives in worst.is_alive {
    seats.find(seats[id]) == some(id) and is_alive[seats[id]] == lives
  }

  prove could_be(is_alive, large.estate.family.people)
  turns_out_no_worse(large, is_alive, seats[seat])
  seat_is_unchanged(worst, turned_out(large, is_alive), seats, seat)
}

proof fn share_is_no_smaller(small: Report, large: Report, seats: [Int], seat: Int) {
  require has_more_dead(large.estate, small.estate, seats)
    and 0 <= seat < small.settlement.shares.size
  require small.unknown.size <= 10 and large.unknown.size <= 10
  claim large.settlement.shares[seats[seat]].exact.value() * small.settlement.per_cent.value()
    >= small.settlement.shares[seat].exact.value() * large.settlement.per_cent.value()

  spec worst = worst_for(large, seats[seat])
  worst_is_right(large, seats[seat])
  spec is_alive = seats[..seats.size - 1].map(id => worst.is_alive.get(id) == true)
  turns_out_no_worse(small, is_alive, seat)
  seat_is_unchanged(turned_out(small, is_alive), worst, seats, seat)
}

// Each outcome that's still possible after some news was allowed for before, down to its odd cents.
proof fn was_foreseen(
  before: Report,
  after: Estate,
  is_alive: [Bool],
  outcome: Outcome,
  grains: Grains,
  seat: Int,
) {
  require has_news(after, before.estate) and could_be(is_alive, after.family.people)
  require after.unit == before.estate.unit
  require grains.value() > 0
    and is_lawful(outcome.division.amounts, after, is_alive, grains.value())
  require outcomes.is_paid_in_full(outcome, after, grains)
  require 0 <= seat < before.settlement.shares.size
  claim is_covered(before, seat, outcome, grains)

  spec (estate, per_cent) = (before.estate, before.settlement.per_cent)
  spec (share, amounts) = (before.settlement.shares[seat], outcome.division.amounts)
  prove could_be(is_alive, estate.family.people)

  if before.unknown.size > 10 {
    unfold caution.is_cautious(before.settlement, estate)
    unfold is_lawful(amounts, after, is_alive, grains.value())
    caution.is_safe(estate, per_cent.value(), case_of(after, is_alive, grains.value()), seat)
    caution.rounds_no_higher(
      share.cents,
      share.exact,
      per_cent,
      outcome.cents[seat],
      amounts[seat],
      grains,
      after.unit,
    )
  } else if before.settlement.outcomes.first_where(
    earlier => report.stands_for(earlier, is_alive, estate, per_cent)
  ) is some(earlier) {
    prove outcomes.is_paid_in_full(earlier, estate, per_cent)

    news_changes_no_outcome(in_outcome(before, earlier, is_alive), Divided {
      estate: after,
      is_alive,
      per_cent: grains.value(),
      amounts,
    })

    rounding.is_fair_in_any_grains(
      earlier.cents, earlier.division.amounts, per_cent, amounts, grains, after.unit,
    )
    rounding.one_way_is_fair(earlier.cents, outcome.cents, amounts, grains, after.unit)
    prove settlement.is_within_outcome(share, seat, earlier)
  }
}

proof fn cautious_share_grows(before: Report, after: Report, seat: Int) {
  require has_news(after.estate, before.estate) and after.unknown.size > 10
  require after.estate.unit == before.estate.unit
  require 0 <= seat < before.settlement.shares.size
  claim before.settlement.shares[seat].cents <= after.settlement.shares[seat].cents

  spec (was, now) = (before.settlement, after.settlement)
  fewer_are_untraced(before.estate, after.estate)
  unfold caution.is_cautious(was, before.estate)
  unfold caution.is_cautious(now, after.estate)
  caution.only_grows(before.estate, was.per_cent.value(), after.estate, now.per_cent.value(), seat)
  caution.rounds_no_higher(
    was.shares[seat].cents,
    was.shares[seat].exact,
    was.per_cent,
    now.shares[seat].cents,
    now.shares[seat].exact,
    now.per_cent,
    after.estate.unit,
  )
}

// A list that's still open in play was before, so both shares are rounded down.
proof fn rounded_share_grows(before: Report, after: Report, seat: Int) {
  require has_news(after.estate, before.estate) and after.unknown.size <= 10
  require after.estate.unit == before.estate.unit
  require report.waits_on_a_list(after.estate) and 0 <= seat < before.settlement.shares.size
  claim before.settlement.shares[seat].cents <= after.settlement.shares[seat].cents

  spec (was, now) = (before.settlement, after.settlement)
  prove every person in after.estate.family.people {
    if is_in_play(after.estate, person.group) { is_in_play(before.estate, person.group) }
  } by {
    was_in_play(before.estate, after.estate, person.group)
  }

  is_rounded_down_for_a_list(before, seat)
  if now.outcomes.first_where(it => it.division.amounts.get(seat) == now.shares[seat].exact)
      is some(outcome) {
    was_foreseen(
      before,
      after.estate,
      report.survivors(outcome, after.estate),
      outcome,
      now.per_cent,
      seat,
    )
    caution.rounds_no_higher(
      was.shares[seat].cents,
      was.shares[seat].exact,
      was.per_cent,
      now.shares[seat].cents,
      now.shares[seat].exact,
      now.per_cent,
      after.estate.unit,
    )
  }
}

proof fn fewer_are_untraced(before: Estate, after: Estate) {
  require has_news(after, before)
  claim report.untraced(after).size <= report.untraced(before).size

  prove every id in report.untraced(after) { report.untraced(before).has(id) } by {
    was_in_play(before, after, after.family.people[id].group)
  }

  pigeonhole(report.untraced(after), id => id, report.untraced(before))
}

proof fn was_in_play(before: Estate, after: Estate, group: Group) {
  require has_news(after, before) and is_in_play(after, group)
  decreases interview.depth_bound(group)
  claim is_in_play(before, group)

  if group is :children_of(head) {
    was_in_play(before, after, after.family.people[head].group)
  } else {
    crowding.heads_are_within(as_known(before), as_known(after), :spouse)
    crowding.heads_are_within(as_known(before), as_known(after), :children)
    crowding.heads_are_within(as_known(before), as_known(after), :parents)
  }
}

// The worst for someone living is that everyone unknown is too, and for anyone else that nobody is.
proof fn cautious_share_is_reached(found: Report, seat: Int) {
  spec exact = found.settlement.shares.get(seat)?.exact.value()

  require found.unknown.size > 10 and 0 <= seat < found.settlement.shares.size
  require not is_pooled(found.estate, seat)
    or (exact == 0 and not found.estate.family.has_open_list())

  claim any outcome in found.settlement.outcomes {
    outcome.division.amounts.get(seat)?.value() == exact
  }

  spec (estate, per_cent, all) =
    (found.estate, found.settlement.per_cent, found.settlement.outcomes)
  spec size = estate.family.people.size
  unfold caution.is_cautious(found.settlement, estate)
  prove exact == caution.safe_due(estate, per_cent.value(), seat)
  if seat == size or as_known(estate).lives(seat) {
    spec case = caution.crowded(estate, per_cent.value())
    if is_pooled(estate, seat) and case.due(estate.value * per_cent.value(), seat) > 0 {
      caution.is_something(estate, per_cent.value(), seat)
    }
  } else {
    if all.first_where(
      outcome => report.stands_for(outcome, caution.alone(estate.family, size), estate, per_cent)
    ) is some(outcome) {
      prove outcomes.is_paid_in_full(outcome, estate, per_cent)
      prove outcome.division.amounts.get(seat)?.value() == 0
    }
  }
}

proof fn best_is_listed(found: Report, divided: Divided, seat: Int) {
  spec (estate, per_cent) = (found.estate, found.settlement.per_cent)

  require found.unknown.size > 10 and 0 <= seat < found.settlement.shares.size
  require divided.is_right()
    and divided.estate == estate
    and could_be(divided.is_alive, estate.family.people)
  require seat == divided.is_alive.size or divided.is_alive[seat]
  require not found.is_stand_in(seat)
  require divided.amounts.get(seat) is some(amount) and amount.value() > 0

  claim any outcome in found.settlement.outcomes {
    outcome.division.amounts.get(seat) is some(amount) and amount.value() > 0
  }

  spec is_alive = caution.alone(estate.family, seat)
  unfold caution.is_cautious(found.settlement, estate)
  prove found.settlement.shares[seat].cents >= 0
  prove any outcome in found.settlement.outcomes {
    report.stands_for(outcome, is_alive, estate, per_cent)
  }

  if found.settlement.outcomes.first_where(
    outcome => report.stands_for(outcome, is_alive, estate, per_cent)
  ) is some(outcome) {
    unfold is_lawful(outcome.division.amounts, estate, is_alive, per_cent.value())
    unfold is_lawful(divided.amounts, estate, divided.is_alive, divided.per_cent)
    caution.gets_something_alone(
      case_of(estate, is_alive, per_cent.value()),
      case_of(estate, divided.is_alive, divided.per_cent),
      estate,
      seat,
    )
    prove outcome.division.amounts[seat].value() > 0
  }
}

proof fn news_changes_no_outcome(before: Divided, after: Divided) {
  require before.is_right()
    and after.is_right()
    and has_news(after.estate, before.estate)
    and before.is_alive == after.is_alive
  claim after.amounts.size == before.amounts.size
  claim every seat, amount in before.amounts {
    is_same_money(amount, before.per_cent, after.amounts[seat], after.per_cent)
  }

  spec seats = range_list(0, before.is_alive.size + 1)
  dead_branches_change_nothing(before, after, seats)
}

// The outcome that has come true, in grains that are fine enough for it.
spec fn stood_in(real: Divided, estate: Estate, seats: [Int]) -> Case {
  per_cent = real.per_cent * estate.code.rules().beside_descendants.bottom
  case_of(estate, as_it_proves(real, estate, seats), per_cent)
}

proof fn is_stood_in(real: Divided, estate: Estate, seats: [Int]) {
  require could_prove_to_be(real, estate, seats)

  spec case = stood_in(real, estate, seats)
  claim could_be(case.is_alive, estate.family.people)
  claim finding.is_filled_in(Pair {
    a: case,
    b: case_of(real.estate, real.is_alive, case.per_cent),
    to: seats,
    matters: case.is_alive.map(_ => true),
    factor: 1,
  })

  spec fine = case_of(real.estate, real.is_alive, case.per_cent)
  spec coarse = case_of(real.estate, real.is_alive, real.per_cent)
  prove every id in 0..fine.size() { fine.survives(id) == coarse.survives(id) } by {
    crowding.line_survives(fine, coarse, id)
    crowding.line_survives(coarse, fine, id)
  }
}

proof fn stand_ins_leave_no_more(real: Divided, estate: Estate, seats: [Int], seat: Int) {
  require could_prove_to_be(real, estate, seats) and 0 <= seat <= estate.family.people.size
  require estate.family.people.get(seat)?.is_stand_in != true

  spec case = stood_in(real, estate, seats)
  spec whole = estate.value * case.per_cent
  claim could_be(case.is_alive, estate.family.people) and case.per_cent > 0 and case.is_even(whole)
  claim real.amounts.get(seats[seat]) is some(amount)
    and case.due(whole, seat) * real.per_cent <= amount.value() * case.per_cent

  spec least = estate.code.rules().beside_descendants
  spec coarse = case_of(real.estate, real.is_alive, real.per_cent)
  spec pair = Pair {
    a: case,
    b: case_of(real.estate, real.is_alive, case.per_cent),
    to: seats,
    matters: case.is_alive.map(_ => true),
    factor: 1,
  }

  is_stood_in(real, estate, seats)
  unfold is_lawful(real.amounts, real.estate, real.is_alive, real.per_cent)
  finer_grains_change_nothing(coarse, least.bottom, estate.value * real.per_cent, seats[seat])
  prove case.after_first_portion(whole)
    == least.bottom * coarse.after_first_portion(estate.value * real.per_cent)
  pairing.part_scales(
    least.bottom,
    least.top,
    least.bottom,
    coarse.after_first_portion(estate.value * real.per_cent) + 1,
  )
  finding.no_more_is_due(pair, whole, seat)
}

// Each amount is counted in the grains that follow it.
proof fn is_no_more_in_turn(low: Int, a: Int, middle: Int, b: Int, high: Int, c: Int) {
  require a > 0 and b > 0 and c > 0 and low * b <= middle * a and middle * c <= high * b
  claim low * c <= high * a
}

proof fn outcome_is_sure(sure: Divided, real: Divided, seats: [Int], seat: Int) {
  require sure.is_right() and could_prove_to_be(real, sure.estate, seats)
  require sure.is_alive == as_it_proves(real, sure.estate, seats)
  require 0 <= seat < sure.amounts.size and sure.estate.family.people.get(seat)?.is_stand_in != true

  claim real.amounts.get(seats[seat]) is some(amount)
    and sure.amounts[seat].value() * real.per_cent <= amount.value() * sure.per_cent

  spec (case, value) = (stood_in(real, sure.estate, seats), sure.estate.value)
  unfold is_lawful(sure.amounts, sure.estate, sure.is_alive, sure.per_cent)
  stand_ins_leave_no_more(real, sure.estate, seats, seat)
  finer_grains_change_nothing(case, sure.per_cent, value * case.per_cent, seat)
  finer_grains_change_nothing(
    case_of(sure.estate, sure.is_alive, sure.per_cent),
    case.per_cent,
    value * sure.per_cent,
    seat,
  )
}

proof fn share_is_sure(found: Report, real: Divided, seats: [Int], seat: Seat) {
  spec (shares, per_cent) = (found.settlement.shares, found.settlement.per_cent.value())

  require could_prove_to_be(real, found.estate, seats) and seat < shares.size

  claim real.amounts.get(seats[seat]) is some(amount)
    and shares[seat].exact.value() * real.per_cent <= amount.value() * per_cent

  spec (estate, exact) = (found.estate, shares[seat].exact.value())
  spec case = stood_in(real, estate, seats)
  unfold is_lawful(real.amounts, real.estate, real.is_alive, real.per_cent)
  spec amount = real.amounts[seats[seat]].value()
  if found.is_stand_in(seat) {
    caution.due_is_not_negative(
      case_of(real.estate, real.is_alive, real.per_cent),
      estate.value * real.per_cent,
      seats[seat],
    )
  } else {
    stand_ins_leave_no_more(real, estate, seats, seat)
    if found.unknown.size > 10 {
      unfold caution.is_cautious(found.settlement, estate)
      caution.is_safe(estate, per_cent, case, seat)
      is_no_more_in_turn(
        exact,
        per_cent,
        case.due(estate.value * case.per_cent, seat),
        case.per_cent,
        amount,
        real.per_cent,
      )
    } else {
      turns_out_no_worse(found, case.is_alive, seat)
      outcome_is_sure(turned_out(found, case.is_alive), real, seats, seat)
    }
  }
}

// An amount is either rounded down, or is the amount of some outcome.
proof fn is_whole_but_for_the_estate(found: Report, seat: Seat) {
  spec (estate, shares) = (found.estate, found.settlement.shares)

  require seat < shares.size

  claim rounding.is_whole_but_for(shares[seat].cents, estate.value, estate.unit)

  if found.unknown.size > 10 {
    unfold caution.is_cautious(found.settlement, estate)
  } else if found.settlement.outcomes.first_where(
    outcome => outcome.cents.get(seat) == some(shares[seat].cents)
  ) is some(outcome) {
    unfold report.is_possible(outcome, estate, found.settlement.per_cent)
  }
}

// Nobody else is in play, so nothing is held, and nobody else has a share to round.
proof fn spouse_has_every_cent(found: Report, id: Int) {
  spec (estate, shares) = (found.estate, found.settlement.shares)
  spec people = estate.family.people

  require 0 <= id < people.size and people[id].fate == :living and people[id].group == :spouse
  require estate.value < estate.code.rules().first_portion
  require shares[id].exact.value() >= estate.value * found.settlement.per_cent.value()

  claim shares[id].cents == estate.value

  law.living_head_is_counted(as_known(estate), id, :spouse)
  prove every person in people {
    person.group == :spouse or not is_in_play(estate, person.group)
  } by {
    only_the_spouse_is_in_play(estate, person.group)
  }

  prove report.untraced(estate).is_empty()
  report.one_share_has_every_cent(found, id)
}

proof fn only_the_spouse_is_in_play(estate: Estate, group: Group) {
  require as_known(estate).spouse() is not none and estate.value < estate.code.rules().first_portion
  decreases interview.depth_bound(group)
  claim group == :spouse or not is_in_play(estate, group)

  if group is :children_of(head) and head < estate.family.people.size {
    only_the_spouse_is_in_play(estate, estate.family.people[head].group)
  }
}
