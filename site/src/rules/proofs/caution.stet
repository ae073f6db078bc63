part of caution

proof fn is_the_worst(entered: Estate, asked: Estate, outcome: Outcome, per_cent: Grains) {
  require interview.is_as_asked(asked, entered) and is_sound(outcome, asked, per_cent)
  require outcome.is_alive == at_best(asked).is_alive
  claim stands_for(outcome, at_best(entered).is_alive, entered, per_cent)
  claim is_possible(outcome, entered, per_cent)

  spec is_alive = at_best(entered).is_alive
  prove outcome.is_alive == report.in_play_only(is_alive, entered)
  report.unasked_change_nothing(
    entered,
    asked,
    is_alive,
    outcome.division.amounts,
    per_cent.value(),
  )
}

proof fn are_the_best(entered: Estate, asked: Estate, all: [Outcome], per_cent: Grains) {
  spec size = entered.family.people.size

  require interview.is_as_asked(asked, entered)
  require every outcome in all { is_sound(outcome, asked, per_cent) }
  require every seat in 0..=size {
    any outcome in all { outcome.is_alive == alone(asked.family, seat) }
  }

  claim every outcome in all { is_possible(outcome, entered, per_cent) }
  claim every seat in 0..=size {
    any outcome in all {
      stands_for(outcome, alone(entered.family, seat), entered, per_cent)
    }
  }

  prove every outcome in all { is_possible(outcome, entered, per_cent) } by {
    report.is_possible_as_entered(entered, asked, outcome, per_cent)
  }

  prove every seat in 0..=size {
    any outcome in all {
      stands_for(outcome, alone(entered.family, seat), entered, per_cent)
    }
  } by {
    spec is_alive = alone(entered.family, seat)
    prove report.in_play_only(is_alive, entered) == alone(asked.family, seat)
    if all.first_where(outcome => outcome.is_alive == alone(asked.family, seat)) is some(outcome) {
      report.unasked_change_nothing(
        entered,
        asked,
        is_alive,
        outcome.division.amounts,
        per_cent.value(),
      )
    }
  }
}

proof fn spouse_has_the_rest(estate: Estate, worst: Outcome, per_cent: Grains) {
  spec case = crowded(estate, per_cent.value())
  spec whole = estate.value * per_cent.value()

  require stands_for(worst, case.is_alive, estate, per_cent)

  claim worst.division.amounts.size == case.size() + 1
  claim every id, person in estate.family.people {
    person.group != :spouse
      or worst.division.amounts[id].value() == whole - case.left_for_kin(whole)
  }

  claim case.left_for_kin(whole) == whole
    or any person in estate.family.people { person.group == :spouse }

  unfold case.left_for_kin(whole)
  prove every id, person in estate.family.people {
    person.group != :spouse or case.due(whole, id) == whole - case.left_for_kin(whole)
  } by {
    if person.group == :spouse { crowding.is_not_kin(case, case.left_for_kin(whole), id) }
  }
}

// Whether this is a way that the estate could turn out, in grains that divide it evenly.
pub spec fn could_come_about(case: Case, estate: Estate) -> Bool {
  has_no_more_alive(as_known(estate), case)
    and has_no_more_alive(case, at_best(estate))
    and case.per_cent > 0
    and case.is_even(estate.value * case.per_cent)
}

spec fn finer(case: Case, factor: Int) -> Case { Case { ..case, per_cent: case.per_cent * factor } }

// Puts two ways that an estate could turn out into grains that are fine enough for either.
proof fn in_common_grains(few: Case, many: Case, estate: Estate, seat: Int) {
  spec (a, b) = (few.per_cent, many.per_cent)
  spec whole = estate.value * a * b

  require could_come_about(few, estate)
    and could_come_about(many, estate)
    and has_no_more_alive(few, many)
  require 0 <= seat <= few.size()

  claim crowding.is_crowded(finer(few, b), finer(many, a), estate.code, whole)
  claim finer(few, b).due(whole, seat) == b * few.due(estate.value * a, seat)
  claim finer(many, a).due(whole, seat) == a * many.due(estate.value * b, seat)
  claim finer(few, b).left_for_kin(whole) == b * few.left_for_kin(estate.value * a)
  claim finer(many, a).left_for_kin(whole) == a * many.left_for_kin(estate.value * b)

  consequences.finer_grains_change_nothing(few, b, estate.value * a, seat)
  consequences.finer_grains_change_nothing(many, a, estate.value * b, seat)
}

proof fn fewer_have_more(few: Case, many: Case, estate: Estate, seat: Int) {
  spec (a, b) = (few.per_cent, many.per_cent)

  require could_come_about(few, estate)
    and could_come_about(many, estate)
    and has_no_more_alive(few, many)
  require (seat == few.size() or few.lives(seat)) and not is_pooled(estate, seat)
  require not many.is_endless(seat)

  claim many.due(estate.value * b, seat) * a <= few.due(estate.value * a, seat) * b

  in_common_grains(few, many, estate, seat)
  crowding.less_is_due(finer(few, b), finer(many, a), estate.code, estate.value * a * b, seat)
}

proof fn pools_only_grow(estate: Estate, per_cent: Int, narrow: Doubt, few: Case, seat: Int) {
  spec many = crowded(estate, per_cent)
  spec (small, large) =
    (many.left_for_kin(estate.value * per_cent), few.left_for_kin(estate.value * few.per_cent))

  require estate.code == :corrow and is_even(estate, per_cent) and could_come_about(few, estate)
  require pools.is_narrower(narrow, doubt(estate))
    and has_no_more_alive(narrow.few, few)
    and narrow.is_even(large)

  claim 0 <= doubt(estate).due(small, seat)
  claim doubt(estate).due(small, seat) * few.per_cent <= narrow.due(large, seat) * per_cent

  in_common_grains(few, many, estate, 0)
  crowding.what_is_left(many, estate.value * per_cent)
  pools.finer_grains_change_nothing(doubt(estate), small, few.per_cent, seat)
  pools.finer_grains_change_nothing(narrow, large, per_cent, seat)
  pools.news_takes_nothing(
    doubt(estate),
    finer(many, few.per_cent),
    narrow,
    finer(few, per_cent),
    estate.value * few.per_cent * per_cent,
    seat,
  )
}

pub proof fn due_is_not_negative(case: Case, whole: Int, seat: Int) {
  require case.per_cent > 0 and whole >= 0 and case.is_even(whole)
  claim case.due(whole, seat) >= 0

  spec left = case.left_for_kin(whole)
  law.nobody_pays(case, case.nearest(), left, seat)
}

// However things turn out, the code gives each seat at least its cautious share.
pub proof fn is_safe(estate: Estate, per_cent: Int, case: Case, seat: Int) {
  spec whole = estate.value * case.per_cent

  require is_even(estate, per_cent) and could_come_about(case, estate) and 0 <= seat <= case.size()

  claim safe_due(estate, per_cent, seat) >= 0
  claim safe_due(estate, per_cent, seat) * case.per_cent <= case.due(whole, seat) * per_cent

  spec many = crowded(estate, per_cent)
  due_is_not_negative(case, whole, seat)
  if seat == case.size() or as_known(estate).lives(seat) {
    if is_pooled(estate, seat) {
      pools.is_no_more_than_due(case, whole, seat)
      pools_only_grow(estate, per_cent, Doubt { few: case, many: case }, case, seat)
    } else {
      fewer_have_more(case, many, estate, seat)
    }
  }
}

// Nor does news make a cautious share any smaller.
pub proof fn only_grows(before: Estate, was: Int, after: Estate, now: Int, seat: Int) {
  require consequences.has_news(after, before) and is_even(before, was) and is_even(after, now)
  require 0 <= seat <= before.family.people.size
  claim safe_due(before, was, seat) * now <= safe_due(after, now, seat) * was

  spec few = crowded(after, now)
  prove has_no_more_alive(as_known(before), as_known(after))
    and has_no_more_alive(at_best(after), at_best(before))
  is_safe(before, was, few, seat)
  is_safe(after, now, few, seat)
  if is_pooled(before, seat) { pools_only_grow(before, was, doubt(after), few, seat) }
}

pub proof fn rounds_no_higher(
  cents: Int,
  exact: Grains,
  per_cent: Grains,
  other_cents: Int,
  other: Grains,
  other_per_cent: Grains,
  unit: Unit,
) {
  require per_cent.value() > 0 and other_per_cent.value() > 0
  require is_rounded_down(cents, exact, per_cent, unit)
    and rounding.is_rounding_of(other_cents, other, other_per_cent, unit)
  require exact.value() * other_per_cent.value() <= other.value() * per_cent.value()
  claim cents <= other_cents
}

// Whoever gets something with everyone unknown living has a cautious share, if they're living too.
pub proof fn is_something(estate: Estate, per_cent: Int, seat: Int) {
  spec case = crowded(estate, per_cent)
  spec whole = estate.value * per_cent

  require is_even(estate, per_cent) and as_known(estate).lives(seat) and case.due(whole, seat) > 0
  require not estate.family.has_open_list()

  claim safe_due(estate, per_cent, seat) > 0

  if is_pooled(estate, seat) {
    pools.something_is_due(case, whole, doubt(estate), case.left_for_kin(whole), seat)
  }
}

// Whoever gets something in any outcome does when they're the only one of the unknown to be living.
pub proof fn gets_something_alone(few: Case, many: Case, estate: Estate, seat: Int) {
  require could_come_about(few, estate)
    and could_come_about(many, estate)
    and has_no_more_alive(few, many)
  require (seat == few.size() or few.lives(seat)) and pools.has_an_end(few)
  require many.due(estate.value * many.per_cent, seat) > 0
  claim few.due(estate.value * few.per_cent, seat) > 0

  if is_pooled(estate, seat) {
    spec (fine, other) = (finer(few, many.per_cent), finer(many, few.per_cent))
    spec whole = estate.value * few.per_cent * many.per_cent
    in_common_grains(few, many, estate, seat)
    pools.is_no_more_than_due(fine, whole, seat)
    pools.something_is_due(
      other,
      whole,
      Doubt { few: fine, many: fine },
      fine.left_for_kin(whole),
      seat,
    )
    pools.stays_nearest(fine, other, other)
    crowding.pot_is_no_larger(fine, other, :corrow, whole, crowding.nearest_group(other))
  } else {
    fewer_have_more(few, many, estate, seat)
  }
}
