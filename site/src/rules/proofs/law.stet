part of law

// One pass from the end of the family finds the same surviving lines as the definition does.
pub proof fn lines_are_right(case: Case, survives: [Bool]) {
  require survives.size == case.is_alive.size == case.size()
  require every id in 0..survives.size {
    is_carried_up(case.family, case.is_alive, survives, id)
      and has_reason(case.family, case.is_alive, survives, id)
  }

  claim every id in 0..survives.size { survives[id] == case.survives(id) }

  prove every id in 0..survives.size { survives[id] == case.survives(id) } by {
    line_is_right(case, survives, id)
  }
}

proof fn line_is_right(case: Case, survives: [Bool], id: Int) {
  require survives.size == case.is_alive.size == case.size() and 0 <= id < case.size()
  require every at in 0..survives.size {
    is_carried_up(case.family, case.is_alive, survives, at)
      and has_reason(case.family, case.is_alive, survives, at)
  }

  decreases case.size() - id
  claim survives[id] == case.survives(id)

  prove every child in id + 1..case.size() { survives[child] == case.survives(child) } by {
    line_is_right(case, survives, child)
  }
}

pub proof fn below_is_a_group(case: Case, head: Id) {
  claim case.heads_below(head) == case.heads(:children_of(head))
}

pub proof fn spouse_is_first_alive(case: Case) {
  claim case.heads(:spouse) == range_list(0, case.size())
    .filter(id => case.family.people[id].group == :spouse and case.lives(id))
}

// Only one level uses up a pot.
pub proof fn level_is_unique(case: Case, heads: [Int], pot: Int, level: Int) {
  require case.per_cent > 0 and pot > 0 and case.cost(heads, level) == pot
  claim case.level(heads, pot) == level

  falls_to(case, heads, pot, level, pot + case.gift(heads[0]))
}

proof fn falls_to(case: Case, heads: [Int], pot: Int, level: Int, limit: Int) {
  require pot > 0 and case.cost(heads, level) == pot and 0 < level <= limit
  decreases limit
  claim case.level_within(heads, pot, limit) == level

  if level < limit {
    costs_more(case, heads, level, limit)
    falls_to(case, heads, pot, level, limit - 1)
  }
}

pub proof fn costs_more(case: Case, heads: [Int], low: Int, high: Int) {
  require low < high
  claim case.cost(heads, low) <= case.cost(heads, high)
  claim case.cost(heads, low) == 0 or case.cost(heads, low) < case.cost(heads, high)

  if heads.size > 0 { costs_more(case, heads[1..], low, high) }
}

pub proof fn nothing_descends(case: Case) {
  claim case.is_even_among_kin(0)
  claim every seat in 0..=case.size() { case.due_as_kin(0, seat) == 0 }
}

pub proof fn heads_are_members(case: Case, group: Group, survives: [Bool], members: [Id]) {
  require survives.size == case.size() and every id, does in survives { does == case.survives(id) }
  require members == range_list(0, case.size()).filter(id => case.family.people[id].group == group)
  claim members.filter(id => survives[id]) == case.heads(group)

  filters_agree(case, group, survives, case.size())
}

proof fn filters_agree(case: Case, group: Group, survives: [Bool], count: Int) {
  require 0 <= count <= survives.size == case.size()
  require every id, does in survives { does == case.survives(id) }
  decreases count
  claim range_list(0, count)
      .filter(id => case.family.people[id].group == group)
      .filter(id => survives[id])
    == range_list(0, count).filter(id => case.is_in(id, group) and case.survives(id))

  if count > 0 { filters_agree(case, group, survives, count - 1) }
}

pub proof fn living_head_is_counted(case: Case, id: Int, group: Group) {
  require case.is_in(id, group) and case.lives(id)
  claim case.heads(group).has(id) and case.has(group)

  prove range_list(0, case.size())[id] == id
}

pub proof fn something_is_left(case: Case, whole: Int) {
  spec part = case.spouse_part()

  require whole > 0 and case.rules.first_portion * case.per_cent >= 0
  require case.spouse() is none or (case.after_first_portion(whole) > 0 and part.0 < part.1)

  claim 0 < case.left_for_kin(whole) <= whole

  unfold case.left_for_kin(whole)
}

pub proof fn head_has_an_equal_part(case: Case, heads: [Int], pot: Int, id: Int) {
  require case.per_cent > 0 and pot > 0 and case.descends_evenly(heads, pot)
  require heads.has(id) and case.lives(id) and case.gift(id) == 0
  require not case.has_endless(heads)
  claim case.descends(heads, pot, id) > 0 and case.descends(heads, pot, id) * heads.size >= pot

  spec level = case.level(heads, pot)
  unfold case.descends_evenly(heads, pot)
  sum_bounds(heads, head => max(level - case.gift(head), 0), 0, max(level, 0))
  keeps_their_part(case, heads, pot, heads.size, id)
  nobody_pays(case, case.next_generation(heads), case.pool(heads, pot), id)
}

pub proof fn nobody_pays(case: Case, heads: [Int], pot: Int, seat: Int) {
  decreases (case.size() - case.first_id(heads), heads.size + 1)
  claim case.descends(heads, pot, seat) >= 0

  if case.first_id(heads) < case.size() {
    keeps_their_part(case, heads, pot, heads.size, seat)
    nobody_pays(case, case.next_generation(heads), case.pool(heads, pot), seat)
  }
}

pub proof fn keeps_their_part(case: Case, heads: [Int], pot: Int, count: Int, seat: Int) {
  require 0 <= count <= heads.size and case.first_id(heads) < case.size()
  decreases (case.size() - case.first_id(heads), count)
  claim case.through(heads, pot, count, seat) >= 0
  claim if case.lives(seat) and heads[..count].has(seat) {
    case.through(heads, pot, count, seat) >= case.part(heads, pot, seat)
  }

  if count > 0 {
    spec id = heads[count - 1]
    keeps_their_part(case, heads, pot, count - 1, seat)
    nobody_pays(case, case.heads_below(id), case.part(heads, pot, id), seat)
  }
}

pub proof fn rest_scales(in_cents: Case, case: Case, value: Int) {
  require in_cents.per_cent == 1 and case.per_cent > 0 and case.rules == in_cents.rules
  claim (case.after_first_portion(value * case.per_cent) > 0)
    == (in_cents.after_first_portion(value) > 0)
}
