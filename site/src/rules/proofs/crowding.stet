// Another survivor never adds to a living person's share, unless it comes through a pool.
import ../codes { Code }
import ../family { Group }
import ../interview
import ../law { Case }

// Whether these are the same family, and all who are alive in `few` are alive in `many`.
pub spec fn has_no_more_alive(few: Case, many: Case) -> Bool {
  few.rules == many.rules
    and few.size() == many.size() == few.is_alive.size == many.is_alive.size
    and every id, person in few.family.people {
      many.family.people[id].group == person.group
        and many.family.people[id].gift == person.gift
        and many.family.people[id].is_stand_in == person.is_stand_in
        and (many.lives(id) or not few.lives(id))
    }
}

pub spec fn is_descended(case: Case, seat: Int) -> Bool {
  0 <= seat < case.size() and case.family.people[seat].group is :children_of(_)
}

pub proof fn line_survives(few: Case, many: Case, id: Int) {
  require has_no_more_alive(few, many) and 0 <= id < few.size()
  decreases few.size() - id
  claim many.survives(id) or not few.survives(id)

  prove every child in id + 1..few.size() { many.survives(child) or not few.survives(child) } by {
    line_survives(few, many, child)
  }
}

pub proof fn lines_survive(few: Case, many: Case) {
  require has_no_more_alive(few, many)
  claim every id in 0..few.size() { many.survives(id) or not few.survives(id) }

  prove every id in 0..few.size() { many.survives(id) or not few.survives(id) } by {
    line_survives(few, many, id)
  }
}

pub proof fn heads_are_within(few: Case, many: Case, group: Group) {
  require has_no_more_alive(few, many)
  claim every id in few.heads(group) { many.heads(group).has(id) }
  claim many.has_endless(many.heads(group)) or not few.has_endless(few.heads(group))
  claim few.heads(group).all_distinct(id => id) and few.heads(group).size <= many.heads(group).size

  lines_survive(few, many)

  pigeonhole(few.heads(group), id => id, many.heads(group))
}

proof fn sum_is_no_more(
  ids: [Int],
  these: fn(Int) -> Bool,
  low: fn(Int) -> Int,
  those: fn(Int) -> Bool,
  high: fn(Int) -> Int,
) {
  require every id in ids {
    (if these(id) { low(id) } else { 0 }) <= (if those(id) { high(id) } else { 0 })
  }

  claim ids.filter(these).sum(low) <= ids.filter(those).sum(high)

  if ids.size > 0 { sum_is_no_more(ids[1..], these, low, those, high) }
}

// Someone who is nobody's child in the tree gets nothing from branches that they don't head.
pub proof fn passes_by(case: Case, heads: [Int], pot: Int, seat: Int) {
  require not is_descended(case, seat) and not heads.has(seat)
  decreases (case.size() - case.first_id(heads), heads.size + 1)
  claim case.descends(heads, pot, seat) == 0

  if case.first_id(heads) < case.size() {
    passes_each_by(case, heads, pot, heads.size, seat)
    passes_by(case, case.next_generation(heads), case.pool(heads, pot), seat)
  }
}

proof fn passes_each_by(case: Case, heads: [Int], pot: Int, count: Int, seat: Int) {
  require not is_descended(case, seat) and not heads.has(seat)
  require 0 <= count <= heads.size and case.first_id(heads) < case.size()
  decreases (case.size() - case.first_id(heads), count)
  claim case.through(heads, pot, count, seat) == 0

  if count > 0 { passes_each_by(case, heads, pot, count - 1, seat) }
}

// What reaches `seat` of one branch's part, apart from what's pooled.
spec fn by_way_of(case: Case, id: Int, part: Int, seat: Int) -> Int {
  if case.lives(id) {
    if id == seat { part } else { 0 }
  } else if case.rules.descent == :by_branch {
    case.descends(case.heads_below(id), part, seat)
  } else {
    0
  }
}

proof fn through_is_a_sum(case: Case, heads: [Int], pot: Int, count: Int, seat: Int) {
  require 0 <= count <= heads.size and case.first_id(heads) < case.size()
  decreases count
  claim case.through(heads, pot, count, seat)
    == heads[..count].sum(id => by_way_of(case, id, case.part(heads, pot, id), seat))

  if count > 0 { through_is_a_sum(case, heads, pot, count - 1, seat) }
}

proof fn descent_is_a_sum(case: Case, heads: [Int], pot: Int, seat: Int) {
  require case.rules.descent == :by_branch or not is_descended(case, seat)
  require pot > 0 and case.descends_evenly(heads, pot) and not case.has_endless(heads)
  claim case.descends(heads, pot, seat)
    == heads.sum(id => by_way_of(case, id, case.part(heads, pot, id), seat))

  through_is_a_sum(case, heads, pot, heads.size, seat)
  if case.rules.descent == :by_generation {
    passes_by(case, case.next_generation(heads), case.pool(heads, pot), seat)
  }
}

// A pot that's no larger, shared among no fewer, comes to no higher a level.
proof fn level_is_no_higher(few: Case, many: Case, group: Group, large: Int, small: Int) {
  spec (these, those) = (few.heads(group), many.heads(group))

  require has_no_more_alive(few, many) and few.per_cent == many.per_cent and 0 < small <= large
  require few.descends_evenly(these, large) and many.descends_evenly(those, small)

  require not many.has_endless(those)

  claim many.level(those, small) <= few.level(these, large)

  spec level = many.level(those, small)
  heads_are_within(few, many, group)
  lines_survive(few, many)
  sum_is_no_more(
    range_list(0, few.size()),
    id => few.is_in(id, group) and few.survives(id),
    id => max(level - few.gift(id), 0),
    id => many.is_in(id, group) and many.survives(id),
    id => max(level - many.gift(id), 0),
  )
  if few.level(these, large) < level { law.costs_more(few, these, few.level(these, large), level) }
}

// Whether each of the group's branches that survives among the few has no more among the many.
spec fn has_no_more(few: Case, many: Case, group: Group, large: Int, small: Int) -> Bool {
  (these, those) = (few.heads(group), many.heads(group))
  large >= 0
    and small >= 0
    and few.descends_evenly(these, large)
    and many.descends_evenly(those, small)
    and (small == 0
      or these.size == 0
      or many.has_endless(those)
      or (large > 0 and many.level(those, small) <= few.level(these, large)))
}

proof fn less_descends(few: Case, many: Case, group: Group, large: Int, small: Int, seat: Int) {
  spec (these, those) = (few.heads(group), many.heads(group))

  require has_no_more_alive(few, many) and few.per_cent == many.per_cent and few.lives(seat)
  require few.rules.descent == :by_branch or not is_descended(few, seat)
  require has_no_more(few, many, group, large, small) and not many.is_endless(seat)
  decreases (max(few.size() - interview.depth_bound(group), 0), 1)

  claim many.descends(those, small, seat) <= few.descends(these, large, seat)

  law.nobody_pays(few, these, large, seat)
  heads_are_within(few, many, group)
  if small > 0 and not many.has_endless(those) {
    spec ids = range_list(0, few.size())
    prove every id in ids {
      (if many.is_in(id, group) and many.survives(id) {
        by_way_of(many, id, many.part(those, small, id), seat)
      } else {
        0
      })
        <= (if few.is_in(id, group) and few.survives(id) {
          by_way_of(few, id, few.part(these, large, id), seat)
        } else {
          0
        })
    } by {
      if many.is_in(id, group) and many.survives(id) {
        less_goes_by(few, many, group, large, small, id, seat)
      }
    }

    sum_is_no_more(
      ids,
      id => many.is_in(id, group) and many.survives(id),
      id => by_way_of(many, id, many.part(those, small, id), seat),
      id => few.is_in(id, group) and few.survives(id),
      id => by_way_of(few, id, few.part(these, large, id), seat),
    )
    descent_is_a_sum(many, those, small, seat)
  }
}

proof fn less_goes_by(
  few: Case,
  many: Case,
  group: Group,
  large: Int,
  small: Int,
  id: Int,
  seat: Int,
) {
  spec (these, those) = (few.heads(group), many.heads(group))
  spec (more, less) =
    (if few.survives(id) { few.part(these, large, id) } else { 0 }, many.part(those, small, id))

  require has_no_more_alive(few, many) and few.per_cent == many.per_cent and few.lives(seat)
  require few.rules.descent == :by_branch or not is_descended(few, seat)
  require has_no_more(few, many, group, large, small) and small > 0
  require many.is_in(id, group) and many.survives(id)
  require not many.is_endless(seat) and not many.has_endless(those)
  decreases (max(few.size() - interview.depth_bound(group), 0), 0)

  claim by_way_of(many, id, less, seat)
    <= if few.survives(id) { by_way_of(few, id, more, seat) } else { 0 }

  heads_are_within(few, many, group)
  prove range_list(0, many.size())[id] == id
  prove those.has(id)
  prove if few.survives(id) { these.has(id) and less <= more }
  law.nobody_pays(few, few.heads_below(id), more, seat)
  if not many.lives(id) and few.rules.descent == :by_branch {
    spec below = Group.children_of(id)
    law.below_is_a_group(few, id)
    law.below_is_a_group(many, id)
    prove few.survives(id) or few.heads(below).size == 0
    if few.survives(id) and less > 0 and not many.has_endless(many.heads(below)) {
      level_is_no_higher(few, many, below, more, less)
    }

    less_descends(few, many, below, more, less, seat)
  }
}

// What goes to one of the three groups of kin.
pub spec fn pot_for(case: Case, whole: Int, group: Group) -> Int {
  left = case.left_for_kin(whole)
  if case.is_halved() {
    if group == :children { 0 } else { left / 2 }
  } else if case.has(group) and group == nearest_group(case) {
    left
  } else {
    0
  }
}

pub spec fn nearest_group(case: Case) -> Group {
  if case.has(:children) { :children } else if case.has(:parents) { :parents } else { :siblings }
}

// Whether these are two ways that one estate could turn out, both divided in the same grains.
pub spec fn is_crowded(few: Case, many: Case, code: Code, whole: Int) -> Bool {
  has_no_more_alive(few, many)
    and few.rules == code.rules()
    and few.per_cent == many.per_cent > 0
    and whole >= 0
    and few.is_even(whole)
    and many.is_even(whole)
}

proof fn spouse_is_the_same(few: Case, many: Case) {
  require has_no_more_alive(few, many)
  claim few.spouse() is none or few.spouse() == many.spouse()

  heads_are_within(few, many, :spouse)
}

// What a spouse leaves, as a part of what there is after the first portion.
pub proof fn what_is_left(case: Case, whole: Int) {
  spec (top, bottom) = (case.spouse_part().0, case.spouse_part().1)

  require case.is_even_for_spouse(whole) and whole >= 0 and case.per_cent > 0

  claim 0 <= case.left_for_kin(whole) <= whole
  claim if case.spouse() is none {
    case.left_for_kin(whole) == whole
  } else {
    case.left_for_kin(whole) * bottom == case.after_first_portion(whole) * (bottom - top)
  }
}

proof fn spouse_leaves_more(few: Case, many: Case, code: Code, whole: Int) {
  require is_crowded(few, many, code, whole) and few.spouse() is not none
  claim many.left_for_kin(whole) >= few.left_for_kin(whole)

  heads_are_within(few, many, :children)
  heads_are_within(few, many, :parents)
  heads_are_within(few, many, :siblings)

  // With more kin, every code gives the spouse no larger a part of the rest.
  spec (more, less) = (few.spouse_part(), many.spouse_part())
  prove less.0 * more.1 <= more.0 * less.1 by { cases code }
}

// In Dunhollow more children leave the spouse less, but not so much less that each child gains.
pub proof fn pot_is_no_larger(few: Case, many: Case, code: Code, whole: Int, group: Group) {
  spec (large, small) = (pot_for(few, whole, group), pot_for(many, whole, group))

  require is_crowded(few, many, code, whole) and few.has(group)
  require group is :children | :parents | :siblings
  require code != :dunhollow or not many.has_endless(many.heads(group))

  claim small <= large
    or (code == :dunhollow and small * few.heads(group).size <= large * many.heads(group).size)

  spouse_is_the_same(few, many)
  heads_are_within(few, many, :children)
  heads_are_within(few, many, :parents)
  heads_are_within(few, many, :siblings)
  what_is_left(few, whole)
  what_is_left(many, whole)
  if few.spouse() is not none and small > 0 {
    if code == :dunhollow and group == :children {
      each_child_has_less(
        few.after_first_portion(whole),
        few.heads(group).size,
        large,
        many.heads(group).size,
        small,
      )
    }
  }
}

proof fn each_child_has_less(rest: Int, few: Int, large: Int, many: Int, small: Int) {
  require rest >= 0 and 1 <= few <= many
  require large * min(few + 1, 4) == rest * min(few, 3)
    and small * min(many + 1, 4) == rest * min(many, 3)
  claim small * few <= large * many
}

proof fn group_gives_less(few: Case, many: Case, code: Code, whole: Int, group: Group, seat: Int) {
  spec (large, small) = (pot_for(few, whole, group), pot_for(many, whole, group))
  spec (these, those) = (few.heads(group), many.heads(group))

  require is_crowded(few, many, code, whole) and few.lives(seat) and not many.is_endless(seat)
  require few.rules.descent == :by_branch or not is_descended(few, seat)
  require group is :children | :parents | :siblings

  claim many.descends(those, small, seat) <= few.descends(these, large, seat)

  prove few.descends_evenly(these, large)
  prove many.descends_evenly(those, small)
  heads_are_within(few, many, group)
  if small > 0 and few.has(group) and not many.has_endless(those) {
    pot_is_no_larger(few, many, code, whole, group)
    if small <= large {
      level_is_no_higher(few, many, group, large, small)
    } else {
      heads_are_within(few, many, group)
      parts_are_equal(few, these, large)
      divides_to_less(
        many.level(those, small),
        those.size,
        small,
        few.level(these, large),
        these.size,
        large,
      )
    }
  }

  less_descends(few, many, group, large, small, seat)
}

proof fn divides_to_less(less: Int, many: Int, small: Int, more: Int, few: Int, large: Int) {
  require few > 0 and many > 0 and less * many == small and more * few == large
  require small * few <= large * many
  claim less <= more
}

pub proof fn parts_are_equal(case: Case, heads: [Int], pot: Int) {
  require not case.rules.counts_gifts and pot > 0 and case.descends_evenly(heads, pot)
  require not case.has_endless(heads)
  claim case.level(heads, pot) > 0 and case.level(heads, pot) * heads.size == pot

  spec level = case.level(heads, pot)
  sum_bounds(heads, id => max(level - case.gift(id), 0), max(level, 0), max(level, 0))
}

// A spouse gets nothing as kin, and the state only does if there are none.
pub proof fn is_not_kin(case: Case, pot: Int, seat: Int) {
  require case.is_in(seat, :spouse) or (seat == case.size() and case.nearest().size > 0)
  claim case.due_as_kin(pot, seat) == 0

  passes_by(case, case.nearest(), pot, seat)
  passes_by(case, case.heads(:siblings), pot / 2, seat)
}

pub proof fn less_is_due(few: Case, many: Case, code: Code, whole: Int, seat: Int) {
  require is_crowded(few, many, code, whole) and 0 <= seat <= few.size()
  require seat == few.size() or (few.lives(seat) and not many.is_endless(seat))
  require few.rules.descent == :by_branch or not is_descended(few, seat)
  claim many.due(whole, seat) <= few.due(whole, seat)

  spouse_is_the_same(few, many)
  what_is_left(few, whole)
  what_is_left(many, whole)
  if seat == few.size() {
    heads_are_within(few, many, :children)
    heads_are_within(few, many, :parents)
    heads_are_within(few, many, :siblings)
    if few.nearest().size > 0 { is_not_kin(few, few.left_for_kin(whole), seat) }
  } else if few.is_in(seat, :spouse) {
    law.living_head_is_counted(few, seat, :spouse)
    spouse_leaves_more(few, many, code, whole)

    // A spouse has only what they don't leave to the kin.
    is_not_kin(many, many.left_for_kin(whole), seat)
  } else {
    // Anyone else has only what comes to them through the three groups of kin.
    group_gives_less(few, many, code, whole, :children, seat)
    group_gives_less(few, many, code, whole, :parents, seat)
    group_gives_less(few, many, code, whole, :siblings, seat)
  }
}
