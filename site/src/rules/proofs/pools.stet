part of pools

spec fn all_below(case: Case, heads: [Int]) -> List<Int> {
  heads.flat_map(id => case.heads_below(id))
}

proof fn goes_by_the_rule(rule: Doubt, sharers: [Id], sure: [Id], known: [Bool], possible: [Bool]) {
  require known == rule.few.is_alive and every id in sharers { id < known.size }
  require possible == rule.many.is_alive and every id in sure { id < possible.size }
  claim all_below(rule.many, sharers.filter(id => not known[id])) == rule.next_sharers(sharers)
  claim all_below(rule.few, sure.filter(id => not possible[id])) == rule.next_sure(sure)

  if sharers.size > 0 { goes_by_the_rule(rule, sharers[1..], sure, known, possible) }
  if sure.size > 0 { goes_by_the_rule(rule, sharers, sure[1..], known, possible) }
}

// Whether `narrow` is what's left of `wide` after some news.
pub spec fn is_narrower(narrow: Doubt, wide: Doubt) -> Bool {
  has_no_more_alive(wide.few, narrow.few)
    and has_no_more_alive(narrow.few, narrow.many)
    and has_no_more_alive(narrow.many, wide.many)
}

spec fn is_among(these: [Int], those: [Int]) -> Bool {
  these.all_distinct(id => id) and every id in these { those.has(id) }
}

// The children of those heads who aren't alive in `heads_by`, whose lines survive in `lines_by`.
spec fn below(heads: [Int], heads_by: Case, lines_by: Case) -> List<Int> {
  heads.flat_map(id => if heads_by.lives(id) { [] } else { lines_by.heads_below(id) })
}

proof fn who_is_below(heads: [Int], heads_by: Case, lines_by: Case) {
  spec found = below(heads, heads_by, lines_by)

  decreases heads.size

  claim every id in found {
    lines_by.survives(id)
      and any head in heads { lines_by.is_child(id, head) and not heads_by.lives(head) }
  }

  claim every id in 0..lines_by.size() {
    every head in heads {
      if lines_by.is_child(id, head) and lines_by.survives(id) and not heads_by.lives(head) {
        found.has(id)
      }
    }
  }

  claim if heads.all_distinct(id => id) { found.all_distinct(id => id) }

  if heads.last() is some(last) {
    spec others = heads[..heads.size - 1]
    who_is_below(others, heads_by, lines_by)
    prove every id in 0..lines_by.size() {
      if lines_by.is_child(id, last) and lines_by.survives(id) {
        lines_by.heads_below(last).has(id)
      }
    }

    prove found
      == below(others, heads_by, lines_by)
        + if heads_by.lives(last) { [] } else { lines_by.heads_below(last) }
  }
}

proof fn stays_among(these: [Int], a: Case, b: Case, those: [Int], c: Case, d: Case) {
  require has_no_more_alive(c, a)
    and has_no_more_alive(b, d)
    and every id in these { those.has(id) }
  require a.size() == b.size()
  claim every id in below(these, a, b) { below(those, c, d).has(id) }
  claim if these.all_distinct(id => id) { below(these, a, b).all_distinct(id => id) }

  crowding.lines_survive(b, d)
  who_is_below(these, a, b)
  who_is_below(those, c, d)
}

proof fn is_never_negative(rule: Doubt, sharers: [Int], sure: [Int], pot: Int, seat: Int) {
  require pot >= 0
  decreases rule.few.size() - rule.few.first_id(sure)
  claim rule.descends(sharers, sure, pot, seat) >= 0

  if sharers.size > 0 and rule.few.first_id(sure) < rule.few.size() {
    spec pool = rule.next_pool(sure, pot / sharers.size)
    is_never_negative(rule, rule.next_sharers(sharers), rule.next_sure(sure), pool, seat)
  }
}

spec data Generation { sharers: List<Int>, sure: List<Int>, pot: Int }

spec fn Generation.next(self, rule: Doubt) -> Generation {
  part = if @sharers.size > 0 { @pot / @sharers.size } else { 0 }
  Generation {
    sharers: rule.next_sharers(@sharers),
    sure: rule.next_sure(@sure),
    pot: rule.next_pool(@sure, part),
  }
}

// News leaves no more to share each pool, and no fewer who are sure to add to the next.
proof fn more_descends(wide: Doubt, was: Generation, narrow: Doubt, now: Generation, seat: Int) {
  require is_narrower(narrow, wide) and 0 <= was.pot <= now.pot
  require is_among(now.sharers, was.sharers) and is_among(was.sure, now.sure)
  require narrow.descends_evenly(now.sharers, now.sure, now.pot)
  decreases wide.few.size() - wide.few.first_id(was.sure)
  claim wide.descends(was.sharers, was.sure, was.pot, seat)
    <= narrow.descends(now.sharers, now.sure, now.pot, seat)

  is_never_negative(narrow, now.sharers, now.sure, now.pot, seat)
  if was.pot > 0
      and was.sharers.size > 0
      and wide.few.first_id(was.sure) < wide.few.size()
      and not wide.many.has_endless(was.sharers) {
    prove not narrow.many.has_endless(now.sharers)
    prove narrow.few.first_id(now.sure) < narrow.few.size()
    pigeonhole(now.sharers, id => id, was.sharers)

    spec pooled = was.sure.filter(id => not wide.many.lives(id))
    spec pooled_now = now.sure.filter(id => not narrow.many.lives(id))
    prove every id in pooled { pooled_now.has(id) }
    pigeonhole(pooled, id => id, pooled_now)
    pool_is_no_smaller(
      was.pot, was.sharers.size, pooled.size, now.pot, now.sharers.size, pooled_now.size,
    )

    stays_among(now.sharers, narrow.few, narrow.many, was.sharers, wide.few, wide.many)
    stays_among(was.sure, wide.many, wide.few, now.sure, narrow.many, narrow.few)
    more_descends(wide, was.next(wide), narrow, now.next(narrow), seat)
  }
}

proof fn pool_is_no_smaller(small: Int, many: Int, few_dead: Int, large: Int, few: Int, dead: Int) {
  require 0 <= small <= large and 0 < few <= many and 0 <= few_dead <= dead
  claim 0 <= small / many <= large / few
  claim 0 <= small / many * few_dead <= large / few * dead
}

// With nothing in doubt, the rule gives no more than the code does.
proof fn is_within_the_law(case: Case, heads: [Int], pot: Int, seat: Int) {
  spec rule = Doubt { few: case, many: case }

  require case.rules.descent == :by_generation and not case.rules.counts_gifts
  require pot >= 0 and case.descends_evenly(heads, pot) and case.lives(seat)
  decreases case.size() - case.first_id(heads)

  claim rule.descends_evenly(heads, heads, pot)
  claim rule.descends(heads, heads, pot, seat) <= case.descends(heads, pot, seat)

  unfold case.descends(heads, pot, seat)
  unfold rule.descends_evenly(heads, heads, pot)
  unfold rule.descends(heads, heads, pot, seat)
  if pot > 0 and not case.has_endless(heads) {
    crowding.parts_are_equal(case, heads, pot)
    pool_is_a_count(case, heads, pot, heads)
    law.keeps_their_part(case, heads, pot, heads.size, seat)
    is_within_the_law(case, case.next_generation(heads), case.pool(heads, pot), seat)
  }
}

proof fn pool_is_a_count(case: Case, heads: [Int], pot: Int, some_heads: [Int]) {
  require not case.rules.counts_gifts and case.level(heads, pot) > 0
  claim some_heads.sum(id => if case.lives(id) { 0 } else { case.part(heads, pot, id) })
    == case.level(heads, pot) * some_heads.count(id => not case.lives(id))

  if some_heads.size > 0 { pool_is_a_count(case, heads, pot, some_heads[1..]) }
}

proof fn scales(rule: Doubt, sharers: [Int], sure: [Int], pot: Int, factor: Int, seat: Int) {
  require factor > 0 and pot >= 0 and rule.descends_evenly(sharers, sure, pot)
  decreases rule.few.size() - rule.few.first_id(sure)
  claim rule.descends_evenly(sharers, sure, factor * pot)
  claim rule.descends(sharers, sure, factor * pot, seat)
    == factor * rule.descends(sharers, sure, pot, seat)

  if pot > 0 and rule.few.first_id(sure) < rule.few.size() and not rule.many.has_endless(sharers) {
    spec part = pot / sharers.size
    pairing.part_scales(pot, 1, sharers.size, factor)
    prove rule.next_pool(sure, factor * part) == factor * rule.next_pool(sure, part)
    scales(
      rule,
      rule.next_sharers(sharers),
      rule.next_sure(sure),
      rule.next_pool(sure, part),
      factor,
      seat,
    )
  }
}

pub proof fn finer_grains_change_nothing(rule: Doubt, pot: Int, factor: Int, seat: Int) {
  require factor > 0 and pot >= 0 and rule.is_even(pot)
  claim rule.is_even(factor * pot) and rule.due(factor * pot, seat) == factor * rule.due(pot, seat)
  claim rule.due(pot, seat) >= 0

  spec group = nearest_group(rule.many)
  scales(rule, rule.many.heads(group), rule.few.heads(group), pot, factor, seat)
  is_never_negative(rule, rule.many.heads(group), rule.few.heads(group), pot, seat)
}

// `many` and `few` have all alive who may be, before the news and after it.
pub proof fn news_takes_nothing(
  wide: Doubt,
  many: Case,
  narrow: Doubt,
  few: Case,
  whole: Int,
  seat: Int,
) {
  spec (small, large) = (many.left_for_kin(whole), few.left_for_kin(whole))

  require is_narrower(narrow, wide) and crowding.is_crowded(few, many, :corrow, whole)
  require has_no_more_alive(many, wide.many)
    and has_no_more_alive(wide.many, many)
    and has_no_more_alive(narrow.few, few)
  require narrow.is_even(large)

  claim wide.due(small, seat) <= narrow.due(large, seat)

  spec group = nearest_group(wide.many)
  crowding.what_is_left(few, whole)
  crowding.what_is_left(many, whole)
  if wide.few.has(group) {
    // The group that's nearest at best has someone living, so it's the nearest whatever the news.
    stays_nearest(wide.few, narrow.few, wide.many)
    stays_nearest(narrow.few, few, wide.many)
    crowding.pot_is_no_larger(few, many, :corrow, whole, group)
    crowding.heads_are_within(wide.few, narrow.few, group)
    crowding.heads_are_within(narrow.many, wide.many, group)
    spec was = Generation {
      sharers: wide.many.heads(group),
      sure: wide.few.heads(group),
      pot: small,
    }

    spec now = Generation {
      sharers: narrow.many.heads(group),
      sure: narrow.few.heads(group),
      pot: large,
    }

    more_descends(wide, was, narrow, now, seat)
  }
}

pub proof fn stays_nearest(few: Case, between: Case, many: Case) {
  require has_no_more_alive(few, between)
    and has_no_more_alive(between, many)
    and few.has(nearest_group(many))
  claim between.has(nearest_group(many)) and nearest_group(between) == nearest_group(many)

  crowding.heads_are_within(few, between, nearest_group(many))
  crowding.heads_are_within(between, many, :children)
}

// With nothing in doubt, the cautious figure is no more than the code gives.
pub proof fn is_no_more_than_due(case: Case, whole: Int, seat: Int) {
  spec rule = Doubt { few: case, many: case }
  spec pot = case.left_for_kin(whole)

  require case.rules == Code.corrow.rules()
    and case.per_cent > 0
    and whole >= 0
    and case.is_even(whole)
  require case.lives(seat) and crowding.is_descended(case, seat)

  claim pot >= 0 and rule.is_even(pot) and rule.due(pot, seat) <= case.due(whole, seat)

  if case.nearest().size > 0 { is_within_the_law(case, case.nearest(), pot, seat) }
}

// Whether no others are found in any list.
pub spec fn has_an_end(case: Case) -> Bool {
  every id in 0..case.size() { not case.is_endless(id) }
}

// Where the code gives something, the heads on the way down to the heir are all sure to pool.
proof fn something_descends(
  case: Case,
  heads: [Int],
  pot: Int,
  rule: Doubt,
  now: Generation,
  seat: Int,
) {
  require case.rules.descent == :by_generation and case.descends(heads, pot, seat) > 0
  require has_no_more_alive(rule.few, rule.many)
    and has_no_more_alive(rule.many, case)
    and rule.few.lives(seat)
  require not case.is_endless(seat)
  require every id in heads {
    0 <= id < case.size() and (now.sure.has(id) or not rule.few.survives(id))
  }

  decreases case.size() - case.first_id(heads)
  claim any id in heads { rule.few.survives(id) }
  claim if now.pot > 0
      and rule.descends_evenly(now.sharers, now.sure, now.pot)
      and has_an_end(rule.many) {
    rule.descends(now.sharers, now.sure, now.pot, seat) > 0
  }

  spec next = now.next(rule)
  unfold case.descends(heads, pot, seat)
  unfold rule.descends_evenly(now.sharers, now.sure, now.pot)
  unfold rule.descends(now.sharers, now.sure, now.pot, seat)
  only_heads_keep_a_part(case, heads, pot, heads.size, seat)
  if now.pot > 0 {
    is_never_negative(rule, next.sharers, next.sure, next.pot, seat)
  }

  if heads.has(seat) {
    prove rule.few.survives(seat) and now.sure.has(seat)
    prove rule.few.first_id(now.sure) < rule.few.size()
  } else {
    spec lower = case.next_generation(heads)
    who_is_below(heads, case, case)
    who_is_below(now.sure, rule.many, rule.few)
    prove every id in lower {
      0 <= id < case.size() and (next.sure.has(id) or not rule.few.survives(id))
    } by {
      if heads.first_where(head => case.is_child(id, head) and not case.lives(head)) is some(head) {
        prove rule.few.is_child(id, head)
        prove if rule.few.survives(id) { rule.few.survives(head) and now.sure.has(head) }
      }
    }

    something_descends(case, lower, case.pool(heads, pot), rule, next, seat)
    if lower.first_where(id => rule.few.survives(id)) is some(id)
        and heads.first_where(head => case.is_child(id, head) and not case.lives(head))
          is some(head) {
      prove rule.few.is_child(id, head) and rule.few.survives(head) and now.sure.has(head)
      prove now.sure.count(it => not rule.many.lives(it)) > 0
      prove rule.few.first_id(now.sure) < rule.few.size()
    }
  }
}

proof fn only_heads_keep_a_part(case: Case, heads: [Int], pot: Int, count: Int, seat: Int) {
  require case.rules.descent == :by_generation and 0 <= count <= heads.size
  decreases count
  claim heads.has(seat) or case.through(heads, pot, count, seat) == 0

  if count > 0 { only_heads_keep_a_part(case, heads, pot, count - 1, seat) }
}

pub proof fn something_is_due(case: Case, whole: Int, rule: Doubt, pot: Int, seat: Int) {
  require case.rules == Code.corrow.rules() and crowding.is_descended(case, seat)
  require has_no_more_alive(rule.few, rule.many)
    and has_no_more_alive(rule.many, case)
    and rule.few.lives(seat)
  require case.due(whole, seat) > 0 and not case.is_endless(seat)
  claim rule.few.has(nearest_group(case)) and case.left_for_kin(whole) != 0
  claim if pot > 0 and rule.is_even(pot) and has_an_end(rule.many) { rule.due(pot, seat) > 0 }

  spec group = nearest_group(case)
  spec now = Generation { sharers: rule.many.heads(group), sure: rule.few.heads(group), pot }
  prove every id in case.nearest() { now.sure.has(id) or not rule.few.survives(id) } by {
    prove range_list(0, case.size())[id] == id
  }

  something_descends(case, case.nearest(), case.left_for_kin(whole), rule, now, seat)
  stays_nearest(rule.few, rule.many, case)
}
