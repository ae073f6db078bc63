part of succession

// Whether all that changed is that `paid` went to people who are alive.
spec fn is_paid_out(paid: Int, before: [Grains], after: [Grains], is_alive: [Bool]) -> Bool {
  after.size == before.size and total(after) == total(before) + paid and every at in 0..after.size {
    gain = after[at].value() - before[at].value()
    gain == 0 or (gain > 0 and at < is_alive.size and is_alive[at])
  }
}

spec fn Facts.has_heir(self) -> Bool {
  @has_kin() or any id, person in @family.people { person.group == :spouse and @is_alive[id] }
}

// A line that survives keeps the line above it alive, and so on up to one of the four groups.
proof fn has_heir_above(facts: Facts, id: Id) {
  require every at in 0..facts.is_alive.size {
    is_carried_up(facts.family, facts.is_alive, facts.line_survives, at)
  }

  require id < facts.is_alive.size and facts.line_survives[id]
  decreases id
  claim facts.has_heir()

  if facts.family.people[id].group is :children_of(head) { has_heir_above(facts, head) }
}

spec fn Facts.case(self) -> Case {
  Case { family: @family, rules: @rules, is_alive: @is_alive, per_cent: @per_cent.value() }
}

spec fn gains(before: [Grains], after: [Grains], gain: fn(Int) -> Int) -> Bool {
  after.size == before.size
    and every seat, amount in after { amount.value() == before[seat].value() + gain(seat) }
}

// What has become of the parts of those who died earlier, among the first `count` heads.
spec fn has_passed_down(
  case: Case,
  heads: [Int],
  pot: Int,
  count: Int,
  pool: Int,
  next_generation: [Int],
) -> Bool {
  require 0 <= count <= heads.size

  done = heads[..count]
  pool >= 0 and match case.rules.descent {
    :by_generation => pool
        == done.sum(id => if case.lives(id) { 0 } else { case.part(heads, pot, id) })
      and next_generation == case.next_generation(done)
    :by_branch => pool == 0 and every id in done {
      case.lives(id) or case.descends_evenly(case.heads_below(id), case.part(heads, pot, id))
    }
  }
}

// Then only the pool is left to share.
proof fn all_has_passed_down(
  case: Case,
  heads: [Int],
  pot: Int,
  pool: Int,
  next_generation: [Int],
) {
  require pot > 0 and heads.size > 0 and heads[0] < case.size() and not case.has_endless(heads)
  require case.cost(heads, case.level(heads, pot)) == pot
  require has_passed_down(case, heads, pot, heads.size, pool, next_generation)
  claim case.first_id(heads) < case.size()
  claim pool == 0 or every id in next_generation { id < case.size() }
  claim if pool == 0 or case.descends_evenly(next_generation, pool) {
    case.descends_evenly(heads, pot)
  }

  claim every seat in 0..=case.size() {
    case.descends(heads, pot, seat)
      == case.through(heads, pot, heads.size, seat)
        + if pool == 0 { 0 } else { case.descends(next_generation, pool, seat) }
  }
}
