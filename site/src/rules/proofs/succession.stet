part of succession

// Whether all that changed is that `paid` went to people who are alive.
spec fn is_paid_out(paid: Int, before: [Grains], after: [Grains], is_alive: [Bool]) -> Bool {
  after.size == before.size and total(after) == total(before) + paid and every at in 0..after.size {
    gain = after[at].value() - before[at].value()
    gain == 0 or (gain > 0 and at < is_alive.size and is_alive[at])
  }
}

spec fn Facts.has_heir(self) -> Bool {
  @has_kin() or any id, person in @family.people { person.group == :spouse and @is_alive[id] }
}

// A line that survives keeps the line above it alive, and so on up to one of the four groups.
proof fn has_heir_above(facts: Facts, id: Id) {
  require every at in 0..facts.is_alive.size {
    is_carried_up(facts.family, facts.is_alive, facts.line_survives, at)
  }

  require id < facts.is_alive.size and facts.line_survives[id]
  decreases id
  claim facts.has_heir()

  if facts.family.people[id].group is :children_of(head) { has_heir_above(facts, head) }
}
