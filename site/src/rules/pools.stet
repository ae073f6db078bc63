// A cautious figure for each of Corrow's pools, for when there are too many outcomes to try.
//
// Someone who proves to have died adds their part to a pool, but adds their children to those who
// share it, so no one outcome is the worst. Here each pool has only the parts that are sure to go
// into it, and is split among all who might share it. If that's an open list, nobody is sure of
// any.
import ./codes { Code }
import ./estate { Estate }
import ./family { Group, Id }
import ./grains { Grains }
import ./interview { as_known, at_best, heads_by_law }
import ./law { Case }
import ./proofs/crowding { has_no_more_alive, nearest_group }
import ./proofs/pairing

part proofs/pools

// One generation, in which `sharers` branches might share `amount`. Those in `sure` are sure to.
pub data Pool { amount: Grains, sharers: Int, part: Grains, sure: List<Id> }

// Whether anything that this seat gets has come through a pool.
pub fn is_pooled(estate: Estate, seat: Int) -> Bool {
  estate.code.rules().descent == :by_generation
    and estate.family.people.get(seat)?.group is some(:children_of(_))
}

// The rule, for proofs to use. Those alive in `few` are sure to be, and those in `many` may be.
pub spec data Doubt { few: Case, many: Case }

pub spec fn doubt(estate: Estate) -> Doubt {
  Doubt { few: as_known(estate), many: at_best(estate) }
}

spec fn Doubt.next_sharers(self, sharers: [Int]) -> List<Int> {
  sharers.flat_map(id => if @few.lives(id) { [] } else { @many.heads_below(id) })
}

spec fn Doubt.next_sure(self, sure: [Int]) -> List<Int> {
  claim every id in result { @few.first_id(sure) < id < @few.size() }

  sure.flat_map(id => if @many.lives(id) { [] } else { @few.heads_below(id) })
}

spec fn Doubt.next_pool(self, sure: [Int], part: Int) -> Int {
  part * sure.count(id => not @many.lives(id))
}

spec fn Doubt.descends(self, sharers: [Int], sure: [Int], pot: Int, seat: Int) -> Int {
  opaque

  decreases @few.size() - @few.first_id(sure)

  if pot == 0 or sharers.size == 0 or @few.first_id(sure) == @few.size() { return 0 }
  if @many.has_endless(sharers) { return 0 }

  part = pot / sharers.size
  (if sure.has(seat) { part } else { 0 })
    + @descends(@next_sharers(sharers), @next_sure(sure), @next_pool(sure, part), seat)
}

spec fn Doubt.descends_evenly(self, sharers: [Int], sure: [Int], pot: Int) -> Bool {
  opaque

  decreases @few.size() - @few.first_id(sure)

  if pot == 0 or @few.first_id(sure) == @few.size() or @many.has_endless(sharers) { return true }

  sharers.size > 0
    and pot % sharers.size == 0
    and @descends_evenly(
      @next_sharers(sharers),
      @next_sure(sure),
      @next_pool(sure, pot / sharers.size),
    )
}

// The cautious figure for someone who is living, out of all that doesn't go to a spouse.
pub spec fn Doubt.due(self, pot: Int, seat: Int) -> Int {
  group = nearest_group(@many)
  @descends(@many.heads(group), @few.heads(group), pot, seat)
}

// Whether no step of `due` has to round.
pub spec fn Doubt.is_even(self, pot: Int) -> Bool {
  group = nearest_group(@many)
  @descends_evenly(@many.heads(group), @few.heads(group), pot)
}

pub spec fn parts_of(all: [Pool], id: Id) -> Int {
  all.sum(pool => if pool.sure.has(id) { pool.part.value() } else { 0 })
}

// Takes `pot` down through the nearest group that may survive, from its first generation on. This
// fails with TooCoarse if the pot's grains aren't fine enough.
pub fn share_out(estate: Estate, pot: Grains) -> List<Pool> {
  claim if succeeds {
    doubt(estate).is_even(pot.value()) and every id in 0..estate.family.people.size {
      parts_of(result, id) == doubt(estate).due(pot.value(), id)
    }
  }

  possible = estate.family.possibly_alive()
  group: Group = if not heads_by_law(estate, :children, possible).is_empty() {
    :children
  } else if not heads_by_law(estate, :parents, possible).is_empty() {
    :parents
  } else {
    :siblings
  }

  sure = heads_by_law(estate, group, estate.family.known_alive())
  pools_from(estate, heads_by_law(estate, group, possible), sure, pot)
}

fn pools_from(estate: Estate, sharers: [Id], sure: [Id], amount: Grains) -> List<Pool> {
  spec rule = doubt(estate)
  spec size = estate.family.people.size
  proved require (every id in sharers { id < size }) and every id in sure { id < size }
  claim if succeeds { rule.descends_evenly(sharers, sure, amount.value()) }
  claim if succeeds {
    every id in 0..size {
      parts_of(result, id) == rule.descends(sharers, sure, amount.value(), id)
    }
  }

  if sure.is_empty() or amount.is_zero() { return [] }
  if sharers.any(id => estate.family.people[id].is_open_list()) { return [] }

  part = grains.divide(amount, sharers.size)
  (known, possible) = (estate.family.known_alive(), estate.family.possibly_alive())
  dead = sure.filter(id => not possible[id])
  next_sure = children_of(estate, dead, known)
  next_sharers = children_of(estate, sharers.filter(id => not known[id]), possible)
  prove law.case_of(estate, known, 1) == rule.few and law.case_of(estate, possible, 1) == rule.many
  proof goes_by_the_rule(rule, sharers, sure, known, possible)
  prove next_sure == rule.next_sure(sure) and next_sharers == rule.next_sharers(sharers)
  prove part.value() == amount.value() / sharers.size and amount.value() % sharers.size == 0
  prove dead.size == sure.count(id => not rule.many.lives(id))
  prove rule.few.first_id(sure) < size
  [Pool { amount: copy amount, sharers: sharers.size, part: copy part, sure: sure.list() }]
    + pools_from(estate, next_sharers, next_sure, part.mul_int(dead.size))
}

fn children_of(estate: Estate, heads: [Id], is_alive: [Bool]) -> List<Id> {
  spec case = law.case_of(estate, is_alive, 1)
  proved require is_alive.size == estate.family.people.size
  claim result == all_below(case, heads)
  claim every id in result { id < is_alive.size }

  var found = List<Id>()
  for id in heads {
    proof law.below_is_a_group(case, id)
    found += heads_by_law(estate, :children_of(id), is_alive)
  }

  found
}

// What someone who is living can be paid from these pools.
pub fn part_for(all: [Pool], id: Id) -> Grains {
  claim result.value() == parts_of(all, id)

  grains.add_up(all.filter(pool => pool.sure.has(id)).map(pool => pool.part))
}
