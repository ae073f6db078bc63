// Applies a code to a family in which it's known, or supposed, who is alive.
import ./codes { Ratio, Rules, everything }
import ./division { Division, Portion, Split, SpousePart }
import ./estate { Estate }
import ./family { Family, Group, Id, is_carried_up }
import ./grains { Grains, total }
import ./law { Case, is_lawful }

part proofs/succession

type Facts {
  family: read Family,
  rules: Rules,
  is_alive: [Bool],
  line_survives: List<Bool>,
  per_cent: read Grains,
}
  claim @is_alive.size == @line_survives.size == @family.people.size and @per_cent.value() > 0
  claim every id, survives in @line_survives { survives == @case().survives(id) }

// This fails with TooCoarse if a cent has to be cut into more grains than `per_cent`.
pub fn divide(estate: Estate, is_alive: [Bool], per_cent: Grains) -> Division {
  proved require is_alive.size == estate.family.people.size and per_cent.value() > 0

  // Everyone has exactly what the code calls for.
  claim if succeeds {
    is_lawful(result.amounts, estate, is_alive, per_cent.value())
  }

  // The whole estate is given out, and only to the living or the state.
  claim if succeeds { total(result.amounts) == estate.value * per_cent.value() }
  claim if succeeds { pays_only_the_living(result.amounts, is_alive) }

  // The state never takes from a family in which anyone is alive.
  claim if succeeds and is_alive.has(true) { result.amounts[is_alive.size].value() == 0 }

  // A spouse is never left with less than the first portion, or the estate if that's smaller.
  spec least = min(estate.value, estate.code.rules().first_portion) * per_cent.value()
  claim if succeeds and living_spouse(estate.family, is_alive) is some(spouse) {
    result.amounts[spouse].value() >= least
  }

  line_survives = estate.family.lines_alive(is_alive)
  proof law.lines_are_right(law.case_of(estate, is_alive, per_cent.value()), line_survives)
  facts = Facts {
    family: estate.family,
    rules: estate.code.rules(),
    is_alive,
    line_survives,
    per_cent,
  }

  prove every id in 0..is_alive.size {
    if is_alive[id] { facts.has_heir() }
  } by {
    has_heir_above(facts, id)
  }

  proof law.spouse_is_first_alive(facts.case())
  var division = Division { amounts: List.filled(is_alive.size + 1, grains.zero()) }
  prove total(division.amounts) == 0
  var pot = per_cent.mul_int(estate.value)
  spec whole = pot.value()
  prove living_spouse(estate.family, is_alive) == facts.case().spouse()
  if living_spouse(estate.family, is_alive) is some(spouse) {
    pot = pay_spouse(edit division, facts, spouse, pot)
  }

  prove pot.value() == facts.case().left_for_kin(whole)
    and total(division.amounts) == whole - pot.value()
  prove every seat, amount in division.amounts {
    amount.value() == if facts.case().spouse() == some(seat) { whole - pot.value() } else { 0 }
  }

  proof law.nothing_descends(facts.case())
  if pot.is_zero() { return division }

  if facts.has_kin() {
    pay_kin(edit division, facts, pot)
  } else {
    pay(edit division, is_alive.size, pot)
    division.steps.push(:to_state(pot))
  }

  division
}

// Nobody is asked to pay anything in, either.
pub spec fn pays_only_the_living(amounts: [Grains], is_alive: [Bool]) -> Bool {
  amounts.size == is_alive.size + 1
    and (every amount in amounts { amount.value() >= 0 })
    and every id in 0..is_alive.size { is_alive[id] or amounts[id].value() == 0 }
}

fn living_spouse(family: Family, is_alive: [Bool]) -> Id? {
  require is_alive.size == family.people.size
  claim if result is some(id) {
    id < is_alive.size and is_alive[id] and family.people[id].group == :spouse
  }

  claim every id, person in family.people {
    if person.group == :spouse and is_alive[id] { result is not none }
  }

  claim result
    == range_list(0, is_alive.size)
      .filter(id => family.people[id].group == :spouse and is_alive[id])
      .first()

  family.members(:spouse).first_where(id => is_alive[id])
}

fn Facts.lines(self, group: Group) -> List<Id> {
  claim result == @case().heads(group)

  members = @family.members(group)
  proof law.heads_are_members(@case(), group, @line_survives, members)
  members.filter(id => @line_survives[id])
}

fn Facts.survives(self, group: Group) -> Bool {
  claim result == any id, person in @family.people { person.group == group and @line_survives[id] }
  claim result == @case().has(group)

  @family.members(group).any(id => @line_survives[id])
}

// The first of these heads who stands in for any number of others.
fn Facts.stand_in(self, heads: [Id]) -> Id? {
  proved require every id in heads { id < @is_alive.size }
  claim (result is not none) == @case().has_endless(heads)
  claim if result is some(id) { heads.first_where(it => @case().is_endless(it)) == some(id) }

  heads.first_where(id => @is_alive[id] and @family.people[id].is_stand_in)
}

fn Facts.has_kin(self) -> Bool {
  @survives(:children) or @survives(:parents) or @survives(:siblings)
}

fn pay(edit division: Division, at: Size, amount: Grains) {
  division.amounts[at] = division.amounts[at].add(amount)
}

// Returns what's left for the others.
fn pay_spouse(edit division: Division, facts: Facts, spouse: Id, whole: Grains) -> Grains {
  proved require division.amounts.size == facts.is_alive.size + 1 and whole.value() >= 0
  proved require spouse < facts.is_alive.size and facts.is_alive[spouse]
  proved require facts.case().spouse() is not none
  spec least = min(whole.value(), facts.rules.first_portion * facts.per_cent.value())
  spec before = old division.amounts
  claim if succeeds {
    result.value() >= 0
      and is_paid_out(whole.value() - result.value(), before, division.amounts, facts.is_alive)
  }

  claim if succeeds { result.value() == facts.case().left_for_kin(whole.value()) }
  claim if succeeds { facts.case().is_even_for_spouse(whole.value()) }
  claim if succeeds {
    gains(before, division.amounts, seat => if seat == spouse {
      whole.value() - result.value()
    } else {
      0
    })
  }

  claim if succeeds and not facts.has_kin() { result.value() == 0 }
  claim if succeeds {
    division.amounts[spouse].value() >= before[spouse].value() + least
  }

  limit = facts.per_cent.mul_int(facts.rules.first_portion)
  portion = if grains.is_less(whole, limit) { whole } else { limit }
  pay(edit division, spouse, portion)
  if not portion.is_zero() { division.steps.push(:first_portion(spouse, portion)) }

  pot = whole.sub(portion)
  if pot.is_zero() { return pot }

  (ratio, beside) = spouse_ratio(facts)
  amount = grains.divide(pot.mul_int(ratio.top), ratio.bottom)
  pay(edit division, spouse, amount)
  division.steps.push(:spouse_part(SpousePart { spouse, pot, ratio, amount, beside }))
  pot.sub(amount)
}

fn spouse_ratio(facts: Facts) -> (Ratio, Group?) {
  claim facts.has_kin() or result.0 == everything
  claim (result.0.top, result.0.bottom) == facts.case().spouse_part()

  if facts.survives(:children) { return (ratio_beside_descendants(facts), :children) }
  if facts.survives(:parents) { return (facts.rules.beside_parents, :parents) }
  if facts.survives(:siblings) { return (facts.rules.beside_siblings, :siblings) }

  (everything, none)
}

fn ratio_beside_descendants(facts: Facts) -> Ratio {
  least = facts.rules.beside_descendants
  children = facts.lines(:children)
  if facts.stand_in(children) is not none { return least }

  sharers = children.size + 1
  is_more = facts.rules.spouse_counts_as_child and sharers * least.top < least.bottom
  if is_more { Ratio { top: 1, bottom: sharers } } else { least }
}

fn pay_kin(edit division: Division, facts: Facts, pot: Grains) {
  proved require pot.value() > 0 and facts.has_kin()
  spec before = old division.amounts
  claim if succeeds {
    is_paid_out(pot.value(), before, division.amounts, facts.is_alive)
  }

  claim if succeeds { facts.case().is_even_among_kin(pot.value()) }
  claim if succeeds {
    gains(before, division.amounts, seat => facts.case().due_as_kin(pot.value(), seat))
  }

  if facts.survives(:children) {
    pay_group(edit division, facts, :children, pot)
  } else if not facts.survives(:parents) {
    pay_group(edit division, facts, :siblings, pot)
  } else if facts.rules.next_of_kin == :half_each and facts.survives(:siblings) {
    half = grains.divide(pot, 2)
    division.steps.push(:halves(pot))
    pay_group(edit division, facts, :parents, half)
    pay_group(edit division, facts, :siblings, half)
  } else {
    pay_group(edit division, facts, :parents, pot)
  }
}

fn pay_group(edit division: Division, facts: Facts, group: Group, pot: Grains) {
  proved require pot.value() > 0

  pay_lines(edit division, facts, facts.lines(group), group, pot)
}

// Splits the pot among the heads of these branches. The part of a head who isn't alive goes on
// down.
fn pay_lines(edit division: Division, facts: Facts, heads: [Id], source: Group?, pot: Grains) {
  proved require pot.value() > 0 and every id in heads { id < facts.is_alive.size }
  spec case = facts.case()
  spec before = old division.amounts
  claim if succeeds {
    is_paid_out(pot.value(), before, division.amounts, facts.is_alive)
  }

  claim if succeeds { case.descends_evenly(heads, pot.value()) }
  claim if succeeds {
    gains(before, division.amounts, seat => case.descends(heads, pot.value(), seat))
  }

  // With enough others, anyone's part would be less than any amount.
  if facts.stand_in(heads) is some(id) { return pay(edit division, id, pot) }

  split = split_among(facts, heads, source, pot)
  division.steps.push(:split(split))

  var pool = grains.zero(), next_generation = List<Id>()
  for at, portion in split.portions {
    invariant is_paid_out(
      split.portions[..at].sum(done => done.part.value()) - pool.value(),
      before,
      division.amounts,
      facts.is_alive,
    )
    invariant gains(before, division.amounts, seat => case.through(heads, pot.value(), at, seat))
    invariant has_passed_down(case, heads, pot.value(), at, pool.value(), next_generation)

    proof law.below_is_a_group(case, portion.id)
    children = Group.children_of(portion.id)
    if facts.is_alive[portion.id] {
      pay(edit division, portion.id, portion.part)
    } else if facts.rules.descent == :by_generation {
      pool = pool.add(portion.part)
      next_generation += facts.lines(children)
    } else if not portion.part.is_zero() {
      pay_lines(edit division, facts, facts.lines(children), children, portion.part)
    }
  }

  proof all_has_passed_down(case, heads, pot.value(), pool.value(), next_generation)
  if not pool.is_zero() { pay_lines(edit division, facts, next_generation, none, pool) }
}

fn split_among(facts: Facts, heads: [Id], source: Group?, pot: Grains) -> Split {
  proved require pot.value() > 0 and every id in heads { id < facts.is_alive.size }
  spec case = facts.case()
  claim if succeeds {
    case.cost(heads, case.level(heads, pot.value())) == pot.value()
  }

  claim if succeeds {
    result.portions.size == heads.size > 0 and every at, portion in result.portions {
      portion.id == heads[at] and portion.part.value() == case.part(heads, pot.value(), heads[at])
    }
  }

  claim if succeeds {
    result.portions.sum(portion => portion.part.value()) == pot.value()
  }

  claim if succeeds {
    every portion in result.portions { portion.part.value() >= 0 }
  }

  gifts = heads.map(id => counted_gift(facts, id))
  level = grains.find_level(pot, gifts)
  prove every at, id in heads { gifts[at].value() == case.gift(id) }
  prove case.cost(heads, level.value()) == pot.value()
  proof law.level_is_unique(case, heads, pot.value(), level.value())
  var portions = List<Portion>()
  for at, gift in gifts {
    portions.push(Portion { id: heads[at], gift, part: grains.top_up(gift, level) })
  }

  Split { source, pot, level, portions }
}

fn counted_gift(facts: Facts, id: Id) -> Grains {
  cents = if facts.rules.counts_gifts { facts.family.people[id].gift else 0 } else { 0 }
  facts.per_cent.mul_int(cents)
}
