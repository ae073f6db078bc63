// Two cases that are alike wherever the money goes have the same division. One induction shows it,
// whether they differ in their grains, in dead branches or in people whom no money could reach.
import ../family { Group }
import ../law { Case }

// `to` has the seat in `b` for each seat in `a`, and `matters` marks those of `a` whom money may
// reach. The grains of `b` are `factor` times as fine.
pub spec data Pair { a: Case, b: Case, to: List<Int>, matters: List<Bool>, factor: Int }

pub spec fn Pair.seat(self, id: Int) -> Int {
  if 0 <= id < @to.size { @to[id] } else { -1 }
}

pub spec fn Pair.is_reached(self, id: Int) -> Bool {
  0 <= id < @a.size() and id < @matters.size and @matters[id]
}

pub spec fn Pair.are_twins(self, these: [Int], those: [Int]) -> Bool {
  these.size == those.size and every at, id in these { @is_reached(id) and those[at] == @seat(id) }
}

pub spec fn Pair.is_alike_at(self, id: Int) -> Bool {
  twin = @seat(id)
  @b.lives(twin) == @a.lives(id)
    and @b.is_endless(twin) == @a.is_endless(id)
    and @b.gift(twin) == @factor * @a.gift(id)
    and (@a.lives(id) or @are_twins(@a.heads_below(id), @b.heads_below(twin)))
}

pub spec fn Pair.is_in_order(self) -> Bool {
  @to.size == @a.size() + 1
    and @to[@a.size()] == @b.size()
    and (every id in 0..@a.size() { 0 <= @to[id] < @b.size() })
    and every later in 0..@to.size {
      every earlier in 0..later { @to[earlier] < @to[later] }
    }
}

pub spec fn Pair.is_alike(self) -> Bool {
  @factor > 0
    and @a.per_cent > 0
    and @b.per_cent == @factor * @a.per_cent
    and @a.rules == @b.rules
    and @is_in_order()
    and every id in 0..@a.size() {
      if @is_reached(id) { @is_alike_at(id) }
    }
}

pub spec fn Pair.agrees_on(self, whole: Int, group: Group) -> Bool {
  if @a.consults(whole, group) { @are_twins(@a.heads(group), @b.heads(group)) }
}

pub proof fn divide_alike(pair: Pair, whole: Int, seat: Int) {
  spec a = pair.a
  spec b = pair.b

  require pair.is_alike() and whole >= 0 and 0 <= seat <= a.size() and a.is_even(whole)
  require pair.agrees_on(whole, :spouse) and pair.agrees_on(whole, :children)
  require pair.agrees_on(whole, :parents) and pair.agrees_on(whole, :siblings)

  claim b.is_even(pair.factor * whole)
  claim b.left_for_kin(pair.factor * whole) == pair.factor * a.left_for_kin(whole)
  claim b.due(pair.factor * whole, pair.seat(seat)) == pair.factor * a.due(whole, seat)

  spouses_alike(pair, whole)
  spec left = a.left_for_kin(whole)
  prove (b.spouse() == some(pair.seat(seat))) == (a.spouse() == some(seat))
  if left > 0 { kin_alike(pair, whole, left, seat) }
}

proof fn spouses_alike(pair: Pair, whole: Int) {
  spec a = pair.a
  spec b = pair.b

  require pair.is_alike()
  require whole >= 0 and a.is_even_for_spouse(whole)
  require pair.agrees_on(whole, :spouse) and pair.agrees_on(whole, :children)
  require pair.agrees_on(whole, :parents) and pair.agrees_on(whole, :siblings)

  claim b.is_even_for_spouse(pair.factor * whole)
  claim b.left_for_kin(pair.factor * whole) == pair.factor * a.left_for_kin(whole)
  claim a.left_for_kin(whole) >= 0

  spec rest = a.after_first_portion(whole)
  prove b.after_first_portion(pair.factor * whole) == pair.factor * rest
  if a.spouse() is not none and rest > 0 {
    endless_alike(pair, a.heads(:children), b.heads(:children))
    part_scales(rest, a.spouse_part().0, a.spouse_part().1, pair.factor)
  }
}

pub proof fn part_scales(amount: Int, top: Int, bottom: Int, factor: Int) {
  require amount >= 0 and 0 < top <= bottom and factor > 0 and amount * top % bottom == 0
  claim factor * amount * top % bottom == 0
  claim factor * amount * top / bottom == factor * (amount * top / bottom)
  claim amount * top / bottom <= amount
}

proof fn kin_alike(pair: Pair, whole: Int, pot: Int, seat: Int) {
  spec a = pair.a
  spec b = pair.b

  require pair.is_alike()
    and pot == a.left_for_kin(whole)
    and pot > 0
    and 0 <= seat <= a.size()
    and a.is_even_among_kin(pot)
  require pair.agrees_on(whole, :children)
    and pair.agrees_on(whole, :parents)
    and pair.agrees_on(whole, :siblings)

  claim b.is_even_among_kin(pair.factor * pot)
  claim b.due_as_kin(pair.factor * pot, pair.seat(seat)) == pair.factor * a.due_as_kin(pot, seat)

  nearest_alike(pair, whole)
  if a.is_halved() {
    descends_alike(pair, a.heads(:parents), b.heads(:parents), pot / 2, seat)
    descends_alike(pair, a.heads(:siblings), b.heads(:siblings), pot / 2, seat)
  } else if a.nearest().size > 0 {
    descends_alike(pair, a.nearest(), b.nearest(), pot, seat)
  }
}

proof fn nearest_alike(pair: Pair, whole: Int) {
  spec a = pair.a
  spec b = pair.b

  require a.rules == b.rules and a.left_for_kin(whole) > 0 and a.per_cent > 0
  require pair.agrees_on(whole, :children)
    and pair.agrees_on(whole, :parents)
    and pair.agrees_on(whole, :siblings)
  require a.spouse() is none or a.after_first_portion(whole) >= 0

  claim a.is_halved() == b.is_halved() and pair.are_twins(a.nearest(), b.nearest())
  claim if a.is_halved() {
    pair.are_twins(a.heads(:parents), b.heads(:parents))
      and pair.are_twins(a.heads(:siblings), b.heads(:siblings))
  }
}

proof fn descends_alike(pair: Pair, these: [Int], those: [Int], pot: Int, seat: Int) {
  spec a = pair.a
  spec b = pair.b
  spec finer = pair.factor * pot

  require pair.is_alike() and pair.are_twins(these, those) and 0 <= seat <= a.size()
  require pot >= 0 and a.descends_evenly(these, pot)
  decreases (a.size() - a.first_id(these), these.size + 1)

  claim b.descends_evenly(those, finer)
  claim b.descends(those, finer, pair.seat(seat)) == pair.factor * a.descends(these, pot, seat)

  endless_alike(pair, these, those)
  if pot > 0 {
    prove these.size > 0 and finer > 0 and b.first_id(those) <= those[0] < b.size()
  }

  if pot > 0 and not a.has_endless(these) {
    parts_alike(pair, these, those, pot)
    through_alike(pair, these, those, pot, these.size, seat)
    if a.rules.descent == :by_generation {
      pools_alike(pair, these, those, pot, these.size)
      prove these[..these.size] == these and those[..these.size] == those
      descends_alike(
        pair,
        a.next_generation(these),
        b.next_generation(those),
        a.pool(these, pot),
        seat,
      )
    }
  }
}

proof fn endless_alike(pair: Pair, these: [Int], those: [Int]) {
  require pair.is_alike() and pair.are_twins(these, those)
  decreases these.size
  claim pair.b.has_endless(those) == pair.a.has_endless(these)
  claim if these.first_where(id => pair.a.is_endless(id)) is some(first) {
    those.first_where(id => pair.b.is_endless(id)) == some(pair.seat(first))
  }

  if these.size > 0 { endless_alike(pair, these[1..], those[1..]) }
}

spec fn Pair.has_like_parts(self, these: [Int], those: [Int], pot: Int) -> Bool {
  @are_twins(these, those) and every at, id in these {
    @b.part(those, @factor * pot, those[at]) == @factor * @a.part(these, pot, id)
  }
}

proof fn parts_alike(pair: Pair, these: [Int], those: [Int], pot: Int) {
  spec a = pair.a
  spec b = pair.b
  spec finer = pair.factor * pot

  require pair.is_alike() and pair.are_twins(these, those)
  require pot > 0 and a.cost(these, a.level(these, pot)) == pot

  claim b.cost(those, b.level(those, finer)) == finer and pair.has_like_parts(these, those, pot)

  spec level = a.level(these, pot)
  costs_alike(pair, these, those, level)
  law.level_is_unique(b, those, finer, pair.factor * level)
}

pub proof fn costs_alike(pair: Pair, these: [Int], those: [Int], level: Int) {
  require pair.factor > 0 and these.size == those.size
  require every at, id in these { pair.b.gift(those[at]) == pair.factor * pair.a.gift(id) }
  claim pair.b.cost(those, pair.factor * level) == pair.factor * pair.a.cost(these, level)

  if these.size > 0 { costs_alike(pair, these[1..], those[1..], level) }
}

proof fn through_alike(pair: Pair, these: [Int], those: [Int], pot: Int, count: Int, seat: Int) {
  spec a = pair.a
  spec b = pair.b
  spec finer = pair.factor * pot

  require pair.is_alike() and pair.has_like_parts(these, those, pot) and 0 <= seat <= a.size()
  require 0 <= count <= these.size and a.first_id(these) < a.size() and b.first_id(those) < b.size()
  require a.rules.descent == :by_generation or every id in these {
    a.lives(id) or a.descends_evenly(a.heads_below(id), a.part(these, pot, id))
  }

  decreases (a.size() - a.first_id(these), count)

  claim b.through(those, finer, count, pair.seat(seat))
    == pair.factor * a.through(these, pot, count, seat)
  claim a.rules.descent == :by_generation or every at in 0..count {
    b.lives(those[at])
      or b.descends_evenly(b.heads_below(those[at]), b.part(those, finer, those[at]))
  }

  if count > 0 {
    spec id = these[count - 1]
    spec twin = those[count - 1]
    through_alike(pair, these, those, pot, count - 1, seat)
    prove pair.is_alike_at(id) and twin == pair.seat(id)
    if not a.lives(id) and a.rules.descent == :by_branch {
      descends_alike(pair, a.heads_below(id), b.heads_below(twin), a.part(these, pot, id), seat)
    }
  }
}

proof fn pools_alike(pair: Pair, these: [Int], those: [Int], pot: Int, count: Int) {
  spec a = pair.a
  spec b = pair.b

  require pair.is_alike() and pair.has_like_parts(these, those, pot) and 0 <= count <= these.size
  decreases count

  spec pooled = these[..count].sum(id => if a.lives(id) { 0 } else { a.part(these, pot, id) })
  claim pooled >= 0
    and those[..count].sum(id => if b.lives(id) { 0 } else { b.part(those, pair.factor * pot, id) })
      == pair.factor * pooled
  claim pair.are_twins(a.next_generation(these[..count]), b.next_generation(those[..count]))

  if count > 0 {
    spec id = these[count - 1]
    spec twin = those[count - 1]
    pools_alike(pair, these, those, pot, count - 1)
    prove pair.is_alike_at(id) and twin == pair.seat(id)
  }
}
