// What the codes call for, written for proofs to use and never run. It shares only the codes' own
// figures with succession.stet, which is proved to give these amounts.
import ./codes { Rules, everything }
import ./estate { Estate }
import ./family { Family, Group, Id, has_reason, is_carried_up }
import ./grains { Grains }

part proofs/law

// A family in which it's settled who is alive. Amounts are in grains, of which a cent has
// `per_cent`.
pub spec data Case { family: Family, rules: Rules, is_alive: List<Bool>, per_cent: Int }

pub spec fn case_of(estate: Estate, is_alive: [Bool], per_cent: Int) -> Case {
  Case { family: estate.family, rules: estate.code.rules(), is_alive, per_cent }
}

pub spec fn Case.size(self) -> Int { @family.people.size }

pub spec fn Case.lives(self, id: Int) -> Bool { 0 <= id < @is_alive.size and @is_alive[id] }

pub spec fn Case.is_in(self, id: Int, group: Group) -> Bool {
  0 <= id < @size() and @family.people[id].group == group
}

pub spec fn Case.is_child(self, id: Int, head: Int) -> Bool {
  0 <= head < id < @size() and @family.people[id].group is :children_of(above) and above == head
}

// Whether this is the stand-in of a list in which others are found. There may be any number of
// them, so nobody else is sure of any part of a pot that they share, and the stand-in holds all of
// it.
pub spec fn Case.is_endless(self, id: Int) -> Bool {
  @lives(id) and id < @size() and @family.people[id].is_stand_in
}

pub spec fn Case.has_endless(self, heads: [Int]) -> Bool {
  any id in heads { @is_endless(id) }
}

// Whether this person is alive, or anyone below them is.
pub spec fn Case.survives(self, id: Int) -> Bool {
  opaque

  decreases max(@size() - id, 0)

  @lives(id) or any child in id + 1..@size() { @is_child(child, id) and @survives(child) }
}

// The members of a group whose branches survive. No other branch is counted anywhere.
pub spec fn Case.heads(self, group: Group) -> List<Int> {
  range_list(0, @size()).filter(id => @is_in(id, group) and @survives(id))
}

pub spec fn Case.heads_below(self, head: Int) -> List<Int> {
  claim every id in result { head < id < @size() }
  claim @first_id(result) > min(head, @size() - 1)

  range_list(0, @size()).filter(id => @is_child(id, head) and @survives(id))
}

pub spec fn Case.gift(self, id: Int) -> Int {
  if @rules.counts_gifts and 0 <= id < @size() {
    (@family.people[id].gift else 0) * @per_cent
  } else {
    0
  }
}

// What it takes to bring each of these branches up to a level. Nobody pays a gift back.
pub spec fn Case.cost(self, heads: [Int], level: Int) -> Int {
  heads.sum(id => max(level - @gift(id), 0))
}

// The highest level that the pot can pay for, or `limit` if that's less.
pub spec fn Case.level_within(self, heads: [Int], pot: Int, limit: Int) -> Int {
  decreases max(limit, 0)

  if limit <= 0 or @cost(heads, limit) <= pot {
    limit
  } else {
    @level_within(heads, pot, limit - 1)
  }
}

// The level can't be more than if one branch had the whole pot.
pub spec fn Case.level(self, heads: [Int], pot: Int) -> Int {
  opaque
  first = heads.first() else return 0
  @level_within(heads, pot, pot + @gift(first))
}

// One branch's part of a pot. Where there are no gifts, it's an equal part.
pub spec fn Case.part(self, heads: [Int], pot: Int, id: Int) -> Int {
  max(@level(heads, pot) - @gift(id), 0)
}

// Under descent by generation, the parts of those who died earlier, and who shares them.
pub spec fn Case.pool(self, heads: [Int], pot: Int) -> Int {
  heads.sum(id => if @lives(id) { 0 } else { @part(heads, pot, id) })
}

pub spec fn Case.next_generation(self, heads: [Int]) -> List<Int> {
  claim every id in result { @first_id(heads) < id < @size() }

  heads.flat_map(id => if @lives(id) { [] } else { @heads_below(id) })
}

// Each generation comes later in the family than the one before, so descent comes to an end.
pub spec fn Case.first_id(self, heads: [Int]) -> Int {
  claim result <= @size() and every id in heads { result <= id }
  claim result == @size() or any id in heads { id == result }

  first = heads.first() else return @size()
  min(first, @first_id(heads[1..]))
}

// What reaches `seat` when a pot is shared among these branches.
pub spec fn Case.descends(self, heads: [Int], pot: Int, seat: Int) -> Int {
  opaque

  decreases (@size() - @first_id(heads), heads.size + 1)

  if pot <= 0 or @first_id(heads) == @size() { return 0 }
  if @has_endless(heads) {
    return if heads.first_where(id => @is_endless(id)) == some(seat) { pot } else { 0 }
  }

  direct = @through(heads, pot, heads.size, seat)
  match @rules.descent {
    :by_branch => direct
    :by_generation => direct + @descends(@next_generation(heads), @pool(heads, pot), seat)
  }
}

// What reaches `seat` through the first `count` of those branches, apart from what's pooled. A head
// who is alive keeps their part.
pub spec fn Case.through(self, heads: [Int], pot: Int, count: Int, seat: Int) -> Int {
  decreases (@size() - @first_id(heads), max(count, 0))

  if not (0 < count <= heads.size) or @first_id(heads) == @size() { return 0 }

  id = heads[count - 1]
  @through(heads, pot, count - 1, seat)
    + if @lives(id) {
      if id == seat { @part(heads, pot, id) } else { 0 }
    } else if @rules.descent == :by_branch {
      @descends(@heads_below(id), @part(heads, pot, id), seat)
    } else {
      0
    }
}

// Whether the grains are so fine that the pot goes all the way down with none left over.
pub spec fn Case.descends_evenly(self, heads: [Int], pot: Int) -> Bool {
  opaque

  decreases @size() - @first_id(heads)

  if pot == 0 or @first_id(heads) == @size() { return pot == 0 }
  if @has_endless(heads) { return true }

  @cost(heads, @level(heads, pot)) == pot and match @rules.descent {
    :by_generation => @descends_evenly(@next_generation(heads), @pool(heads, pot))
    :by_branch => every id in heads {
      @lives(id) or @descends_evenly(@heads_below(id), @part(heads, pot, id))
    }
  }
}

pub spec fn Case.has(self, group: Group) -> Bool { @heads(group).size > 0 }

// Whether parents and siblings have half each.
pub spec fn Case.is_halved(self) -> Bool {
  @rules.next_of_kin == :half_each and not @has(:children) and @has(:parents) and @has(:siblings)
}

// The branches of the nearest group that survives.
pub spec fn Case.nearest(self) -> List<Int> {
  @heads(if @has(:children) { :children } else if @has(:parents) { :parents } else { :siblings })
}

// What reaches `seat` of all that doesn't go to a spouse. The state's seat is after the last
// person's.
pub spec fn Case.due_as_kin(self, pot: Int, seat: Int) -> Int {
  if @is_halved() {
    @descends(@heads(:parents), pot / 2, seat) + @descends(@heads(:siblings), pot / 2, seat)
  } else if @nearest().size > 0 {
    @descends(@nearest(), pot, seat)
  } else if seat == @size() {
    pot
  } else {
    0
  }
}

pub spec fn Case.is_even_among_kin(self, pot: Int) -> Bool {
  if @is_halved() {
    pot % 2 == 0
      and @descends_evenly(@heads(:parents), pot / 2)
      and @descends_evenly(@heads(:siblings), pot / 2)
  } else {
    @nearest().size == 0 or @descends_evenly(@nearest(), pot)
  }
}

pub spec fn Case.spouse(self) -> Int? { @heads(:spouse).first() }

// The spouse's part of what's left after the first portion, as a top and a bottom.
pub spec fn Case.spouse_part(self) -> (Int, Int) {
  opaque

  claim 0 < result.0 <= result.1

  if @has(:children) {
    least = @rules.beside_descendants
    sharers = @heads(:children).size + 1
    is_more = @rules.spouse_counts_as_child
      and sharers * least.top < least.bottom
      and not @has_endless(@heads(:children))
    if is_more { (1, sharers) } else { (least.top, least.bottom) }
  } else if @has(:parents) {
    (@rules.beside_parents.top, @rules.beside_parents.bottom)
  } else if @has(:siblings) {
    (@rules.beside_siblings.top, @rules.beside_siblings.bottom)
  } else {
    (1, 1)
  }
}

pub spec fn Case.after_first_portion(self, whole: Int) -> Int {
  max(whole - @rules.first_portion * @per_cent, 0)
}

// What's left when any spouse has been paid.
pub spec fn Case.left_for_kin(self, whole: Int) -> Int {
  opaque
  if @spouse() is none { return whole }

  rest = @after_first_portion(whole)
  rest - rest * @spouse_part().0 / @spouse_part().1
}

// What the code gives `seat`, out of an estate of `whole` grains.
pub spec fn Case.due(self, whole: Int, seat: Int) -> Int {
  left = @left_for_kin(whole)
  (if @spouse() == some(seat) { whole - left } else { 0 }) + @due_as_kin(left, seat)
}

pub spec fn Case.is_even_for_spouse(self, whole: Int) -> Bool {
  @spouse() is none or @after_first_portion(whole) * @spouse_part().0 % @spouse_part().1 == 0
}

// Whether no step of `due` has to round.
pub spec fn Case.is_even(self, whole: Int) -> Bool {
  @is_even_for_spouse(whole) and @is_even_among_kin(@left_for_kin(whole))
}

// Whether it can make any difference who survives in one of the four top groups.
pub spec fn Case.consults(self, whole: Int, group: Group) -> Bool {
  is_married = @spouse() is not none
  has_rest = not is_married or @after_first_portion(whole) > 0
  beats_siblings = is_married and @rules.beside_siblings == everything
  match group {
    :spouse => true
    :children => has_rest
    :parents => has_rest
      and not @has(:children)
      and not (beats_siblings and @rules.beside_parents == everything)
    :siblings => has_rest
      and not @has(:children)
      and not (@rules.next_of_kin == :parents_first and (beats_siblings or @has(:parents)))
    :children_of(_) => false
  }
}

// Whether these are the amounts that the code calls for, exactly.
pub spec fn is_lawful(amounts: [Grains], estate: Estate, is_alive: [Bool], per_cent: Int) -> Bool {
  opaque

  case = case_of(estate, is_alive, per_cent)
  whole = estate.value * per_cent
  case.is_even(whole)
    and amounts.size == case.size() + 1
    and every seat, amount in amounts { amount.value() == case.due(whole, seat) }
}
