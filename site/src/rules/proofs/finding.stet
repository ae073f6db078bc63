// Whoever is found in the open lists, nobody named gets less than when stand-ins take their place.
import ../consequences { filters_are_twins, is_placed_alike }
import ../family { Group }
import ../law { Case }
import ../pools { has_an_end }
import ./crowding
import ./pairing { Pair }

// Whether `b` is the family with the others named, and the stand-ins who are alive in `a` are just
// those of the lists in which one of the others has a branch that survives.
pub spec fn is_filled_in(pair: Pair) -> Bool {
  (a, b) = (pair.a, pair.b)
  pair.factor == 1
    and a.per_cent == b.per_cent > 0
    and a.rules == b.rules
    and pair.is_in_order()
    and has_an_end(b)
    and (every id in 0..a.size() {
      pair.is_reached(id)
        and is_placed_alike(a.family.people[id], b.family.people[pair.to[id]], pair.to)
        and if a.is_endless(id) {
          has_others(pair, id)
        } else {
          b.lives(pair.to[id]) == a.lives(id)
        }
    })
    and every id in 0..b.size() {
      pair.to.has(id) or not b.survives(id) or is_stood_in_for(pair, id)
    }
}

pub spec fn has_others(pair: Pair, stand_in: Int) -> Bool {
  any id, person in pair.b.family.people {
    not pair.to.has(id) and pair.b.is_in(pair.seat(stand_in), person.group) and pair.b.survives(id)
  }
}

spec fn is_stood_in_for(pair: Pair, other: Int) -> Bool {
  require 0 <= other < pair.b.size()

  group = pair.b.family.people[other].group
  (group is :children_of(head) and not pair.to.has(head))
    or any id in 0..pair.a.size() { pair.a.is_endless(id) and pair.b.is_in(pair.seat(id), group) }
}

proof fn line_is_alike(pair: Pair, id: Int) {
  spec (a, b) = (pair.a, pair.b)

  require is_filled_in(pair) and 0 <= id < a.size()
  decreases a.size() - id

  claim a.is_endless(id) or b.survives(pair.to[id]) == a.survives(id)

  prove every child in id + 1..a.size() {
    a.is_endless(child) or b.survives(pair.to[child]) == a.survives(child)
  } by {
    line_is_alike(pair, child)
  }

  // Below someone named, one of the others only survives where a stand-in does.
  if not a.is_endless(id) {
    prove every child in 0..b.size() {
      if b.is_child(child, pair.to[id]) and b.survives(child) { a.survives(id) }
    } by {
      unfold a.survives(id)
    }
  }
}

// Whether there's no end to these branches, or else those are the very same.
spec fn are_like(pair: Pair, these: [Int], those: [Int]) -> Bool {
  pair.a.has_endless(these) or pair.are_twins(these, those)
}

// `twin` is the same group in the larger family.
proof fn heads_are_like(pair: Pair, group: Group, twin: Group) {
  spec (a, b) = (pair.a, pair.b)

  require is_filled_in(pair)
  require if group is :children_of(head) {
    head < a.size() and twin is :children_of(above) and above == pair.to[head]
  } else {
    twin == group
  }

  claim are_like(pair, a.heads(group), b.heads(twin)) and a.has(group) == b.has(twin)

  prove every id in 0..a.size() { b.is_in(pair.to[id], twin) == a.is_in(id, group) }
  if range_list(0, a.size()).first_where(id => a.is_in(id, group) and a.is_endless(id))
      is some(id) {
    law.living_head_is_counted(a, id, group)
    prove has_others(pair, id)
    prove every other in 0..b.size() {
      if b.is_in(other, twin) and b.survives(other) { b.has(twin) }
    }
  } else {
    prove every id in 0..a.size() { not (a.is_in(id, group) and a.is_endless(id)) }

    prove every id in 0..a.size() {
      a.is_endless(id) or b.survives(pair.to[id]) == a.survives(id)
    } by {
      line_is_alike(pair, id)
    }

    filters_are_twins(
      pair,
      a.size(),
      id => a.is_in(id, group) and a.survives(id),
      id => b.is_in(id, twin) and b.survives(id),
    )
  }
}

// All that the descent needs to know of the two families.
spec fn is_like_throughout(pair: Pair) -> Bool {
  (a, b) = (pair.a, pair.b)
  pair.factor == 1
    and a.per_cent == b.per_cent > 0
    and a.rules == b.rules
    and pair.is_in_order()
    and has_an_end(b)
    and every id in 0..a.size() { a.is_endless(id) or is_like_at(pair, id) }
}

spec fn is_like_at(pair: Pair, id: Int) -> Bool {
  twin = pair.seat(id)
  pair.b.lives(twin) == pair.a.lives(id)
    and pair.b.gift(twin) == pair.a.gift(id)
    and are_like(pair, pair.a.heads_below(id), pair.b.heads_below(twin))
}

proof fn person_is_like(pair: Pair, id: Int) {
  require is_filled_in(pair) and 0 <= id < pair.a.size() and not pair.a.is_endless(id)
  claim is_like_at(pair, id)

  spec twin = pair.to[id]
  law.below_is_a_group(pair.a, id)
  heads_are_like(pair, :children_of(id), :children_of(twin))
}

spec fn has_same_parts(pair: Pair, these: [Int], those: [Int], pot: Int) -> Bool {
  pair.are_twins(these, those) and every at, id in these {
    is_like_at(pair, id) and pair.b.part(those, pot, those[at]) == pair.a.part(these, pot, id)
  }
}

proof fn no_more_descends(pair: Pair, these: [Int], those: [Int], pot: Int, seat: Int) {
  spec (a, b) = (pair.a, pair.b)

  require is_like_throughout(pair) and are_like(pair, these, those)
  require 0 <= seat <= a.size() and not a.is_endless(seat)
  require pot >= 0 and b.descends_evenly(those, pot)
  decreases (a.size() - a.first_id(these), these.size + 1)

  claim a.descends_evenly(these, pot)
  claim a.descends(these, pot, seat) <= b.descends(those, pot, pair.seat(seat))

  law.nobody_pays(b, those, pot, pair.seat(seat))
  if pot > 0 and not a.has_endless(these) {
    prove not b.has_endless(those)

    // Nobody else shares this pot, so it comes to the same level.
    pairing.costs_alike(pair, these, those, b.level(those, pot))
    law.level_is_unique(a, these, pot, b.level(those, pot))
    no_more_goes_through(pair, these, those, pot, these.size, seat)
    if a.rules.descent == :by_generation {
      pools_are_like(pair, these, those, pot, these.size)
      no_more_descends(
        pair,
        a.next_generation(these),
        b.next_generation(those),
        a.pool(these, pot),
        seat,
      )
    }
  }
}

proof fn no_more_goes_through(
  pair: Pair,
  these: [Int],
  those: [Int],
  pot: Int,
  count: Int,
  seat: Int,
) {
  spec (a, b) = (pair.a, pair.b)

  require is_like_throughout(pair) and has_same_parts(pair, these, those, pot)
  require 0 <= seat <= a.size() and not a.is_endless(seat)
  require 0 <= count <= these.size and a.first_id(these) < a.size() and b.first_id(those) < b.size()
  require a.rules.descent == :by_generation or every id in those {
    b.lives(id) or b.descends_evenly(b.heads_below(id), b.part(those, pot, id))
  }

  decreases (a.size() - a.first_id(these), count)

  claim a.through(these, pot, count, seat) <= b.through(those, pot, count, pair.seat(seat))
  claim a.rules.descent == :by_generation or every at in 0..count {
    a.lives(these[at]) or a.descends_evenly(a.heads_below(these[at]), a.part(these, pot, these[at]))
  }

  if count > 0 {
    spec (id, twin) = (these[count - 1], those[count - 1])
    no_more_goes_through(pair, these, those, pot, count - 1, seat)
    if not a.lives(id) and a.rules.descent == :by_branch {
      no_more_descends(pair, a.heads_below(id), b.heads_below(twin), a.part(these, pot, id), seat)
    }
  }
}

proof fn pools_are_like(pair: Pair, these: [Int], those: [Int], pot: Int, count: Int) {
  spec (a, b) = (pair.a, pair.b)

  require has_same_parts(pair, these, those, pot) and 0 <= count <= these.size
  decreases count

  spec pooled = these[..count].sum(id => if a.lives(id) { 0 } else { a.part(these, pot, id) })
  claim pooled >= 0
    and those[..count].sum(id => if b.lives(id) { 0 } else { b.part(those, pot, id) }) == pooled
  claim are_like(pair, a.next_generation(these[..count]), b.next_generation(those[..count]))

  if count > 0 { pools_are_like(pair, these, those, pot, count - 1) }
}

// The grains have to be fine enough for the least that a spouse has beside descendants.
pub proof fn no_more_is_due(pair: Pair, whole: Int, seat: Int) {
  spec (a, b) = (pair.a, pair.b)
  spec least = a.rules.beside_descendants

  require is_filled_in(pair) and whole >= 0 and b.is_even(whole)
  require a.after_first_portion(whole) * least.top % least.bottom == 0
  require 0 <= seat <= a.size() and not a.is_endless(seat)

  claim a.is_even(whole) and a.due(whole, seat) <= b.due(whole, pair.seat(seat))

  prove every id in 0..a.size() { a.is_endless(id) or is_like_at(pair, id) } by {
    if not a.is_endless(id) { person_is_like(pair, id) }
  }

  heads_are_like(pair, :spouse, :spouse)
  heads_are_like(pair, :children, :children)
  heads_are_like(pair, :parents, :parents)
  heads_are_like(pair, :siblings, :siblings)
  tops_give_no_more(pair, whole, seat)
}

spec fn is_like_in(pair: Pair, group: Group) -> Bool {
  are_like(pair, pair.a.heads(group), pair.b.heads(group))
    and pair.a.has(group) == pair.b.has(group)
}

proof fn tops_give_no_more(pair: Pair, whole: Int, seat: Int) {
  spec (a, b) = (pair.a, pair.b)
  spec least = a.rules.beside_descendants

  require is_like_throughout(pair) and whole >= 0 and b.is_even(whole)
  require is_like_in(pair, :spouse) and is_like_in(pair, :children)
  require is_like_in(pair, :parents) and is_like_in(pair, :siblings)
  require a.after_first_portion(whole) * least.top % least.bottom == 0
  require 0 <= seat <= a.size() and not a.is_endless(seat)

  claim a.is_even(whole) and a.due(whole, seat) <= b.due(whole, pair.seat(seat))

  spec (left, twin) = (b.left_for_kin(whole), pair.seat(seat))
  prove (b.spouse() == some(twin)) == (a.spouse() == some(seat))
  prove not b.has_endless(b.heads(:children))
  crowding.what_is_left(b, whole)
  if a.has_endless(a.heads(:children)) {
    // The spouse has no more than their least, and the stand-in holds all the rest.
    crowding.what_is_left(a, whole)
    prove a.spouse_part().0 * b.spouse_part().1 <= b.spouse_part().0 * a.spouse_part().1
    prove left <= a.left_for_kin(whole)
    law.nobody_pays(b, b.nearest(), left, twin)
  } else {
    prove a.spouse_part() == b.spouse_part()
    prove a.left_for_kin(whole) == left
    if a.is_halved() {
      no_more_descends(pair, a.heads(:parents), b.heads(:parents), left / 2, seat)
      no_more_descends(pair, a.heads(:siblings), b.heads(:siblings), left / 2, seat)
    } else if a.nearest().size > 0 {
      no_more_descends(pair, a.nearest(), b.nearest(), left, seat)
    }
  }
}
